#!/bin/sh
# Adds the package to an empty program, with an empty cache. An importer doesn't get proofs/found/,
# so a proof that needs too long a search can pass here and still stop the package from being added.
#
# Run it from the package's folder.
set -e
package=$PWD
scratch=$(mktemp -d)
trap 'rm -rf "$scratch"' EXIT

export STET_CACHE="$scratch/cache"
stet new "$scratch/program" tool empty
cd "$scratch/program"
stet add "$package" tower/recorder

#!/bin/sh
# Adds the package to an empty program, with an empty cache. An importer doesn't get proofs/found/,
# so a proof that needs too long a search can pass here and still stop the package from being added.
# It then runs README.md's example there, which has to print what the README shows.
#
# Run it from the package's folder.
set -e
package=$PWD
scratch=$(mktemp -d)
trap 'rm -rf "$scratch"' EXIT

export STET_CACHE="$scratch/cache"
stet new "$scratch/program" tool empty
cd "$scratch/program"
stet add "$package" tower/recorder

# Prints the README's first block in this language.
first_block() {
  awk -v fence='```'"$1" 'inside && $0 == "```" { exit } inside { print } $0 == fence { inside = 1 }' \
    "$package/README.md"
}

first_block stet > src/main.stet
stet run > "$scratch/printed"
first_block text | diff - "$scratch/printed"

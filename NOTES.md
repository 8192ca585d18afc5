# Notes

## Rules that must always hold
These take it that a disk has one recorder at a time.

1. An incident that I saved is never recorded over, until I release it.
2. A channel's guaranteed history is never recorded over.
3. When the disk is full, the segment that goes is the oldest that rules 1 and 2 allow. If there
   aren't enough of those, my write is refused, its ticks are missed, and nothing else changes.
4. Playback gives me the sound that I recorded, "recycled" where the time is gone, "missed" where
   the recorder can't vouch that the channel was quiet, and silence elsewhere. It never passes one
   off as another.
5. Silence takes no space, apart from a few bytes of index for each pause, however long it is. No
   write is refused, and nothing is recycled, because pauses left a segment part empty. Recording
   never stops to move old sound around.
6. Seeking to any moment takes at most two reads, however large the disk is, and however many pauses
   the segment has.
7. A power cut loses nothing that I had synced, never plays sound that I didn't record at that time,
   and breaks none of the other rules.
8. Time that was missed never plays as silence, however full the disk is and whenever the power
   fails. There are two exceptions. Sound that's dated before the last sync, but written, refused
   or reported after it, may play as silence if the power fails before the next. And a disk in an
   older format has no missed time.
9. Missed time never hides stored sound. Silence only becomes missed by a write that's refused as
   full, by downtime, by my report, or when a channel joins two stretches to keep to its limit.
10. Missed time takes no segment, and never causes recycling or a refusal.
11. Clearing changes nothing that plays outside the stretch, or on another channel.
12. Time that was cleared never plays as silence, and never comes back. If the power fails during a
    clear, each synced segment is left either whole or recycled.
13. A mark that says "whole" has no tick that's recycled, missed, or from before one of its channels
    was added.
14. A sync and a mount, with the clock then set to the same tick, don't change which silence later
    becomes missed. The one exception is below, for a stretch that's partly recycled.

## Other rules
These are the ones that neither SPEC.md nor README.md gives.

**Channels and incidents**
- Two channels can't share a name, and nor can two incidents. A name has to fit in its block.
- A channel can't be removed, and its history can't be changed.
- Guaranteed histories may add up to more than the disk, since silence is free. Writes are then
  refused until some history expires.
- An incident covers the channels that it named, and not any that are added later. If it's marked
  after part of it was recycled, the rest is kept.
- If a damaged index hides whether missed time was filled, a mark is still taken, as partly missed.

**Writing and playing**
- The oldest segment is the one whose last sound ended first. A channel's partly filled segment
  counts like any other.
- A write is all or nothing as far as space goes, and never recycles its own beginning. One that's
  larger than the space that can be freed is refused, even on a channel with no guaranteed history.
- Sound may arrive late, and its time plays as silence until it does, unless it was missed.
- An empty write or report does nothing, but still fails if it's out of order or ahead of the clock.
- Playing, listing or clearing time before a channel was added, or after the clock, fails with
  `:not_recorded`, and so does a `start` that's after its `end`.

**Missed time**
- Sound and recycling only shorten a stretch at its ends, so sound in the middle doesn't make it
  count as two. Sound at its start moves the start past that sound. Sound at its end moves the end
  back to its last tick that plays as missed, past any recycled time. Sound that outlives a power
  cut does both too. A stretch whose start has been recycled counts from where that recycled time
  ends. One that's partly recycled, with sound in all the rest, may count until the next mount.
- Downtime reaches to the clock until the caller sets it. Setting it to the tick that it's at ends
  the downtime, and an `advance_to` that fails doesn't. A channel that's added meanwhile shares the
  downtime from its start.
- Pauses in sound that outlives a power cut are downtime too, if they come after the last sync. That
  sound shortens the downtime like any stretch, and if it reaches the clock, the rest of the
  downtime is another stretch.

**Power cuts and failures**
- Adding a channel or releasing an incident doesn't sync the recorder.
- A power cut only loses the end of a channel's sound, and may set the clock back, though not to
  before the last sync. `channel_info` says where each channel's sound now ends.
- If the power fails during the clear of a segment that has grown since the last sync, its synced
  part may stay whole while the rest plays as recycled.
- After the disk fails a write or a sync, recording, playback and every change to the disk fail with
  `:needs_mount`. A mount is the way back.
- A disk that has changed size, or that can't be synced, isn't mounted. A mount that's stopped by a
  damaged or torn record names its block.
- A mount says `:not_formatted` of a disk that was never formatted, or whose format was interrupted.
  A damaged superblock is `:damaged`, as is one of another version. Only a disk that has lost both
  of its first two blocks can be mistaken for a new one.

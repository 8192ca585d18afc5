# Notes

## Open questions
None.

## Rules that must always hold
These take it that a disk has one recorder at a time.

1. An incident that I saved is never recorded over, until I release it.
2. A channel's guaranteed history is never recorded over.
3. When the disk is full, the segment that goes is the oldest that rules 1 and 2 allow. If there
   aren't enough of those, my write is refused, its ticks are missed, and nothing else changes.
4. Playback gives me the sound that I recorded, "recycled" where the time is gone, "missed" where
   the recorder can't vouch that the channel was quiet, and silence elsewhere. It never passes one
   off as another.
5. Silence takes no space, apart from a few bytes of index for each pause, however long it is. No
   write is refused, and nothing is recycled, because pauses left a segment part empty. Recording
   never stops to move old sound around.
6. Seeking to any moment takes at most two reads, however large the disk is, and however many pauses
   the segment has.
7. A power cut loses nothing that I had synced, never plays sound that I didn't record at that time,
   and breaks none of the other rules.
8. Time that was missed never plays as silence, however full the disk is and whenever the power
   fails. There are two exceptions. Sound that's dated before the last sync, but written, refused
   or reported after it, may play as silence if the power fails before the next. And a disk in an
   older format has no missed time.
9. Missed time never hides stored sound. Silence only becomes missed by a write that's refused as
   full, by downtime, by my report, or when a channel joins two stretches to keep to its limit.
10. Missed time takes no segment, and never causes recycling or a refusal.
11. Clearing changes nothing that plays outside the stretch, or on another channel.
12. Time that was cleared never plays as silence, and never comes back. If the power fails during a
    clear, each synced segment is left either whole or recycled.
13. A mark that says "whole" has no tick that's recycled, missed, or from before one of its channels
    was added.
14. A sync and a mount, with the clock then set to the same tick, don't change which silence later
    becomes missed. The one exception is below, for a stretch that's partly recycled.

## Other rules
The owner has settled these:
- Silence in a recycled segment plays as recycled. A segment covers the time from the end of its
  channel's previous sound to the end of its own last sound, and all of that is kept or recycled
  together. So an incident also holds a segment that it only touches in silence.
- The oldest segment is the one whose last sound ended first. On a tie, it's the one whose channel
  was added first. A channel's partly filled segment counts like any other.
- Guaranteed history is measured from the recorder's one clock, which only the caller moves, and
  never back. Sound that's dated after the clock is refused. Setting the clock far ahead expires
  history, but no incident, and once that's saved, only a format undoes it.
- A write that's refused for the caller's own mistake notes nothing as missed.
- After any mount, every channel has missed the time from the clock at the last sync up to where the
  caller first sets the clock, even to the tick that it's at. Until then, that reaches to the clock.
- A report of missed time can't start before the end of the channel's sound, or end after the clock.
  An empty one does nothing, and a backward one fails.
- Missed time doesn't move where the next write may start, and what isn't filled stays missed. It's
  recycled exactly when silence there would be.
- A mark says "partly recycled" if it is, and otherwise "partly missed" if any of its time so far
  plays as missed, or is from before one of its channels was added. That goes for every format.
- Stretches of missed time that touch or overlap are one. Past its limit, a channel joins the two
  closest neighbors, the earlier pair on a tie. It passes over a pair with some of its incident time
  between them, unless every pair has. Stretches that are wholly recycled or filled don't count.
- A clear frees the channel's segments whose time is wholly in the stretch, the partly filled one
  included, and says how many. Their time plays as recycled, and the next write may start where it
  could before. It's safe from a power cut once it returns, in every format.
- A clear never frees an incident's time or guaranteed history, so rules 1 and 2 have no exception.
  It passes over those segments, and counts only what it freed.
- A mark counts as a sync, and its answer is about the time so far. So sound that's still on its way
  falls under the first exception to rule 8, even in an incident that was called whole.
- A clear takes the same ranges as playback, and fails as playback does. That changes nothing.
- A disk has one recorder at a time, and seeing to that is the caller's job.
- One damaged or torn record, even an unused one, stops the mount, which names its block. A disk
  that can't be synced isn't mounted either. Damage to sound isn't noticed.
- A negative tick is the caller's mistake, and panics.

And these follow from how the package works:
- A write is all or nothing as far as space goes, and never recycles its own beginning. One that's
  larger than the space that can be freed is refused, even on a channel with no guaranteed history.
- A channel's writes go forward in time. Sound may arrive late, and its time plays as silence until
  it does, unless it was missed.
- Playing or listing time before a channel was added, or after the clock, fails with
  `:not_recorded`, and so does a `start` that's after its `end`. `play_incident` leaves such time
  out.
- An empty report is checked like an empty write, so it fails if it's out of order or ahead of the
  clock.
- Sound in the middle of a stretch of missed time doesn't make it count as two. Sound at either end
  shortens it. One that's partly recycled, with sound in all the rest, may count until the next
  mount.
- A write shortens a stretch back to its last tick that plays as missed, past any recycled time. A
  stretch whose start has been recycled counts from where that recycled time ends.
- Sound that outlives a power cut shortens stretches too, including the downtime up to the clock. If
  it reaches the clock, the rest of the downtime is another stretch.
- A sync that a power cut interrupts counts as the last sync only if all of it reached the disk.
- On a disk in an older format, a report is checked as usual, and then does nothing.
- Pauses in sound that outlives a power cut are downtime too, if they come after the last sync. A
  channel that's added between a mount and the first setting of the clock shares the downtime from
  its start. An `advance_to` that fails doesn't end the downtime.
- Guaranteed histories may add up to more than the disk, since silence is free. Writes are then
  refused until some history expires.
- A channel can't be removed, and its history can't be changed.
- An incident covers the channels that it named, and not any that are added later. If it's marked
  after part of it was recycled, the rest is kept, and the caller is told.
- If a damaged index hides whether missed time was filled, a mark is still taken, as partly missed.
- Adding a channel, releasing an incident or clearing doesn't sync the recorder.
- If the power fails during the clear of a segment that has grown since the last sync, its synced
  part may stay whole while the rest plays as recycled.
- Two channels can't share a name, and nor can two incidents. A name has to fit in its block.
- After the disk fails a write or a sync, recording, playback and every change to the disk fail with
  `:needs_mount`. A mount is the way back.
- A power cut only loses the end of a channel's sound, and may set the clock back, though not to
  before the last sync. `channel_info` says where each channel's sound now ends.
- A disk that has changed size isn't mounted.
- A mount says `:not_formatted` of a disk that was never formatted, or whose format was interrupted.
  A damaged superblock is `:damaged`, as is one of another version. Only a disk that has lost both
  of its first two blocks can be mistaken for a new one.

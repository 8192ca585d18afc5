# Notes

## Open questions
SPEC.md doesn't settle these. Each says what the package does today.

1. **Is silence in a recycled segment still silence?** No, it plays as recycled. Remembering every
   pause for ever would fill the disk. A segment covers the time from the end of its channel's
   previous sound to the end of its own last sound, and all of that is kept or recycled together.
   So an incident also holds a segment that it only touches in silence.
2. **Which segment is the oldest?** The one whose last sound ended first. On a tie, it's the one
   whose channel was added first. A channel's partly filled segment counts like any other.
3. **What is guaranteed history measured from?** From the recorder's one clock, which only the
   caller moves, and never back. Sound that's dated after the clock is refused, so a wrong date on a
   write can't expire anything. Setting the clock far ahead does expire history, but no incident.
4. **What plays for time when the power was off?** Silence, since the spec has no fourth answer.
   The same goes for sound that was lost because it hadn't been synced.

## Rules that must always hold
1. An incident that I saved is never recorded over, until I release it.
2. A channel's guaranteed history is never recorded over.
3. When the disk is full, the segment that goes is the oldest that rules 1 and 2 allow. If there
   aren't enough of those, my write is refused and nothing changes.
4. Playback gives me the sound that I recorded, silence where I recorded none, and "recycled" where
   the time is gone. It never passes one off as another.
5. Silence takes no space, and recording never stops to move old sound around.
6. Seeking to any moment takes at most two reads, however large the disk is.
7. A power cut loses nothing that I had synced, and breaks none of the rules above.

# Notes

## Open questions
SPEC.md doesn't settle these. Each says what the package does today.

1. **May many short pauses use up the disk?** Today they can, though the spec says that silence
   takes no space. A segment closes when its index is full, so short bursts leave most of it unused,
   and a write can be refused on a disk that's mostly empty. README.md says how to choose a layout
   that avoids it. The alternative is an index that grows into its segment, which needs a new
   format.
2. **Is silence in a recycled segment still silence?** No, it plays as recycled. Remembering every
   pause for ever would fill the disk. A segment covers the time from the end of its channel's
   previous sound to the end of its own last sound, and all of that is kept or recycled together.
   So an incident also holds a segment that it only touches in silence, however much later that
   segment's sound is. The alternative is a record of pauses, which would take space.
3. **Which segment is the oldest?** The one whose last sound ended first. On a tie, it's the one
   whose channel was added first. A channel's partly filled segment counts like any other.
4. **What is guaranteed history measured from?** From the recorder's one clock, which only the
   caller moves, and never back. Sound that's dated after the clock is refused, so a wrong date on a
   write can't expire anything. Setting the clock far ahead does expire history, but no incident.
   Once that's saved, only a format undoes it. The alternative is a limit on how far it may jump.
5. **What plays for time when the power was off?** Silence, since the spec has no fourth answer.
   The same goes for sound that was lost because it hadn't been synced, or that was refused with
   `:full`, even inside an incident. The alternative is a fourth answer, "not recorded".
6. **May a disk be mounted twice at once?** No, but nothing stops it. Each recorder trusts its own
   tables, so one records over an incident that the other marked, and one that only plays can give
   another channel's sound. The alternative is a lock, which every `BlockDevice` would have to
   offer.
7. **What should be rescued from a failing disk?** Nothing is. One damaged or torn record stops the
   mount, even an unused one, and so does a disk that can be read but not synced. Every incident is
   then out of reach. The alternative is a read-only mount that says which time is in doubt.
8. **Should damaged sound be noticed?** It isn't, and plays as if it had been recorded that way. The
   alternative is a checksum for each block of sound, which needs a new format.

## Rules that must always hold
These take it that a disk has one recorder at a time.

1. An incident that I saved is never recorded over, until I release it.
2. A channel's guaranteed history is never recorded over.
3. When the disk is full, the segment that goes is the oldest that rules 1 and 2 allow. If there
   aren't enough of those, my write is refused and nothing changes.
4. Playback gives me the sound that I recorded, silence where I recorded none, and "recycled" where
   the time is gone. It never passes one off as another.
5. A pause takes one index entry, however long it is, and recording never stops to move old sound
   around.
6. Seeking to any moment takes at most two reads, however large the disk is.
7. A power cut loses nothing that I had synced, and breaks none of the rules above.

## Other rules
- A write is all or nothing as far as space goes, and never recycles its own beginning. One that's
  larger than the space that can be freed is refused, even on a channel with no guaranteed history.
- A channel's writes go forward in time. Sound may arrive late, and its time plays as silence until
  it does.
- Playing time before a channel was added, or after the clock, fails with `:not_recorded`, and so
  does a `start` that's after its `end`. `play_incident` leaves such time out.
- Guaranteed histories may add up to more than the disk, since silence is free. Writes are then
  refused until some history expires.
- A channel can't be removed, and its history can't be changed.
- An incident covers the channels that it named, and not any that are added later. If it's marked
  after part of it was recycled, the rest is kept, and the caller is told.
- Marking an incident syncs the recorder.
- Two channels can't share a name, and nor can two incidents. A name has to fit in its block.
- After the disk fails a write or a sync, recording, playback and every change to the disk fail with
  `:needs_mount`. A mount is the way back.
- A power cut only loses the end of a channel's sound, and may set the clock back, though not to
  before the last sync. `channel_info` says where each channel's sound now ends.
- One damaged record makes the whole mount fail, naming its block, because guessing could pass lost
  sound off as recycled. There's no repair tool. A disk that has changed size isn't mounted either.
- A mount says `:not_formatted` of a disk that was never formatted, or whose format was interrupted.
  A damaged superblock is `:damaged`, as is one of another version. Only a disk that has lost both
  of its first two blocks can be mistaken for a new one.

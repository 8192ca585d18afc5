# Reviews

## 2027-01-09, after clearing was added (41b0560)

**No bug found.**

### What I tried
- 500,000 random runs of 100 calls, from a caller of my own, on small disks in all three formats.
  Its disk let failed writes land, and kept any subset of the unsynced blocks. That made 4 million
  restarts, with 96,000 failures during a clear and 400,000 during a mount. After each call, I
  checked every tick for wrong bytes, false silence, lost incidents or history, recycled time that
  came back, and any change outside a clear's stretch. It caught both slips that I planted.
- A clock at 2^62, names that are empty, have a NUL or fill their block, a channel named twice in a
  mark, a disk that's a block shorter or longer, and the README's example in a program that adds the
  package.
- A clear of 260,000 segments, with 1,024 incidents at either end, which took under 0.5 s.
- 256 channels with 1,024 incidents each. If those were all marked before their sound and hold all
  of it, a write that recycles takes about 8 ms, against 5 µs if they were marked after it. That's
  still far faster than sound arrives, so I don't count it.

### Gaps for the owner to decide
README.md or NOTES.md names each of these, so they aren't bugs, but each could hurt a user. The disk
has four segments and 20-byte frames, as in the ticket's cases. The worst come first.

1. **A clear can't free a stuck microphone's latest sound.** This is the open question in NOTES.md.
   Give tower a history of 180,000, set the clock to 60,000 and write it from 0 to 51,608. Clearing
   0 to 60,000 frees 0, with no word of why, and guard's next write is refused as full. The ticket
   says that every segment wholly in the stretch is freed. Should a clear override history?
2. **Lost sound can play as silence in an incident that's called whole.** Set the clock to 1,000,
   write 0 to 900, mark 800 to 1,000, write 900 to 1,000, and cut the power. After the mount, 900 to
   1,000 plays as silence, and a new mark there says `:whole`. This is the exception to rule 8, but
   a mark syncs, so it's enough to mark between setting the clock and writing a packet.
3. **A second recorder records over an incident, with no warning.** Mount the disk twice. With the
   first, write tower from 0 to 1,000 and mark it. With the second, write guard. The first then
   plays guard's bytes as tower's incident. Once the second has synced, a mount finds it missed.
4. **One flipped bit can put every incident out of reach.** With one flipped in block 1,000, an
   unused incident's record, the mount fails as damaged, and there's no repair. One flipped in an
   incident's sound plays as a wrong byte, with no warning.
5. **On a disk in an older format, a refused call plays as silence,** and marking it says `:whole`.
   The only cure is a format, which erases the incidents.
6. **One wrong setting of the clock ends every history for good.** After `advance_to(1 << 62)` and a
   sync, the right time is refused even after a mount, and tower loses sound that's under 60,000
   ticks old, although its history is 180,000. Only a format undoes it.

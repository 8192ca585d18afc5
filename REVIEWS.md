# Reviews

## 2027-01-09, after clearing was added (41b0560)

**No bug found.**

### What I tried
- 500,000 random runs of 100 calls, from a caller of my own, on small disks in all three formats.
  Its disk let failed writes land, and kept any subset of the unsynced blocks. That made 4 million
  restarts, with 96,000 failures during a clear and 400,000 during a mount. After each call, I
  checked every tick for wrong bytes, false silence, lost incidents or history, recycled time that
  came back, and any change outside a clear's stretch. It caught both slips that I planted.
- A clock at 2^62, names that are empty, have a NUL or fill their block, a channel named twice in a
  mark, a disk that's a block shorter or longer, and the README's example in a program that adds the
  package.
- A clear of 260,000 segments, with 1,024 incidents at either end, which took under 0.5 s.
- 256 channels with 1,024 incidents each. If those were all marked before their sound and hold all
  of it, a write that recycles takes about 8 ms, against 5 µs if they were marked after it. That's
  still far faster than sound arrives, so I don't count it.

### Gaps for the owner to decide
README.md or NOTES.md names each of these, so they aren't bugs, but each could hurt a user. The disk
has four segments and 20-byte frames, as in the ticket's cases. The worst come first.

1. **A clear can't free a stuck microphone's latest sound.** This is the open question in NOTES.md.
   Give tower a history of 180,000, set the clock to 60,000 and write it from 0 to 51,608. Clearing
   0 to 60,000 frees 0, with no word of why, and guard's next write is refused as full. The ticket
   says that every segment wholly in the stretch is freed. Should a clear override history?
2. **Lost sound can play as silence in an incident that's called whole.** Set the clock to 1,000,
   write 0 to 900, mark 800 to 1,000, write 900 to 1,000, and cut the power. After the mount, 900 to
   1,000 plays as silence, and a new mark there says `:whole`. This is the exception to rule 8, but
   a mark syncs, so it's enough to mark between setting the clock and writing a packet.
3. **A second recorder records over an incident, with no warning.** Mount the disk twice. With the
   first, write tower from 0 to 1,000 and mark it. With the second, write guard. The first then
   plays guard's bytes as tower's incident. Once the second has synced, a mount finds it missed.
4. **One flipped bit can put every incident out of reach.** With one flipped in block 1,000, an
   unused incident's record, the mount fails as damaged, and there's no repair. One flipped in an
   incident's sound plays as a wrong byte, with no warning.
5. **On a disk in an older format, a refused call plays as silence,** and marking it says `:whole`.
   The only cure is a format, which erases the incidents.
6. **One wrong setting of the clock ends every history for good.** After `advance_to(1 << 62)` and a
   sync, the right time is refused even after a mount, and tower loses sound that's under 60,000
   ticks old, although its history is 180,000. Only a format undoes it.

## 2027-01-09, a second look at the same code (1e99c4a)

**Three bugs: two of speed, and a small one in joining missed time.** None loses stored sound.

### Bugs, worst first
1. **With incidents marked ahead, a full disk refuses packets more slowly than they arrive.**
   - Input: an 8 GiB disk of 4 KiB blocks, the default layout, and 64 channels of 20-byte frames
     with a history of 0. A tick is 20 ms. First mark a timetable of 1,000 exercises on every
     channel, each from `n * 180_000` for 15,000 ticks. Then write each exercise's time on every
     channel, in order, and sync, up to the first exercise that gets a `:full`, which is n = 439.
     For the next one, move the clock a tick at a time, and write one frame on each channel.
   - Right answer: those five minutes take under a second. They take 0.4 s if each exercise is
     marked as it begins, and 0.2 s if the disk is mounted again first, with as many refusals.
     README.md's worst case for a refused write is 5 µs.
   - What it did: it took **225 s**, for 534,814 refusals of about 400 µs each. A minute in which
     every packet was refused took 76 to 78 s, so a live caller falls ever further behind. The first
     review saw this cost in a write that recycles, which is rare, but here every packet pays it.
2. **A mount's time grows with the square of the number of incidents.**
   - Input: 512-byte blocks, `Layout { segment_blocks: 2, max_channels: 64, max_incidents: 50_000 }`
     and 12,800 segments. Add 64 channels of 1-byte frames. For each tick up to 50,000, move the
     clock past it, write it on every channel, and mark it as an incident on all of them. Mount.
   - Right answer: a few seconds at most, as the whole disk is under 40 MB. That's 50 times the
     default number of incidents, but README.md offers the setting, and gives no limit or warning.
   - What it did: the mount took **174 s**, in which nothing can be recorded. With 10,000 incidents
     it took 4 s. The marks took 122 s in all, and releasing them 220 s.
3. **After a mount, a channel can join the wrong two stretches of missed time.**
   - Input: `SimulatedDisk(64, 100)`, which keeps three stretches, with
     `Layout { segment_blocks: 8, max_channels: 1, max_incidents: 1 }` and one channel of 1-byte
     frames. Set the clock to 1,000, report 100 to 200, write 120 to 190 and sync. Mount, set the
     clock to 1,000 again and write 190 to 200. Report 210 to 220, 270 to 280 and 500 to 510.
   - Right answer: missed time is 100 to 120, 210 to 280 and 500 to 510, as it is without the mount.
     NOTES.md says that sound at either end shortens a stretch, so the gaps are 90, 50 and 220, and
     the closest pair is joined. README.md says that mounting after a step makes no difference.
   - What it did: it listed 100 to 120, **200 to 220**, 270 to 280 and 500 to 510. So the silence
     from 200 to 210 became missed, and that from 220 to 270 didn't.

### What else I tried
- A `BlockDevice` on a real file, with a program that writes, syncs, marks, releases and clears,
  killed at a random moment 2,000 times. No mount found wrong bytes, false silence, or an incident
  or history that was recycled.
- A sparse 32 TiB disk with 5,000 channels, block numbers past 2^32, and a segment of nearly 4 GiB
  that was filled, mounted, sought and cleared.
- Blocks of 64 and 256 KiB at their limit of stretches. Listing and mounting took under a second.
- test/around_the_clock.stet before and after clearing was added. Recording, seeking and mounting
  are no slower, as the ticket asks. The demo prints what demo/expected.txt has.

### More gaps for the owner to decide
These follow from rules in README.md or NOTES.md. The disk is that of the ticket's cases.

7. **On a channel that's never used, restarts turn whole days of silence into missed time.** With no
   segment to recycle, its stretches never go. Restart once a day for 10 s. The 256th restart makes
   the whole first day missed, and after 300, 45 days are. An emergency channel could be like this.
8. **Marking ahead keeps no room for the sound.** Mark guard from 60,000 to 61,000, which says
   `:whole`. Give tower a history of 180,000, and write it from 0 to 51,608. Guard's sound for the
   incident is then refused as full.
9. **A mark on time before a channel was added says `:whole`.** Add a channel at 1,000, and mark it
   from 100 to 200. The incident plays as no pieces, so a slip in the ticks goes unnoticed.

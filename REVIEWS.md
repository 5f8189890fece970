# Reviews

## 2027-01-07, of fa03709
**No bug found.**

What I tried, through callers that aren't committed:
- 240,000 random sessions on 3 to 5 drives, with up to three more used as spares, journals or drives to take back. They mixed power cuts, flickers, failures, loose cables and swapped bays, during calls and during `open`, and had about 190,000 successful `take_back`s. None gave wrong audio or a panic, or lost a block with a journal or with nothing unflushed. Each array opened once all its drives were back, and a healthy one could then lose a drive.
- A take of 315 MB with a failure, a rebuild, a second failure and a restart, with and without a journal. It ran on 3, 5 and 255 drives, with chunks of 1 to 30,000 blocks, and writes from one block to the whole take. Each played back correctly, and took under a second.
- Extreme block numbers, bays, rebuild steps and region sizes, empty requests, the demo, the benchmark, and README.md's three examples from a program that adds the package.

### Gaps for the owner to decide
These follow README.md and NOTES.md, but could hurt a user. The worst is first. Each starts from the ticket's array A, with its 128 blocks of 1 flushed.

1. **The array can be lost while two good drives hold all of it.** Loosen drive 1 and write nothing. Drive 0 then dies for good before anyone calls `take_back(1)`. Both that call and `open` fail with `:too_many_failures`, and no call gets the audio back, though drives 1 and 2 missed nothing. Should there be a way to take a drive back into an array that can't open?
2. **A loose cable after a power cut costs flushed audio for good, though it's still on the drive.** Write block 0, cut the power, and open with drive 1 loose. Blocks 2 and 3 are unknowable, and stay so after the plug is back and a restart. `take_back(1)` gives `:needs_rebuild`, and a rebuild onto that drive would write over them. It's the same with a journal whose cable is loose too. Should `open` be able to refuse, so that the cables can be checked first?
3. **With a drive out and no journal, forgetting to flush costs earlier audio.** Loosen drive 1, write block 0, and call `open` again with no power cut. Blocks 2 and 3 are unknowable (rule 17).
4. **`open()` without an id can give another array.** Create B on bays 3 to 5, fail drives 0 and 1, and call `open()`. It returns B as healthy, and B's own value then fails with `:opened_elsewhere`. A recorder that meant A would write over B's audio. Should it refuse when it sees another array that can't run?
5. **Some damage isn't reported.** Change the block on drive 0 that holds block 0, and `read` returns the changed bytes. Or attach a journal and fail it: `write` and `flush` succeed and the status is `:healthy`, so only `journal()` shows that the protection has gone.
6. **Any write costs a full rebuild,** which is the open question in NOTES.md. Loosen drive 1 and write block 0, whose audio and parity are on the other two drives. `take_back(1)` gives `:needs_rebuild`.

## 2027-01-07, of 2bdc016
**No bug found.** I looked where the review above didn't, through callers that aren't committed:
- **Other providers of `Drives`.** 300,000 random sessions ran on one that follows README.md but is harsher than `Rack`. Its drives fail single requests, keep their caches until a later power cut, lose only their metadata or only their audio, and leave rubbish after a failed read. Each rack had up to three arrays, of 3 to 12 used drives of unequal sizes, which took one another's drives. None gave wrong audio, or lost a block outside the marks or with a journal. The same caller caught a slip that I planted in a copy.
- **Files as drives,** across runs of a program: emptied, cut short, renamed, copied to a second bay and put back from an old copy. All played back correctly. The compiler only lets a provider use calls that block, such as `read_exact`, and not ones that wait, such as `File.sync`.
- **Long takes with no flush.** 100 sessions on drives of 20,000 to 70,000 blocks, with chunks of up to 9,000, had thousands of scattered writes and many pages of lost blocks. Each went through power cuts, a failure, a rebuild, `take_back` and another failure, about half of them with a journal. All played back correctly.
- **The version before `take_back`** (0a63229). It and this one opened the same drives after 30,000 interrupted sessions, and agreed on the status, the journal, the lost blocks and the audio.
- **Times.** Marking 32,000 regions one by one, or flushing after each block of 315 MB, took at most 1.5 s. Five drives of 40 GB took 4 s to create, and 10 s to rebuild a stripe at a time.

### More gaps for the owner to decide
None of these breaks a written rule. The worst is first. All but the first start from the ticket's array A, with its 128 blocks of 1 flushed.

1. **`take_back` calls a faulty drive healthy.** With a provider whose drive 1 gives its label but fails every read in its second half, `read` drops that drive, and `take_back(1)` then succeeds. The status is `:healthy`, but once drive 0 dies, reading the take fails with `:too_many_failures`. README.md's example tries `take_back` before a rebuild, whatever the drive was dropped for. Should it say that the call is only for a drive that's known to be sound?
2. **A second failure late in a rebuild costs everything.** Loosen drive 1, rebuild 31 of the 32 stripes onto bay 4, and fail drive 0. `open` fails with `:too_many_failures`, though 124 of the blocks can be worked out from drive 2 and the spare. Should there be a way to read what's left?
3. **One flipped bit in the metadata or the journal does lasting harm.** README.md only says that wrong data wouldn't be noticed.
   - In one drive's table of lost blocks (bit 0 of its block 1), it makes block 0 unknowable, though every drive has its audio intact and the other tables disagree. That lasts after the drive has gone. Another bit has `unknowable_blocks()` list block 800, which no write can clear.
   - In a label of a degraded array, it stops the array from opening, and `create` then erases that drive without `overwrite`.
   - In the parity of a journal's record, it's replayed. Write block 0, flip the bit, restart and fail drive 1: block 2, which was flushed and not written again, reads wrongly with no error.
4. **A power cut during a rebuild costs earlier audio, if there's no journal** (rule 14). Fail drive 1, start a rebuild, write the first block of each stripe, call `rebuild(4)` and restart. 36 blocks are unknowable, even with the spare working, and 27 of them hadn't been written since the last flush.
5. **A wrong bay for the journal costs a full rebuild.** Loosen drive 1. `attach_journal(1)` erases its label without `overwrite`, and `take_back(1)` gives `:needs_rebuild` even after `detach_journal`.
6. **A spare's loose cable costs all of its progress.** Rebuild 31 of the 32 stripes onto bay 4, loosen that drive and write nothing. `take_back(4)` gives `:needs_rebuild`, and the rebuild starts again from stripe 0.
7. **A stopped array can say that it's healthy.** Fail drives 0 and 1, and cut the power. After `flush` has failed with `:no_power`, `status()` is still `:healthy`, and no status means stopped.

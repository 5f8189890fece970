# Reviews

## 2027-01-07, of fa03709
**No bug found.**

What I tried, through callers that aren't committed:
- 240,000 random sessions on 3 to 5 drives, with up to three more used as spares, journals or drives to take back. They mixed power cuts, flickers, failures, loose cables and swapped bays, during calls and during `open`, and had about 190,000 successful `take_back`s. None gave wrong audio or a panic, or lost a block with a journal or with nothing unflushed. Each array opened once all its drives were back, and a healthy one could then lose a drive.
- A take of 315 MB with a failure, a rebuild, a second failure and a restart, with and without a journal. It ran on 3, 5 and 255 drives, with chunks of 1 to 30,000 blocks, and writes from one block to the whole take. Each played back correctly, and took under a second.
- Extreme block numbers, bays, rebuild steps and region sizes, empty requests, the demo, the benchmark, and README.md's three examples from a program that adds the package.

### Gaps for the owner to decide
These follow README.md and NOTES.md, but could hurt a user. The worst is first. Each starts from the ticket's array A, with its 128 blocks of 1 flushed.

1. **The array can be lost while two good drives hold all of it.** Loosen drive 1 and write nothing. Drive 0 then dies for good before anyone calls `take_back(1)`. Both that call and `open` fail with `:too_many_failures`, and no call gets the audio back, though drives 1 and 2 missed nothing. Should there be a way to take a drive back into an array that can't open?
2. **A loose cable after a power cut costs flushed audio for good, though it's still on the drive.** Write block 0, cut the power, and open with drive 1 loose. Blocks 2 and 3 are unknowable, and stay so after the plug is back and a restart. `take_back(1)` gives `:needs_rebuild`, and a rebuild onto that drive would write over them. It's the same with a journal whose cable is loose too. Should `open` be able to refuse, so that the cables can be checked first?
3. **With a drive out and no journal, forgetting to flush costs earlier audio.** Loosen drive 1, write block 0, and call `open` again with no power cut. Blocks 2 and 3 are unknowable (rule 17).
4. **`open()` without an id can give another array.** Create B on bays 3 to 5, fail drives 0 and 1, and call `open()`. It returns B as healthy, and B's own value then fails with `:opened_elsewhere`. A recorder that meant A would write over B's audio. Should it refuse when it sees another array that can't run?
5. **Some damage isn't reported.** Change the block on drive 0 that holds block 0, and `read` returns the changed bytes. Or attach a journal and fail it: `write` and `flush` succeed and the status is `:healthy`, so only `journal()` shows that the protection has gone.
6. **Any write costs a full rebuild,** which is the open question in NOTES.md. Loosen drive 1 and write block 0, whose audio and parity are on the other two drives. `take_back(1)` gives `:needs_rebuild`.

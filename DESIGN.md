# How the package works
This page is for its maintainers, and uses README.md's terms. NOTES.md has the rules that any change has to keep.

The code has a few terms of its own. A *member* is a drive that the array is using, other than its journal, and a *slot* is a member's place in the array. A *generation* is the number of one save of the labels. A *lost* block is an unknowable one. A *band* is the same rows of some of a stripe's chunks.

## On the drives
Each member holds a label, a table of lost blocks and then its chunks. The label is one checksummed block with the marks, the rebuild's progress and the generation, by which stale drives are recognized. If a drive is dropped with no region marked, the label also keeps the generation in which that happened, as `vouched_since`, until the next mark. `take_back` and the last resort go by that.

A write is cut into bands. The journal is given each band's new audio and parity before the members are, and a flush empties it. Recovery checks all its records against the checksums in its index. It then writes them again, in order, which makes parity match without reading the missing drive.

A call looks at the array's count of openings only as it begins, which is why a provider has to serve one call at a time.

## The code
| File | What it has |
|-|-|
| parity.stet | The calls on a `DiskArray`, and recovery. |
| drives.stet, simulator.stet, core/pool.stet | The `Drives` port, the rack and its memory. |
| core/layout.stet, label.stet, records.stet, bitmaps.stet | Where everything goes on the drives, and its bytes. |
| core/bays.stet, assembly.stet | Work on drives that aren't members, and the choice of which to trust at `open`. |
| core/members.stet, core/members/ | The members' requests, saving the labels, drives that join, and the calls on the journal. |
| core/journal.stet, lost.stet | The journal's drive, and the table of lost blocks. |
| core/stripes/ | Reading, writing and repairing stripes. The lemmas for their proofs are in steps/. |
| core/plan.stet, sums.stet | How a write is cut into bands, and the loops that add up chunks. |
| core/column.stet | The words in which the claims on reading and writing are stated. |

## The tests' helpers
In tests/, the files helpers, filled, forging, mishaps, shapes and plain_rack hold what the others share, and have no tests. `at_every_request` puts a fault at each request of a call in turn.

The tests work out sizes and offsets for themselves, plain_rack.tests is a second simulator, and spec functions such as `is_current` restate the code that they check. Keep them apart from that code, or one slip would change both.

## Speed
    stet build bench/main.stet -o tmp/bench && tmp/bench

The benchmark repeats a harder session than the demo's on ten fresh racks. Each is 403 MB, half of it in short writes, with two drive failures, a rebuild and two power cuts. It takes about 0.3 s on a 2.5 GHz Xeon, and the peak is 520 MB. Most of that time goes on moving the drives' blocks to and from memory.

In the rack, a spare shares the memory of the blocks that it has in common with the drive that failed. A read of more than 512 KB from one drive uses several cores.

On five drives, 64 full stripes take 10,411 blocks of writes with a journal, and 5,205 without.

# parity
One block device made of several drives, for a studio's recording software. Data is striped with rotating parity, so a take goes on when a drive dies. The array recovers from power cuts, and rebuilds onto a spare between writes. A drive whose cable was loose can be taken back without a rebuild, if it missed no writes. With a journal drive, it loses nothing to a power cut even while a drive is missing. It comes with a rack of simulated drives that fail when you tell them to.

## Using it
Add it to a Stet program with `stet add PATH studio/parity`, and put `  may use Random` below its entry in package.stet, since a new array gets a random id.

```stet
import studio/parity { DiskArray }
import studio/parity/drives { Drives, block_size }
import studio/parity/simulator { Rack }

fn main() {
  var rack = Rack.new(drives: 5, blocks: 1024)  // Four for the array, and a spare in bay 4.
  var array = with Drives = edit rack { DiskArray.create([0, 1, 2, 3]) }
  audio = List.filled(array.stripe_blocks() * block_size, u8(7))

  rack.schedule(:drive_failure(1), after: 10)  // It dies in the middle of the write.
  with Drives = edit rack {
    array.write(0, audio)
    array.flush()
    array.start_rebuild(4)
    _ = array.rebuild(8)  // Do a few stripes at a time, between writes.
  }

  rack.cut_power()
  rack.restore_power()
  with Drives = edit rack {
    array = DiskArray.open()
    while not array.rebuild(8) {}

    var played = List.filled(audio.size, u8(0))
    array.read(0, edit played)
    Console.print("{array.status()}, and intact: {played == audio}")  // healthy, and intact: true
  }
}
```

Blocks are 4,096 bytes. Make each call that touches the drives inside `with Drives = edit rack { … }`, and inject faults between those blocks or by `schedule`.

| `DiskArray` | What it does |
|-|-|
| `create(bays, options)` | Makes an array of zeros from 3 to 255 drives. `Options` sets the sizes of chunks (64 KB) and regions (4 stripes). |
| `open()`, `open(id)` | Finds the array, whichever bays its drives are in, and recovers the marked regions. As a last resort, it takes back the dropped drive. The latest `open` wins, and the array's earlier values fail with `:opened_elsewhere`. |
| `write(block, bytes)` | Writes whole blocks. Full stripes, of `stripe_blocks()` each, need no reads. |
| `flush()` | Makes all writes safe, and clears the marks. Call it before you drop the array. |
| `read(block, edit bytes)` | Reads whole blocks, or fails with `:unknowable(block)`. |
| `start_rebuild(bay)` | Takes a spare for the missing drive. |
| `rebuild(stripes)` | Rebuilds some stripes and saves its progress. It returns true once the array is healthy. |
| `take_back(bay)` | Flushes, and then puts the dropped drive back in its place, if it has missed no writes. It doesn't test the drive, so it's only for one that's known to be sound. |
| `attach_journal(bay)`, `detach_journal()` | Flush, and then take a drive as the journal, or give it up. |
| `journal()` | Gives the journal's bay, or none. |
| `id()` | Gives the array's id, which never changes. |
| `status()`, `bays()`, `blocks()`, `unknowable_blocks()` | Say how the array stands. They don't count the journal. |

Calls fail with a `Problem` (core/problem.stet). After `:no_power` or `:too_many_failures`, open the array again.

The status is `:healthy`, `:degraded`, `:rebuilding(done, stripes)` or `:stopped`. A value is `:stopped` for good once a call on it has failed with `:no_power`, `:too_many_failures` or `:opened_elsewhere`. `status()` asks no drive, so it only shows a fault that a call has met.

**Several arrays.** A rack may hold several, all open at once. Keep each one's `id()`, and give it to `open`. That opens that array or none: it fails with `:no_array` if no drive that answers has the id, and with `:too_many_failures` if too few do. Without an id, `open` takes the only array that can run, or fails with `:several_arrays(ids)`, in ascending order. It then can't tell a broken array from leftover drives, so if yours has lost two drives, you may be given another. A drive that's taken with `overwrite` counts as failed for the array that had it.

| `Rack` | What it does |
|-|-|
| `cut_power()`, `restore_power()` | Each drive loses some or all of its unflushed blocks, as the rack's seed decides. |
| `fail_drive(bay)`, `revive_drive(bay)` | A drive stops answering, or comes back stale. |
| `schedule(event, after: n)` | Has `:power_cut` or `:drive_failure(bay)` strike after n more requests. |
| `add_drive(blocks)`, `swap_drives(a, b)` | Change what's in the bays. |
| `traffic`, `peek(bay, block)` | Count the requests, and look at a drive. |

**What can be lost.** A write marks its regions until the next flush. If the power fails in that time *and* a drive is missing *and* there's no working journal, that drive's blocks in the marked regions are unknowable, even ones that were flushed earlier. They give an error until they're written again. Smaller regions and more flushes put less at risk.

**A damaged table.** Each drive has a copy of the table of those lost blocks. With three or more drives in use and nothing unflushed, damage to one copy changes no answer, and `open` puts it right. Otherwise a block in doubt may count as unknowable until it's written again: `open` believes any two copies that list it, or either one if only two drives are in use. Damage to one copy never hides a block that really was lost.

## Taking a drive back
If a drive was absent at `open`, or failed or was moved while the array was open, `take_back` makes the array healthy at once. It reads one label, writes the labels and copies no audio. The drive may be in any bay, and any number of restarts may have passed.

**`take_back` doesn't test a drive, so it's only for one that you know to be sound,** such as one whose cable you found loose. A worn drive that still gives its label is accepted too. The array then says that it's healthy, but the next failure may stop it. If you don't know why a drive was dropped, rebuild onto another.

```stet
import studio/parity { DiskArray }
import studio/parity/drives { Drives }
import studio/parity/simulator { Rack }

fn main() {
  var rack = Rack.new(drives: 4, blocks: 1024)
  var array = with Drives = edit rack { DiskArray.create([0, 1, 2, 3]) }

  rack.fail_drive(1)  // Its cable is loose at power-up.
  array = with Drives = edit rack { DiskArray.open() }
  rack.revive_drive(1)  // The cable is pushed back in.

  // take_back doesn't test the drive. Only call it for one that's known to be sound, as this is.
  with Drives = edit rack {
    array.take_back(1) catch :needs_rebuild(_) { array.start_rebuild(1) }
  }

  Console.print("{array.status()}")  // healthy
}
```

**Take it back before you record.** A drive that may have missed a write needs a rebuild. That's so if anything was written while it was out, or was unflushed when it was dropped, as after a power cut in mid-take. A journal doesn't change that. Reading, flushing and restarting cost the drive nothing.

After the flush, which fails as it always does, the problem is the first of these that applies:

| Problem | When |
|-|-|
| `:not_degraded` | The array is healthy or rebuilding. |
| `:unusable_drive(bay)` | The bay has no working drive. This is also the problem if the drive fails during the call, and the array then goes on degraded. |
| `:drive_in_use(bay)` | This array is using the drive, even as its journal, or it belongs to another array. |
| `:needs_rebuild(bay)` | It may have missed a write, or it's any other drive, such as a blank one or an unfinished spare. So is one that was dropped by a version of this package that had no `take_back`. |

After a power cut during the call, the array opens either healthy, or degraded with the drive still there to be taken back.

**As a last resort, `open` takes the drive back by itself.** That's only when a degraded array has one more drive missing, and the dropped drive is there and is one that `take_back` would accept. This counts as an array that can run, with or without an id. It opens degraded, with its journal and unknowable blocks as they were, and the newly missing drive is dropped like any that's absent at `open`. If the dropped drive may have missed a write, or a rebuild was under way, `open` fails with `:too_many_failures`. It doesn't test the drive either.

**One limit on drives that an earlier version left.** If a version without the last resort lost power as it saved the end of a rebuild, both the finished spare and the old drive may pass as having missed nothing. An array of three drives could then record on the spare and one other drive, and later open on the remaining two, with outdated audio, if both drives that recorded are absent. This version never leaves drives in that state. Any write, `take_back` or finished rebuild that both other drives see ends the risk.

## The journal
While an array has a working journal, a power cut together with one missing drive makes no block unknowable. Any array can take one, whether it's healthy, degraded or rebuilding, and even if an earlier version made it.

```stet
import studio/parity { DiskArray }
import studio/parity/drives { Drives, block_size }
import studio/parity/simulator { Rack }

fn main() {
  var rack = Rack.new(drives: 5, blocks: 1024)
  var array = with Drives = edit rack { DiskArray.create([0, 1, 2, 3]) }
  with Drives = edit rack { array.attach_journal(4) }

  rack.fail_drive(1)
  with Drives = edit rack { array.write(0, List.filled(block_size, u8(7))) }
  rack.cut_power()
  rack.restore_power()
  array = with Drives = edit rack { DiskArray.open() }  // This finds the journal in any bay.
  Console.print("{array.status()}, and lost: {array.unknowable_blocks()}")  // degraded, and lost: []
}
```

The drive needs at least `2 * stripe_blocks() + 8` blocks. It's otherwise taken or refused as a spare is, `overwrite` included, and then belongs to the array until it's detached. A second one is refused with `:has_journal`.

A journal that fails, is moved while the array is open, or is absent or damaged at `open`, is dropped, and the take goes on. No call fails to tell you, so look at `journal()` after a flush or an `open`, and attach a drive again if it's none. That can be the same drive, whose old contents are never used.

**What it costs.**
- A bay, and a little over twice the writes. With the default options, a take of full stripes still reads nothing, and writes at most 2.1 times the blocks. On five drives, 64 stripes take 10,411 blocks and not 5,205. Short writes cost more: one block takes 5 and not 2.
- Flushes. The journal is flushed once in each `write`, and twice more for each stripe, or up to six times for part of one. When it's full, the other drives are flushed and it starts again, so a larger one does that less often. It holds up to 272 records, each of them a stripe or part of one.
- Checksums. Each record has one, and a recovery reads the records twice: to check them all, and then to replay them.

**What can still be lost.**
- Audio that wasn't flushed. After a power cut, each block holds one of the versions that it has had since its last flush.
- A missing drive's blocks in the marked regions, if the journal is lost or damaged too, before recovery ends. That's just what having no journal would cost.
- Blocks that were already unknowable, until they've been written again and flushed.
- The array, if two of its drives fail for good. The journal isn't a second parity drive.

## Providing your own drives
`Rack` is one provider of the `Drives` port (drives.stet). Besides storing blocks, a provider has to:
- **Keep a stamp for each bay,** so that no loss is silent. A bay gets a stamp that it has never had when its drive is changed, or had unflushed writes when a fault struck. Each `read`, `write` and `flush` comes with a stamp. If that's an older one, the request does nothing and fails, however often and whoever asks: with `:no_power` if the latest cause was a power cut, and otherwise with `:dead`. Code that uses a drive directly passes `Drives.stamp(bay)`.
- **Let a drive be seized.** `seize` gives the bay a new stamp too, and the older ones get `:dead` from then on.
- **Count each array's openings,** with `add_opening` and `openings`, which work even with no power.
- **Give all its users the same stamps and counts,** and keep them for as long as any `DiskArray` lives. They needn't be on the drives.
- **Serve one `DiskArray` call at a time,** `open` and `create` included, since a call looks at the count of openings only as it begins. `with Drives = edit …` ensures that. Tasks or programs that share a provider have to take turns.

## The demo
    stet build demo/main.stet -o tmp/demo && tmp/demo

It records 48 tracks, 377 MB in all, through a drive failure, a rebuild and a power cut. Then it fails another drive and checks every byte. That takes about half a second and 470 MB of memory, nearly all of it the simulated drives.

## Speed
    stet build bench/main.stet -o tmp/bench && tmp/bench

It repeats a harder session on ten fresh racks: 403 MB, half of it in short writes, with two drive failures, a rebuild and two power cuts. Each takes about 0.3 s on a 2.5 GHz Xeon, and the peak is 520 MB. Most of that time goes on moving the drives' blocks to and from memory.

A rack takes memory only for blocks that aren't all zeros, and a spare shares those that it has in common with the drive that failed (core/pool.stet). A read of more than 512 KB from one drive uses several cores, so a program that uses the rack gets Stet's runtime for threads. That runtime also keeps a dropped rack's memory for the next one.

## How it works
Each drive holds a label, a table of lost blocks and then its chunks (core/layout.stet). The label is one checksummed block with the write-intent bitmap, the rebuild's progress and a generation number, by which stale drives are recognized (core/assembly.stet). If a drive is dropped with no region marked, the label also keeps the generation in which that happened, until the next mark. `take_back` and the last resort go by that.

A write is cut into bands, each of which is the same rows of some of a stripe's chunks. The journal is given each band's new audio and parity before the other drives are (core/journal.stet), and a flush empties it. Recovery checks all its records against the checksums in its index. It then writes them again, in order, which makes parity match without reading the missing drive. Records that an earlier version left have no checksums, and are replayed unchecked.

## What's proved
Each proof is about one call, and the requests that it makes. None knows what the drives hold, or what a power cut leaves there. So the rules in NOTES.md are proved in these parts, and are only tested from one call or restart to the next. It's also only tested that `open` and `take_back` find the drives' labels, and that a label reads back as it was saved.

Below, a *member* is a drive that the array is using, other than its journal, and a *slot* is a member's place in the array. The labels *vouch for* a dropped drive while they say that it has missed no write.

| About | Proved | Only tested |
|-|-|-|
| Layout | Each block has a place of its own: inside the drives, clear of the metadata, and not on its stripe's parity drive. The drives take turns to hold parity. A read or a write is refused unless it's whole blocks inside the array, and while the array runs, that check lets every such request through. | That a valid request goes on to succeed. |
| Reading (rule 1) | If a stripe's parity matches its data, a read that succeeds gives that data, whichever drive is missing or fails. A missing chunk is the sum of the parity and each other chunk, counted once, whether it came from the same read or from its drive. No stripe is read from a missing drive, or from a spare that hasn't reached it. | That one failure never stops the array. |
| Writing (rules 1, 4) | A write that succeeds leaves out none of its blocks. Each drive that a band changes, unless it's missing, is given its new audio or the new parity. That parity is right if the old one was. | That it changes no other block, that a drive may fail partway through a band, and that parity therefore matches from one write to the next. |
| Marks (rule 2) | A write changes only stripes whose marks have been saved and flushed on every member. It marks no other region. `flush` flushes every member, then saves the table of lost blocks, and only then clears the marks. | That the marks are still there after a power cut. |
| Recovery (rules 2, 4, 7) | `open` recovers before it returns, starting from the labels' marks. It revisits only the marked stripes, and loses no block outside them. Unless it has replayed a journal, it revisits all of them before the marks are cleared: each gets the parity of its data, or else its blocks on the missing drive are recorded as lost. | That no other block of a marked stripe is lost. That this is enough after a power cut. |
| Lost blocks (rules 3, 22) | A read that includes one doesn't go to the drives. While the array is open, a block stays lost until a write to it succeeds. A flush saves each changed page of the table on every member. A spare is first given a table of the right size. No block outside the array is ever listed. The rule for copies that disagree lets no single one hide a loss, or among three or more, make one up. | That the saved table, and a spare's, name the right blocks. That `open` reads and counts the copies correctly, and mends a damaged one. |
| Rebuilding (rules 4, 5) | A call that succeeds does just as many stripes as it was asked for, from where it left off, or finishes. The spare is given the sum of the other drives' chunks, and is flushed before the labels count them. | That it resumes after a restart. |
| Trust (rule 6) | `open` goes by the newest label that it found. Except as a last resort, it uses a drive only if that label doesn't name it as missing, and the drive's own label is at most one generation older. It leaves no slot empty that has such a drive, unless that's labeled as a spare that was dropped. The labels name a dropped drive before the call goes on, and while the array is open, its slot is only filled by a spare with no stripes done, or by `take_back`. | That generations tell every stale drive apart, through interrupted saves. Opening again after a second failure. |
| Taking a drive back (rules 6, 9, 20) | Before a write gives a drive any audio, the saved labels have stopped vouching for a missing drive. They never vouch for one while a region is marked. `take_back` flushes first, and only takes a drive that they vouch for, whose label has this array's id, the missing slot and a recent enough generation. That drive's label is written and flushed before the other labels say that it's back. A call that succeeds leaves the drive in use, and not as a spare. One that's refused with `:not_degraded`, `:drive_in_use` or `:needs_rebuild` writes nothing beyond its flush. | That a drive which missed a write is still refused after a restart. That one which missed nothing is accepted, and that unfinished spares and a slot's earlier drives aren't. Which problem is given, and that the array goes on working. Power cuts and failures during the call, and what it costs. |
| The last resort (rules 6, 21) | `open` only uses the dropped drive if it passes `take_back`'s test of its label, and another slot has no drive to use. The array is then degraded, and that drive's label is written and flushed before the others'. | That the array opens whenever it should, that a drive which missed a write is never used, and that a slot never has two drives to take back. Power cuts and failures during that `open`. |
| The latest `open` (rule 8) | When `open` takes the drives over, it adds to the array's count of openings before it writes their labels. A `DiskArray` passes its check that it's still running only if that count equals the one that it has stored. | That `open` writes nothing sooner. That each call begins with that check, so that an earlier value fails and writes nothing. |
| Stopping (rule 23) | After any call on a value, its status is `:stopped` just if it was already, or that call failed with `:no_power`, `:too_many_failures` or `:opened_elsewhere`. | That a new value isn't stopped. |
| Several arrays (rules 9 to 13) | An `open` that's given an id returns no array with another id. No call changes an array's id. | That it finds the array, which problem it gives otherwise, and that it writes to no other's drives. All of rules 9 to 12, which rest on the stamps. |
| The journal (rule 16) | While there is one, no member is given a band until that's been added to the journal, unless its stripe's parity drive is missing. A record is flushed before the index is written. A flush goes to the members before it empties the journal. A replay reads no member, and writes only to marked stripes, and only bytes that it has just read from the journal. | The bytes of the records and the index, that a replay puts them all back in the right places, and that no block is therefore lost. That emptying the journal leaves no record, and that a full one never refuses a write. |
| Losing the journal (rules 17, 18) | Dropping a dead journal neither stops the array nor changes its status. While the array is open, it then has none until one is attached. The search at `open` finds a journal only if the newest label says that there's one. It then finds only a drive that's labeled as this array's journal, and is at most one generation older. | That a stale journal is never replayed: `open` uses only the one that the search found, and a new one starts empty. That each failure and each damaged record is noticed, that the take goes on, and that losing a journal costs no more than having had none. |
| Cost (rules 7, 19) | Writing full stripes reads nothing, with or without a journal. With no drive missing, the plan for a band's parity is the one with fewer reads. | How many blocks a journal adds. Speed and memory. |
| Parity arithmetic | The loops that add up chunks (core/sums.stet) count each chunk exactly once, at every byte. | |
| The rack | Its test for a block of zeros is exact, and so are its two loops that copy a block. It keeps no scheduled event whose time has passed. | All the rest, including that it reports every loss and frees its memory. |

The claims on reading and writing are in core/stripes/, in the words of core/column.stet. The claims share a few small definitions with the code, which are only tested, such as the layout's sizes and offsets, which slot a stripe is missing (`missing_slot`), and which labels are a dropped spare's (`is_dropped_spare`). The claims about requests assume that a provider of `Drives` doesn't call back into the package.

## What's checked at run time
Indexes and sums that aren't proved safe, the sizes of buffers, and that each request to a drive is whole blocks. So is that a second failure stops the array before a stripe is worked out without it, and that the journal has room for each record that it's given. A check that fails is a panic, and it isn't proved that none can.

## What's tested
- On small arrays, the power is cut during every request of a recording, a recovery and a rebuild. Each drive fails during every request of a recording, for good or for just that request.
- Any two drives fail at any request, and the array opens with the later one back. Drives come loose, are replaced or trade bays, and the power flickers, between two calls (tests/unnoticed.tests).
- Random sessions with overlapping faults are compared with a plain model, which also checks which drives are used, how far a rebuild gets and how much recovery reads. They run on 3 to 10 drives, and meet short last regions, enlarged regions, a second page of lost blocks and rebuilds that pass checkpoints (tests/shapes.tests).
- An earlier value meets every kind of call after an `open` that finished or was cut short (tests/reopening.tests). An array has to give the same answers with and without a second user, who meets its faults first (tests/bystanders.tests).
- In random sessions, several users share a rack, take one another's drives and open their arrays again, through faults. Each has to get its own latest audio or an error, and after a flush its drives have to hold that audio (tests/crowd.tests).
- With a journal, the power is cut during every request of a recording, a recovery, a rebuild, and of attaching and detaching it. The journal fails during every request of a take and a recovery, comes back stale, and has its index damaged (tests/journal_faults.tests). A bit is flipped in each of its blocks after random writes, and in each read of a recovery (tests/journal_damage.tests). Random sessions and crowds use journals too.
- The power is cut, and each drive and the journal fail, during every request of `take_back` (tests/take_back_faults.tests). Random sessions check that it takes back the drives that missed nothing, and none that missed a write. Crowds offer it one another's drives.
- The power is cut during every request of an `open` that takes a drive back. In random sessions of loose cables, rebuilds and interrupted calls, the array is opened with every choice of its drives, and has to give the latest audio or not open (tests/last_resort.tests).
- One drive's table of lost blocks has a bit flipped or a page overwritten, in healthy, degraded and rebuilding arrays, and the next `open` may be cut short (tests/table_damage.tests).
- Arrays are opened and used with each field of their labels forged (tests/forged.tests).
- The simulator is compared with a plain version of itself, and the drives' bytes with those of an earlier version, whose journal is also replayed.
- Scripts in test/ run sessions at full size, the widest array and the largest chunks, with and without a journal.

Audio and parity on the members have no checksums, so damage to those wouldn't be noticed.

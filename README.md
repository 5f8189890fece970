# parity
This package joins several drives into one, called an *array*, for a studio's recording software. A take goes on when a drive dies, and the array recovers from power cuts. The package comes with a *rack* of simulated drives, which fail when you tell them to.

## Record, survive a failure and play back
Add the package to a Stet program with `stet add PATH studio/parity`. Then put the line `  may use Random` below its entry in package.stet, since each new array gets a random id.

Each drive sits in a numbered *bay* of the rack, and stores *blocks* of 4,096 bytes. The array spreads your audio over its drives in *stripes*. A stripe has one *chunk* of blocks on each drive. One of those chunks is the *parity*, from which any one of the others can be worked out.

```stet
import studio/parity { DiskArray }
import studio/parity/drives { Drives, block_size }
import studio/parity/simulator { Rack }

fn main() {
  var rack = Rack.new(drives: 5, blocks: 1024)  // Four are for the array, and bay 4 has a spare.
  var array = with Drives = edit rack { DiskArray.create([0, 1, 2, 3]) }
  audio = List.filled(array.stripe_blocks() * block_size, u8(7))

  // Record. Drive 1 dies in the middle of the write, and the take goes on.
  rack.schedule(:drive_failure(1), after: 10)
  with Drives = edit rack {
    array.write(0, audio)
    array.flush()  // The audio is only safe once it's been flushed.
  }

  Console.print("{array.status()}")  // degraded

  // Start to fill the spare, a few stripes at a time. You can record between these calls.
  with Drives = edit rack {
    array.start_rebuild(4)
    _ = array.rebuild(8)
  }

  // After a power cut, open the array again, finish the rebuild and play back.
  rack.cut_power()
  rack.restore_power()
  var played = List.filled(audio.size, u8(0))
  with Drives = edit rack {
    array = DiskArray.open()
    while not array.rebuild(8) {}
    array.read(0, edit played)
  }

  Console.print("{array.status()}, and intact: {played == audio}")  // healthy, and intact: true
}
```

Make each call that touches the drives inside `with Drives = edit rack { … }`.

When a drive fails, is moved while the array is open, or is absent at `open`, the array *drops* it and goes on without it. The array is then *degraded*, and can't lose another drive. A *rebuild* makes it healthy again, by filling a *spare* drive with what the dropped one should hold.

| Call | What it does |
|-|-|
| `create(bays, options)` | It makes an array of zeros from 3 to 255 drives. `Options` sets the size of a chunk, which is 64 KB by default. Another array's drives are only erased if you set `overwrite`. |
| `open()` | It finds the array, whichever bays its drives are in, and recovers from any power cut. |
| `write(block, bytes)` | It writes whole blocks. Full stripes, of `stripe_blocks()` each, need no reads. |
| `flush()` | It makes all earlier writes safe. Call it before you finish with the array. |
| `read(block, edit bytes)` | It reads whole blocks. |
| `start_rebuild(bay)` | It takes a spare for the missing drive. |
| `rebuild(stripes)` | It rebuilds some stripes and saves its progress. It returns true once the array is healthy. |
| `blocks()`, `bays()` | They give the array's size, and the bays of the drives that it's spread over. |
| `status()` | It gives `:healthy`, `:degraded`, `:rebuilding(done, stripes)` or `:stopped`. It asks no drive, so it only shows a fault that a call has met. |

A call that fails gives a `Problem`, and core/problem.stet lists them. Three of them stop a `DiskArray` value for good. After `:no_power` or `:too_many_failures`, open the array again. `:opened_elsewhere` means that the array has been opened since, and only the latest value works.

## What can be lost
Flushed audio reads back exactly after one drive failure, or after a power cut at any moment. These are the limits of that promise.

**Audio that wasn't flushed can be lost.** After a power cut, each block holds one of the versions that it has had since its last flush. Ending without a flush counts as a power cut.

**A power cut together with a missing drive can cost flushed audio.** The stripes are grouped into *regions*, of four stripes each unless `Options` says otherwise. A write *marks* the regions that it changes, until the next flush, and recovery revisits only those. If a drive is missing as well, its blocks in the marked regions can't be worked out, even ones that were flushed earlier. A spare counts as missing for the stripes that its rebuild hasn't reached.

Such blocks are *unknowable*. `unknowable_blocks()` lists them, and reading one fails with `:unknowable(block)` until it's written again. If the power fails before that write is flushed, the block may be unknowable again. Smaller regions and more flushes put less at risk, and an extra drive called the *journal*, described below, prevents this loss.

**Two missing drives stop the array.** If both have failed for good, the array is lost, even with a journal.

**Damage to audio or parity isn't noticed,** since the array's drives keep no checksums of those.

**Damage to the table of unknowable blocks can put good blocks in doubt.** Each drive has a copy of that table. With three or more drives in use and nothing unflushed, damage to one copy changes no answer, and `open` puts it right. Otherwise a good block may count as unknowable until it's written again, because `open` believes any two copies that list it, or either one if only two drives are in use. Damage to one copy never hides a block that really was lost.

## Other features

### The journal
The journal is given a *record* of each write before the other drives are changed. While it works, a power cut together with one missing drive makes no block unknowable. Any array can take a journal, even one that's degraded or rebuilding, or that an earlier version made.

```stet
import studio/parity { DiskArray }
import studio/parity/drives { Drives, block_size }
import studio/parity/simulator { Rack }

fn main() {
  var rack = Rack.new(drives: 5, blocks: 1024)
  var array = with Drives = edit rack { DiskArray.create([0, 1, 2, 3]) }
  with Drives = edit rack { array.attach_journal(4) }

  rack.fail_drive(1)
  with Drives = edit rack { array.write(0, List.filled(block_size, u8(7))) }
  rack.cut_power()
  rack.restore_power()
  array = with Drives = edit rack { DiskArray.open() }  // This finds the journal in any bay.
  Console.print("{array.status()}, and lost: {array.unknowable_blocks()}")  // degraded, and lost: []
}
```

`attach_journal(bay)` flushes, and then takes a drive of at least `2 * stripe_blocks() + 8` blocks. The drive is otherwise taken or refused as a spare is, and a second journal is refused with `:has_journal`. It belongs to the array until `detach_journal()`, which also flushes first. `journal()` gives its bay, or none, and `status()`, `bays()` and `blocks()` don't count it.

**No call fails to tell you that the journal has gone.** If it fails, is moved while the array is open, or is absent or damaged at `open`, it's dropped and the take goes on. So look at `journal()` after a flush or an `open`, and attach a drive again if it's none. That can be the same drive, whose old contents are never used.

A journal that's lost before recovery ends costs just what having none would. Nor does a journal bring back blocks that were already unknowable, or protect them until they've been written again and flushed. Records have checksums, so a damaged one is never used, but those that an earlier version left have none and are used unchecked.

A journal slows the array down in three ways.
- It takes a little over twice the writes. With the default options, a take of full stripes still reads nothing, and writes at most 2.1 times the blocks. Short writes cost more, so one block takes 5 and not 2.
- It's flushed once in each `write`, and twice more for each stripe, or up to six times for part of one. It holds up to 272 records, each of a stripe or part of one. When it's full, the other drives are flushed and it starts again, which a larger one does less often.
- A recovery reads its records twice, first to check them and then to write them again.

### Taking a drive back
If a dropped drive has missed no write, `take_back(bay)` makes the array healthy at once, and copies no audio. The drive may be in any bay, and any number of restarts may have passed.

**`take_back` doesn't test a drive, so it's only for one that you know to be sound,** such as one whose cable you found loose. A worn drive that still answers is accepted too. The array then says that it's healthy, but the next failure may stop it. If you don't know why a drive was dropped, rebuild onto another.

```stet
import studio/parity { DiskArray }
import studio/parity/drives { Drives }
import studio/parity/simulator { Rack }

fn main() {
  var rack = Rack.new(drives: 4, blocks: 1024)
  var array = with Drives = edit rack { DiskArray.create([0, 1, 2, 3]) }

  rack.fail_drive(1)  // Its cable is loose at power-up.
  array = with Drives = edit rack { DiskArray.open() }
  rack.revive_drive(1)  // The cable is pushed back in.

  // take_back doesn't test the drive. Only call it for one that's known to be sound, as this is.
  with Drives = edit rack {
    array.take_back(1) catch :needs_rebuild(_) { array.start_rebuild(1) }
  }

  Console.print("{array.status()}")  // healthy
}
```

**Take the drive back before you record.** It needs a rebuild if anything was written while it was out, or was unflushed when it was dropped, even with a journal. Reading, flushing and restarting cost it nothing.

The call begins with a flush, which can fail as any flush does. After that, it fails with the first of these problems that applies.

| Problem | When |
|-|-|
| `:not_degraded` | The array is healthy or rebuilding. |
| `:unusable_drive(bay)` | The bay has no working drive, or its drive fails during the call. The array goes on degraded. |
| `:drive_in_use(bay)` | This array is using the drive, even as its journal, or it belongs to another array. |
| `:needs_rebuild(bay)` | The drive may have missed a write, or was dropped by a version that had no `take_back`. Any other drive gets this too, such as a blank one or an unfinished spare. |

After a power cut during the call, the array opens either healthy, or degraded with the drive still there to be taken back.

### When `open` takes a drive back
A degraded array may find one more drive missing at `open`. If the drive that it dropped is there, and `take_back` would accept it, `open` takes it back by itself. This is called the *last resort*, and it doesn't test the drive either. The array opens degraded, with its journal and unknowable blocks as they were, and drops the newly missing drive. If the dropped drive may have missed a write, or a rebuild was under way, `open` fails with `:too_many_failures`.

**There's one case in which it can give outdated audio.** If a version from before the last resort lost power as it saved the end of a rebuild, both the finished spare and the old drive may pass as having missed nothing. An array of three drives could then record on the spare and one other drive, and later open on the remaining two, if both that recorded are absent. This version never leaves drives in that state. Any write, `take_back` or finished rebuild that both other drives see ends the risk.

### Several arrays
A rack may hold several arrays, all open at once. Keep each one's `id()`, which never changes, and call `open(id)`. That opens that array or none. It fails with `:no_array` if no drive that answers has the id, and with `:too_many_failures` if too few do.

Without an id, `open` takes the only array that can run, even if that needs the last resort. If more than one can, it fails with `:several_arrays(ids)`, in ascending order. It can't tell a broken array from leftover drives, so **if yours has lost two drives, you may be given another.** A drive that's taken with `overwrite` counts as failed for the array that had it.

### The rack
Make these calls outside the `with` blocks. To have a fault strike during a call on the array, schedule it.

| Call | What it does |
|-|-|
| `cut_power()`, `restore_power()` | Each drive loses some or all of its unflushed blocks, as the rack's seed decides. |
| `fail_drive(bay)`, `revive_drive(bay)` | A drive stops answering, or comes back with what it held then. |
| `schedule(event, after: n)` | A `:power_cut` or a `:drive_failure(bay)` strikes after n more *requests*, which are the drives' reads, writes and flushes. |
| `add_drive(blocks)`, `swap_drives(a, b)` | They change what's in the bays. |
| `traffic`, `peek(bay, block)` | They count the requests, and look at a drive. |

A rack takes memory for each block that isn't all zeros. Its long reads use several cores, so your program gets Stet's runtime for threads, which keeps a rack's memory for the next one once you've finished with it.

### Your own drives
In place of `Rack`, you can write your own provider of the `Drives` port in drives.stet. It has to store each block whole or not at all, and do these things too.
- **Keep a *stamp* for each bay,** which is a number that stops a loss from being silent. A bay gets a stamp that it has never had when its drive is changed, or had unflushed writes when a fault struck. Each request comes with a stamp, and one with an older stamp does nothing and fails, however often and whoever asks. It fails with `:no_power` if the latest cause was a power cut, and otherwise with `:dead`. Code that uses a drive directly passes `Drives.stamp(bay)`.
- **Let a drive be seized.** `seize` gives the bay a new stamp, and the older ones get `:dead` from then on.
- **Count each array's openings,** with `add_opening` and `openings`, which work even with no power.
- **Give all its users the same stamps and counts,** for as long as any `DiskArray` lives. They needn't be kept on the drives.
- **Serve one call on an array at a time,** including `open` and `create`. `with Drives = edit …` ensures that, but tasks or programs that share a provider have to take turns.

### The demo
    stet build demo/main.stet -o tmp/demo && tmp/demo

The demo records 48 tracks, 377 MB in all, through a drive failure, a rebuild and a power cut. Then it fails another drive and checks every byte. That takes about half a second and 470 MB of memory. DESIGN.md describes a benchmark, and how the package works inside.

## What's proved and what's only tested
Each proof is about one call and the requests that it makes. None knows what the drives hold, or what a power cut leaves there. So **the promises are proved only in the parts below, and are only tested from one call or restart to the next.** The numbers are those of the rules in NOTES.md.

Each drive has a *label*, which is a block that names its array and holds that array's state, including the marks. The labels are numbered each time that they're saved, and they *vouch for* a dropped drive while they say that it has missed no write.

| About | Proved | Only tested |
|-|-|-|
| Layout | Each block has its own place on the drives, and the drives take turns to hold parity. A read or a write is refused unless it's whole blocks inside the array. | A valid read or write goes on to succeed. |
| Reading (rule 1) | If a stripe's parity matches its data, a read that succeeds gives that data, whichever drive is missing or fails. | One failure never stops the array. |
| Writing (rules 1, 4) | A write that succeeds leaves out none of its blocks. Each working drive that it changes is given its new audio, or a parity that's right if the old one was. | No other block changes, and parity matches from one write to the next, even if a drive fails partway. |
| Marks (rule 2) | A write marks just its own regions, and changes none until its mark is saved on every drive in use. `flush` flushes those drives, then saves the table of unknowable blocks, and only then clears the marks. | The marks are still there after a power cut. |
| Recovery (rules 2, 4, 7) | `open` recovers before it returns. It revisits only marked stripes, and loses no block outside them. Unless it has used a journal, it gives each of them the parity of its data, or records the missing drive's blocks there as unknowable. | No other block of those stripes is lost, and this is enough after a power cut. |
| Unknowable blocks (rules 3, 22) | While the array is open, such a block can't be read until a write to it succeeds. A flush saves the table's changes on every drive in use. No block outside the array is listed. The rule for copies that disagree lets no single one hide a loss, or among three or more, make one up. | The saved tables, including a spare's, name the right blocks. `open` reads and counts them correctly, and mends a damaged one. |
| Rebuilding (rules 4, 5) | A call that succeeds does just the stripes that it was asked for, from where it left off, or finishes. The spare is given the chunks that make parity match, and is flushed before the labels count them. | A rebuild resumes after a restart. |
| Outdated drives (rule 6) | `open` goes by the newest label that it found. Except as a last resort, it uses no drive that this names as missing, or whose own label is more than one save behind. The labels name a dropped drive before the call goes on. | The labels are found, read back as they were saved, and tell every outdated drive apart through interrupted saves. The array opens again after a second failure. |
| Taking a drive back (rules 6, 9, 20, 21) | The labels stop vouching for a missing drive before a write gives any drive audio. `take_back` and the last resort only take a drive that the labels vouch for, and its own label is saved before the others say that it's back. The last resort needs another drive to be missing. A `take_back` that fails with `:not_degraded`, `:drive_in_use` or `:needs_rebuild` writes nothing beyond its flush. | The right drives are accepted and refused, even after a restart, and no place ever has two to take back. The right problem is given, the array goes on working, and faults during the call lose nothing. |
| The latest `open` (rule 8) | `open` counts its opening before it saves the labels. A value only passes its check that it's still running if that count hasn't changed. | `open` writes nothing sooner, and each call begins with that check. |
| Stopping (rule 23) | After a call, a value is `:stopped` just if it was already, or the call failed with one of the three problems that stop it. | A new value isn't stopped. |
| Several arrays (rules 9 to 13) | `open(id)` returns no array with another id, and no call changes an id. | Everything else in those rules is only tested. |
| The journal (rule 16) | While there is one, no other drive is given a write before it is, unless that stripe's parity drive is missing. A record is flushed before it's listed, and the other drives are flushed before the journal is emptied. Recovery from it writes only to marked stripes, and only what it has just read there. | The records hold the right bytes and go back to the right places, so no block is lost. Emptying leaves no record, and a full journal never refuses a write. |
| Losing the journal (rules 17, 18) | Dropping a dead journal neither stops the array nor changes its status. `open` only finds one if the newest label has one, and the drive is labeled as this array's journal and is at most one save behind. | An outdated or damaged record is never used. Each failure is noticed, the take goes on, and it costs no more than having had no journal. |
| Cost (rules 7, 19) | Writing full stripes reads nothing, with or without a journal. | The other costs, speed and memory are only measured. |
| The rack | Its test for a block of zeros and its loops that copy a block are exact. It keeps no scheduled event whose time has passed. | Everything else is only tested, including that it reports every loss and frees its memory. |

The proofs share a few small definitions with the code, and those are only tested. They include the sizes and offsets on a drive, which drive a stripe is missing, and which labels are a dropped spare's. The proofs also assume that a provider of `Drives` doesn't call back into the package.

Some things are checked as the program runs. These are the indexes and sums that aren't proved safe, the sizes of buffers, that each request is whole blocks, that a second failure stops the array before a stripe is worked out, and that the journal has room for each record. A check that fails is a panic, and it isn't proved that none can.

The tests cover the rest in these ways.
- On small arrays, the power is cut during every request of a recording, a recovery and a rebuild, with and without a journal. It's also cut throughout `take_back`, the last resort, and attaching or detaching a journal.
- Each drive, and the journal, fails during every request of a recording, an `open` and `take_back`. Drives also fail in pairs, come loose and trade bays.
- Random sessions on 3 to 10 drives, with overlapping faults, are compared with a plain model. In others, several users share a rack and take one another's drives, or the array is opened with every choice of its drives.
- Labels are forged, and the journal and the table of unknowable blocks are damaged.
- The rack is compared with a plain version of itself, and the drives' bytes with those of an earlier version.
- The scripts in test/ run sessions at full size, and on the widest array and the largest chunks.

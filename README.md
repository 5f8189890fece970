# parity
One block device made of several drives, for a studio's recording software. Data is striped with rotating parity, so a take goes on when a drive dies. The array recovers from power cuts, and rebuilds onto a spare between writes. It comes with a rack of simulated drives that fail when you tell them to.

## Using it
Add it to a Stet program with `stet add PATH studio/parity`, and put `  may use Random` below its entry in package.stet, since a new array gets a random id.

```stet
import studio/parity { DiskArray }
import studio/parity/drives { Drives, block_size }
import studio/parity/simulator { Rack }

fn main() {
  var rack = Rack.new(drives: 5, blocks: 1024)  // Four for the array, and a spare in bay 4.
  var array = with Drives = edit rack { DiskArray.create([0, 1, 2, 3]) }
  audio = List.filled(array.stripe_blocks() * block_size, u8(7))

  rack.schedule(:drive_failure(1), after: 10)  // It dies in the middle of the write.
  with Drives = edit rack {
    array.write(0, audio)
    array.flush()
    array.start_rebuild(4)
    _ = array.rebuild(8)  // Do a few stripes at a time, between writes.
  }

  rack.cut_power()
  rack.restore_power()
  with Drives = edit rack {
    array = DiskArray.open()
    while not array.rebuild(8) {}

    var played = List.filled(audio.size, u8(0))
    array.read(0, edit played)
    Console.print("{array.status()}, and intact: {played == audio}")  // healthy, and intact: true
  }
}
```

Blocks are 4,096 bytes. Make each call that touches the drives inside `with Drives = edit rack { … }`, and inject faults between those blocks or by `schedule`.

| `DiskArray` | What it does |
|-|-|
| `create(bays, options)` | Makes an array of zeros from 3 to 255 drives. `Options` sets the sizes of chunks (64 KB) and regions (4 stripes). |
| `open()` | Finds the array, whichever bays its drives are in, and recovers the marked regions. |
| `write(block, bytes)` | Writes whole blocks. Full stripes, of `stripe_blocks()` each, need no reads. |
| `flush()` | Makes all writes safe, and clears the marks. Call it before you drop the array. |
| `read(block, edit bytes)` | Reads whole blocks, or fails with `:unknowable(block)`. |
| `start_rebuild(bay)` | Takes a spare for the missing drive. |
| `rebuild(stripes)` | Rebuilds some stripes and saves its progress. It returns true once the array is healthy. |
| `status()`, `bays()`, `blocks()`, `unknowable_blocks()` | Say how the array stands. |

Calls fail with a `Problem` (core/problem.stet). After `:no_power` or `:too_many_failures`, open the array again.

| `Rack` | What it does |
|-|-|
| `cut_power()`, `restore_power()` | Each drive loses some or all of its unflushed blocks, as the rack's seed decides. |
| `fail_drive(bay)`, `revive_drive(bay)` | A drive stops answering, or comes back stale. |
| `schedule(event, after: n)` | Has `:power_cut` or `:drive_failure(bay)` strike after n more requests. |
| `add_drive(blocks)`, `swap_drives(a, b)` | Change what's in the bays. |
| `traffic`, `peek(bay, block)` | Count the requests, and look at a drive. |

**What can be lost.** A write marks its regions until the next flush. If the power fails in that time *and* a drive is missing, that drive's blocks in the marked regions are unknowable, even ones that were flushed earlier. They give an error until they're written again. Smaller regions and more flushes put less at risk.

## The demo
    stet build demo/main.stet -o tmp/demo && tmp/demo

It records 48 tracks, 377 MB in all, through a drive failure, a rebuild and a power cut. Then it fails another drive and checks every byte. That takes about half a second and 470 MB of memory, nearly all of it the simulated drives.

## Speed
    stet build bench/main.stet -o tmp/bench && tmp/bench

It repeats a harder session on ten fresh racks: 403 MB, half of it in short writes, with two drive failures, a rebuild and two power cuts. Each takes about 0.3 s on a 2.5 GHz Xeon, and the peak is 520 MB. Most of that time goes on moving the drives' blocks to and from memory.

A rack takes memory only for blocks that aren't all zeros, and a spare shares those that it has in common with the drive that failed (core/pool.stet). A read of more than 512 KB from one drive uses several cores, so a program that uses the rack gets Stet's runtime for threads. That runtime also keeps a dropped rack's memory for the next one.

## How it works
Each drive holds a label, a table of lost blocks and then its chunks (core/layout.stet). The label is one checksummed block with the write-intent bitmap, the rebuild's progress and a generation number, by which stale drives are recognized (core/assembly.stet).

## What's proved
- The layout gives each block a place of its own: inside the drives, clear of the metadata, and not on its stripe's parity drive.
- The plan for a write to a stripe covers exactly the blocks asked for. The method chosen for parity never needs the missing chunk, needs no reads for a full stripe, and is the cheaper of the two when no drive is missing. Carrying out the plan is only tested.
- A read or a write is refused unless it's whole blocks inside the array.
- Steps come in a safe order: a write calls for its marks before it changes a stripe, a read looks for lost blocks in its range first, and a flush goes to the drives, then the table of lost blocks, then the marks. What each step does, including which regions get marked, is only tested.

## What's only tested
The promises themselves, which NOTES.md lists, are tested and not proved. On small arrays, the tests cut the power during every request of a recording, a recovery and a rebuild, and fail each drive during every request of a recording. Random sessions with overlapping faults are compared with a plain model, and the simulator is compared with a plain version of itself. Indexes and sums that aren't proved safe are checked at run time.

Drives that return wrong data without an error aren't simulated, and wouldn't be noticed.

// One block device made of several drives, with rotating parity.

pub module

import ./core/assembly { Assembly }
import ./core/bays { Drive }
import ./core/column { Column, reads_agree }
import ./core/journal { Journal }
import ./core/label { State }
import ./core/layout { DriveCount, Layout, Place }
import ./core/lost { LostBlocks }
import ./core/members { Members }
import ./core/problem
import ./core/stripes/adding { Buffers }
import ./core/stripes/changes { is_covered }
import ./core/stripes/reading
import ./core/stripes/repair
import ./core/stripes/writing
import ./drives { Drives, Stamp, block_size }

// A long call of `rebuild` saves its progress after this many stripes.
const checkpoint_stripes = 64

pub type Problem = problem.Problem
pub type ChunkBlocks = layout.ChunkBlocks
pub type StripeCount = layout.StripeCount

pub data Options {
  // How many blocks in a row go to one drive.
  chunk_blocks: ChunkBlocks = 16,

  // How many stripes share a bit of the write-intent bitmap. Smaller regions put less at risk and
  // are quicker to recover, but have to be marked more often.
  region_stripes: StripeCount = 4,

  // Whether to erase drives that already belong to an array, which then counts them as failed.
  overwrite: Bool = false,
}

// A degraded array works, but has a drive missing and can't lose another. Nor can one that's being
// rebuilt, until all its stripes are done. A value is stopped for good once a call on it has failed
// with `:no_power`, `:too_many_failures` or `:opened_elsewhere`.
pub type Status = healthy | degraded | rebuilding(done: Size, stripes: Size) | stopped

// Every call on one has to be made with the same drives as the call that made it.
pub unique type DiskArray { members: Members, lost: LostBlocks, buffers: Buffers }
  // While it runs, the labels are up to date between one call and the next.
  claim @members.is_stopped() or @members.is_saved()

  claim every pub method { @id() == (old self).id() }

  // Its status is `:stopped` just when a call has failed in one of these ways, and then for good.
  claim every pub method {
    (@status() is :stopped)
      == ((old self).status() is :stopped
        or fails :no_power | :too_many_failures | :opened_elsewhere)
  }

  // A block outside the array is never listed as lost.
  claim @lost.is_below(@members.state.layout.blocks())

  // Only a write changes which blocks are lost, once the array is open.
  claim every pub method except [write] {
    every block: Size { @lost.has(block) == (old @lost).has(block) }
  }

// Makes an array of zeros from the drives in these bays. The smallest of them sets its size.
pub fn DiskArray.create(in_bays: [Size], options: Options = Options {}) -> DiskArray fails Problem
    uses Drives, Random {
  count = DriveCount.of(in_bays.size) else fail Problem.bad_drive_count
  found = in_bays.map(bay => bays.inspect(bay))
  for slot, drive in found {
    is_taken = drive.label is not none and not options.overwrite
    if is_taken or in_bays[..slot].has(drive.bay) { fail Problem.drive_in_use(drive.bay) }
  }

  smallest = found.min_by(drive => drive.blocks) else panic("there are at least three drives")
  layout = Layout.fit(count, options.chunk_blocks, options.region_stripes, smallest.blocks)
    else fail Problem.drive_too_small(smallest.bay)

  // The old labels go first, so that a power cut can't leave a half-erased array that still opens.
  stamps = Map.of(found, drive => (drive.bay, bays.seize(drive.bay, drive.stamp)))

  // The parity of zeros is zero, so this makes every stripe match.
  for bay, stamp in stamps { bays.erase(bay, stamp, layout.drive_blocks()) }

  state = State { array_id: Random.bytes(8).load_le64(0), layout }
  var members = Members.new(state, in_bays.map(bay => some(bay)), stamps)
  members.save()
  DiskArray { members, lost: LostBlocks.new(), buffers: Buffers.new(layout) }
}

// Finds the array with this id, or with none given, the only one that can run. Its drives may be in
// any bays, and it can do without one of them. If it needs the drive that it dropped, it takes that
// back, unless `take_back` wouldn't. If writes were under way when it was last used, their regions
// are recovered first. Once it begins to write, the array's earlier values stop.
pub fn DiskArray.open(id: u64? = none) -> DiskArray fails Problem uses Drives {
  // Asking for an array by its id never gives another.
  claim if succeeds and id is some(wanted) { result.id() == wanted }

  // It uses no drive but those that the labels vouch for.
  claim if succeeds {
    any assembly.assemble(_) returned trusted { result.members.has_no_new_drive(trusted.bays) }
  }

  // It starts from just what the labels say, and no array is handed out until it's been recovered.
  claim before Members.take_over(members, returned_slot) {
    any assembly.assemble(_) returned trusted {
      identical(members.state, trusted.state)
        and (members.bays, returned_slot) == (trusted.bays, trusted.returned_slot)
    }
  }

  claim if succeeds { DiskArray.recover returned _ }

  // The absent drives' labels are outranked before anything else is written.
  claim before Members.write(_, _, _, _) { Members.take_over returned _ }

  found = bays.survey().filter(drive => id is none or drive.label?.state.array_id == id)
  Assembly { state, bays: in_bays, journal, returned_slot } = assembly.assemble(found)
  stamps = Map.of(found, drive => (drive.bay, drive.stamp))
  var members = Members.new(state, in_bays, stamps, journal.map(drive => Journal.new(drive)))
  members.take_over(returned_slot)

  lost = LostBlocks.load(edit members)
  var array = DiskArray { members, lost, buffers: Buffers.new(state.layout) }
  array.recover()
  array
}

// This never changes, and `open` can be given it.
pub fn DiskArray.id(self) -> u64 { @members.state.array_id }

// How many blocks the array holds.
pub fn DiskArray.blocks(self) -> Size { @layout().blocks() }

// A write that starts and ends at multiples of this many blocks needs no reads.
pub fn DiskArray.stripe_blocks(self) -> Size { @layout().stripe_blocks() }

// The bays of the drives that are in use, apart from the journal.
pub fn DiskArray.bays(self) -> List<Size> { @members.bays.filter_map(bay => bay) }

// The journal's bay, unless there's no journal or it has been dropped.
pub fn DiskArray.journal(self) -> Size? { @members.journal?.bay }

pub fn DiskArray.status(self) -> Status {
  if @members.stopped_by is not none { return :stopped }
  match @members.state.health {
    :whole => :healthy
    :degraded(_) => :degraded
    :rebuilding(_, rebuilt) => :rebuilding(rebuilt, @layout().stripes)
  }
}

// The blocks that can't be read until they've been written again, in order.
pub fn DiskArray.unknowable_blocks(self) -> List<Size> { @lost.list() }

// Fills `into` with whole blocks, starting at `first`. If any is unknowable, it names the first of
// those and reads nothing.
pub fn DiskArray.read(edit self, first: Int, edit into: [u8]) fails Problem uses Drives {
  claim if succeeds { fits((old self).blocks(), first, into.size) }
  claim before reading.read(_, _, from, bytes) { fits((old self).blocks(), from, bytes.size) }
  claim before reading.read(_, _, from, bytes) {
    LostBlocks.first_in(_, from, from + bytes.size / block_size) returned none
  }

  claim before reading.read(_, _, from, bytes) {
    every block in from..from + bytes.size / block_size { not (old @lost).has(block) }
  }

  claim if not @members.is_stopped() and fails :unknowable(block) {
    @lost.has(block) and first <= block < first + into.size / block_size
  }

  // Whichever drive is missing or fails, it gives the stripes' data if their parity matches that.
  claim every column: Column {
    if succeeds and column.is_sound(@layout()) and reads_agree(@layout(), column) {
      column.is_in(@layout(), first, into)
    }
  }

  @check_request(first, into.size)
  if @lost.first_in(first, first + into.size / block_size) is some(block) {
    fail Problem.unknowable(block)
  }

  reading.read(edit @members, edit @buffers, first, edit into)
}

// Writes whole blocks, starting at `first`. Until the next flush, a power cut may leave each of
// them as it was before.
pub fn DiskArray.write(edit self, first: Int, bytes: [u8]) fails Problem uses Drives {
  claim if succeeds { fits((old self).blocks(), first, bytes.size) }
  claim before writing.write(_, _, from, audio) { fits((old self).blocks(), from, audio.size) }
  claim if succeeds and not bytes.is_empty() { writing.write(_, _, first, bytes) returned _ }

  // A region is marked before anything in it changes.
  claim before writing.write(_, _, _, _) { Members.mark returned _ }
  claim before Members.write(members, _, block, written) {
    is_covered(members, block, written.size)
  }

  // By then the labels no longer vouch for a missing drive, so that can't be taken back.
  claim before Members.write(members, _, _, _) {
    members.is_saved() and members.state.vouched_since is none
  }

  claim never uses Drives.write except [Members.write, Members.save, Journal.append, Journal.clear]

  // Full stripes need no reads.
  claim if (old self).layout().is_full_stripes(first, bytes.size) { Members.read never called }
  claim never uses Drives.read except [Members.read]

  // It marks no region that it doesn't write to, and clears no mark.
  claim if succeeds {
    every region: Size {
      is_written = @layout().overlaps(region, first, first + bytes.size / block_size)
      @members.state.marks.has(region) == (is_written or (old @members).state.marks.has(region))
    }
  }

  // A lost block stays lost until a write to it succeeds.
  claim every block: Size {
    is_written = succeeds and first <= block < first + bytes.size / block_size
    @lost.has(block) == ((old @lost).has(block) and not is_written)
  }

  @check_request(first, bytes.size)
  @members.check_journal()
  if bytes.is_empty() { return }

  end = first + bytes.size / block_size
  proof layout.blocks_end_in_a_stripe(@layout(), end)
  @mark(first, end)
  writing.write(edit @members, edit @buffers, first, bytes)
  @lost.remove(first, end)
}

// Marks the regions of the blocks `first..end`.
fn DiskArray.mark(edit self, first: Size, end: Size) {
  spec old_layout = (old self).layout()
  proved require first < end and @members.is_saved()
  claim @layout() == old_layout and identical(@lost, old @lost)
  claim every region: Size {
    @members.state.marks.has(region)
      == (old_layout.overlaps(region, first, end) or (old @members).state.marks.has(region))
  }

  claim if succeeds { @members.is_saved() }
  claim if succeeds {
    every stripe in first / old_layout.stripe_blocks()..end.ceil_div(old_layout.stripe_blocks()) {
      @members.is_marked(stripe)
    }
  }

  region_blocks = @layout().region_blocks()
  proof layout.regions_cover_stripes(old_layout, first, end)
  first_region = first / region_blocks
  end_region = end.ceil_div(region_blocks)

  // Without this step, the prover takes a minute to connect the lemma with the marks.
  prove every region: Size {
    (first_region <= region < end_region) == old_layout.overlaps(region, first, end)
  }

  @members.mark(first_region, end_region)
}

// Makes everything that has been written safe.
pub fn DiskArray.flush(edit self) fails Problem uses Drives {
  // New audio is safe before its block stops being lost, and a loss is on record before the marks
  // that show it are cleared.
  claim before LostBlocks.save(_, _) { Members.flush returned _ }
  claim before Members.clear_marks(_) { LostBlocks.save returned _ }
  claim if succeeds { Members.clear_marks returned _ }
  claim if succeeds {
    every region: Size { not @members.state.marks.has(region) }
  }

  @members.check_running()
  @members.flush()
  @lost.save(edit @members)
  @members.clear_marks()
}

// Flushes, and then takes the drive in this bay as the spare for the one that's missing. It may be
// a drive that this array dropped. One from another array is only erased with `overwrite`.
pub fn DiskArray.start_rebuild(edit self, bay: Size, overwrite: Bool = false) fails Problem
    uses Drives {
  claim before Members.attach_spare(_, spare) { bays.prepare_spare(spare) returned _ }
  claim if succeeds { @status() is :rebuilding(0, _) }

  @flush()  // This also finds a drive that has failed since it was last used.
  if @status() is not :degraded { fail Problem.not_degraded }
  stamp = @prepare_spare(bay, overwrite) catch :no_power { @members.stop(:no_power) }
  @members.attach_spare(bay, stamp)
  if @status() is :degraded { fail Problem.unusable_drive(bay) }
}

fn DiskArray.prepare_spare(self, bay: Size, overwrite: Bool) -> Stamp {
  // The spare isn't a member, and its table has a bit for every block of the array.
  claim before bays.prepare_spare(spare, _, table) {
    not @members.bays.has(spare) and table.size * 8 >= @blocks()
  }

  drive = @check_newcomer(bay, overwrite, @layout().drive_blocks())
  bays.prepare_spare(bay, drive.stamp, @lost.encode(0, @layout().lost_pages()))
}

// Returns the drive in this bay, if the array may take it and it has enough blocks.
fn DiskArray.check_newcomer(self, bay: Size, overwrite: Bool, min_blocks: Size) -> Drive {
  drive = bays.inspect(bay)
  is_own = @bays().has(bay) or @journal() == bay
  is_foreign = drive.label is some(label) and label.state.array_id != @members.state.array_id
  if is_own or (is_foreign and not overwrite) { fail Problem.drive_in_use(bay) }
  if drive.blocks < min_blocks { fail Problem.drive_too_small(bay) }
  drive
}

// Flushes, and then puts the drive that the array dropped back in its place, from whichever bay
// it's in now. No audio is copied, so one that may have missed a write is refused with
// `:needs_rebuild`. The drive isn't tested, so this is only for one that's known to be sound.
pub fn DiskArray.take_back(edit self, bay: Size) fails Problem uses Drives {
  claim if succeeds { @bays().has(bay) and @status() is not :rebuilding(_, _) }
  claim before Members.take_back(members, taken, stamp) {
    DiskArray.flush returned _ and any assembly.can_return(drive, state) returned true {
      (drive.bay, drive.stamp) == (taken, stamp)
        and taken == bay
        and identical(state, members.state)
    }
  }

  // Beyond its flush, a call that's refused writes nothing and takes no drive from anyone.
  claim never uses Drives.write except [DiskArray.flush, Members.take_back]
  claim never uses Drives.seize
  claim if not @members.is_stopped()
      and fails :not_degraded | :drive_in_use(_) | :needs_rebuild(_) {
    Members.take_back never called
  }

  @flush()  // This also finds a drive that has failed or moved since it was last used.
  if @status() is not :degraded { fail Problem.not_degraded }
  drive = @check_newcomer(bay, overwrite: false, min_blocks: 0) catch :no_power {
    @members.stop(:no_power)
  }

  if not assembly.can_return(drive, @members.state) { fail Problem.needs_rebuild(bay) }
  @members.take_back(bay, drive.stamp)
  if not @bays().has(bay) { fail Problem.unusable_drive(bay) }
}

// Flushes, and then makes the drive in this bay the array's journal. It needs at least
// `2 * stripe_blocks() + 8` blocks, and is otherwise taken or refused as a spare is.
pub fn DiskArray.attach_journal(edit self, bay: Size, overwrite: Bool = false) fails Problem
    uses Drives {
  claim before Members.attach_journal(_, _) {
    DiskArray.flush returned _ and Journal.clear returned _
  }

  claim if succeeds { @journal() is not none }

  @flush()  // This also finds a journal that has failed since it was last used.
  if @journal() is not none { fail Problem.has_journal }
  journal = @prepare_journal(bay, overwrite) catch :no_power { @members.stop(:no_power) }
  @members.attach_journal(journal)
  if @journal() is none { fail Problem.unusable_drive(bay) }
}

fn DiskArray.prepare_journal(self, bay: Size, overwrite: Bool) -> Journal {
  Journal.prepare(@check_newcomer(bay, overwrite, @layout().min_journal_blocks()))
}

// Flushes, and then gives up the journal, if there is one. Its drive then counts as blank.
pub fn DiskArray.detach_journal(edit self) fails Problem uses Drives {
  claim before Members.detach_journal(_) { DiskArray.flush returned _ }
  claim if succeeds { @journal() is none }

  @flush()
  @members.detach_journal()
}

// Rebuilds up to this many more stripes, and saves its progress. Call it between writes until it
// returns true, which means that the array is healthy. After `open`, it goes on where it left off.
pub fn DiskArray.rebuild(edit self, max_stripes: Size) -> Bool fails Problem uses Drives {
  claim if succeeds { result == (@status() is :healthy) }

  // It does just as many stripes as it was asked for, from where it left off.
  claim if succeeds and (old self).status() is :rebuilding(done, all) and done < all {
    if done + max_stripes < all {
      @status() is :rebuilding(now, _) and now == done + max_stripes
    } else {
      result
    }
  }

  // No stripe counts as rebuilt until it has been.
  claim before Members.checkpoint(_, end) {
    (old @members).state.health is :rebuilding(slot, done)
      and every stripe in done..end { repair.rebuild(_, _, stripe, slot) returned _ }
  }

  @members.check_running()
  var left = max_stripes
  while left > 0 and @members.state.health is :rebuilding(slot, rebuilt) {
    decreases left
    invariant @members.is_saved() and @layout() == (old self).layout() and left <= max_stripes
    invariant match (old @members).state.health {
      :rebuilding(spare, done) => match @members.state.health {
        :whole => done + max_stripes - left >= @layout().stripes
        :degraded(_) => true
        :rebuilding(still, now) => still == spare
          and now == done + max_stripes - left
          and (now < @layout().stripes or done >= @layout().stripes)
          and every stripe in done..now { repair.rebuild(_, _, stripe, spare) returned _ }
      }
      else => @members.state.health == (old @members).state.health
    }

    spec before = @members
    count = min(min(left, checkpoint_stripes), @layout().stripes - rebuilt)
    for stripe in rebuilt..rebuilt + count {
      invariant @members.follows(before)
      invariant (old @members).state.health is :rebuilding(_, done)
        and every earlier in done..stripe { repair.rebuild(_, _, earlier, slot) returned _ }

      repair.rebuild(edit @members, edit @buffers, stripe, slot)
    }

    @members.checkpoint(rebuilt + count)
    left -= min(left, checkpoint_stripes)
  }

  if @status() is :degraded { fail Problem.no_spare }
  @status() is :healthy
}

// The marks stay until the end, so a recovery that's interrupted just starts again.
fn DiskArray.recover(edit self) {
  spec marks = (old @members).state.marks
  spec old_layout = (old self).layout()
  proved require @members.is_saved()
  claim if succeeds { @members.has_no_new_drive(old @members.bays) }

  // It revisits only marked stripes. Before the marks are cleared, it has replayed the whole
  // journal or else revisited them all.
  claim before repair.resync(_, _, stripe) {
    stripe < old_layout.stripes and marks.has(stripe / old_layout.region_stripes)
  }

  claim before DiskArray.flush(_) {
    repair.replay returned true or every stripe in 0..old_layout.stripes {
      if marks.has(stripe / old_layout.region_stripes) { is_recovered(stripe) }
    }
  }

  claim if succeeds { DiskArray.flush returned _ }
  claim never uses Members.clear_marks except [DiskArray.flush]

  // No block outside the marked regions is lost, and none is found again.
  claim if succeeds { @only_loses_marked_blocks(old self) }

  if repair.replay(edit @members, edit @buffers) { return @flush() }

  layout = @layout()
  regions = @members.state.marks.list()
  for done, region in regions {
    invariant @members.follows(old @members) and @only_loses_marked_blocks(old self)

    // No stripe of the regions so far has been left out.
    invariant every stripe in 0..layout.stripes {
      if regions[..done].has(stripe / layout.region_stripes) { is_recovered(stripe) }
    }

    first = region * layout.region_stripes
    for stripe in first..min(first + layout.region_stripes, layout.stripes) {
      invariant @members.follows(old @members) and @only_loses_marked_blocks(old self)
      invariant every earlier in 0..layout.stripes {
        if regions[..done].has(earlier / layout.region_stripes) or first <= earlier < stripe {
          is_recovered(earlier)
        }
      }

      prove stripe / layout.region_stripes == region
      if not repair.resync(edit @members, edit @buffers, stripe) { @lose_missing_chunk(stripe) }
    }
  }

  @flush()
}

spec fn is_recovered(stripe: Int) -> Bool {
  repair.resync(_, _, stripe) returned true or DiskArray.lose_missing_chunk(_, stripe) returned _
}

spec fn DiskArray.only_loses_marked_blocks(self, earlier: DiskArray) -> Bool {
  every block: Size {
    @lost.has(block) == earlier.lost.has(block)
      or (@lost.has(block)
        and block < earlier.blocks()
        and earlier.members.is_marked(block / earlier.stripe_blocks()))
  }
}

// The stripe's parity can't be trusted, so what it had on the missing drive can't be worked out.
fn DiskArray.lose_missing_chunk(edit self, stripe: Size) {
  proved require stripe < @layout().stripes
  claim identical(@members, old @members)
  claim every block: Size {
    @lost.has(block)
      == ((old @lost).has(block)
        or (block < @blocks()
          and block / @stripe_blocks() == stripe
          and @members.missing_slot(stripe) == @layout().home_of(block).0))
  }

  slot = @members.missing_slot(stripe) else panic("only a missing drive prevents a resync")
  proof layout.slots_hold_runs(@layout(), stripe, slot)
  chunk = @layout().chunk_in(stripe, slot) else return
  first = @layout().block_at(Place { stripe, chunk, row: 0 })
  @lost.add(first, first + @layout().chunk_blocks)
}

fn DiskArray.layout(self) -> Layout { @members.state.layout }

fn DiskArray.check_request(edit self, first: Int, size: Size) {
  claim succeeds == (fits(@blocks(), first, size) and not @members.is_stopped())

  @members.check_running()
  if size % block_size != 0 { fail Problem.partial_block }
  if first < 0 or first > @blocks() - size / block_size { fail Problem.out_of_range }
}

// Whether `size` bytes from block `first` are whole blocks inside an array of this many.
spec fn fits(blocks: Int, first: Int, size: Int) -> Bool {
  size % block_size == 0 and first >= 0 and first * block_size + size <= blocks * block_size
}

// An array can't tell whether the rack has other users, so long as they leave its drives alone.

import parity { DiskArray, Options, Problem, Status }
import ../drives { Drives }
import ./helpers { audio, drive_blocks, play, recorded_array, small }
import ./mishaps { Bay, Mishap }

type Stripe = Int where 0 <= it < helpers.stripes
type Call = read(Stripe) | write(Stripe) | flush

// Returns what the call played.
fn Call.make(self, edit array: DiskArray) -> List<u8> {
  count = array.stripe_blocks()
  match self {
    :read(stripe) => return play(edit array, stripe * count, count)
    :write(stripe) => array.write(stripe * count, audio(2, stripe * count, count))
    :flush => array.flush()
  }

  []
}

// What someone else does. Each bay here is one of the first array's.
type Bystander = use_own(Call) | open | create(Bay) | start_rebuild(Bay) | take_back(Bay)

fn Bystander.act(self, edit theirs: DiskArray) {
  match self {
    :use_own(call) => _ = call.make(edit theirs) catch :no_power { return }
    :open => expect DiskArray.open() fails :several_arrays(_) | :no_power
    :create(bay) =>
      expect DiskArray.create([bay, 5, 5], Options { ..small, overwrite: true }) fails _

    // This is refused, unless a mishap has left a blank drive there.
    :start_rebuild(bay) => theirs.start_rebuild(bay) catch _ {}
    :take_back(bay) => expect theirs.take_back(bay) fails _
  }
}

type Step = own(Call) | other(Bystander) | mishap(Mishap) | outage(Bystander)

data Outcome { problem: Problem?, played: List<u8>, status: Status, bays: List<Size> }

fn outcome_of(call: Call, edit array: DiskArray) -> Outcome {
  var problem: Problem? = none
  played = call.make(edit array) catch failure {
    problem = failure
    []
  }

  Outcome { problem, played, status: array.status(), bays: array.bays() }
}

// Returns what came of each of the first array's calls, which end with a flush.
fn run(steps: [Step], seed: Int, has_bystander: Bool) -> List<Outcome> {
  var (rack, array) = recorded_array(4, seed)
  for _ in 0..6 { _ = rack.add_drive(drive_blocks) }

  // The bystander's array has room for a spare. With a third, no mishap lets `open` choose one.
  var theirs = with Drives = edit rack { DiskArray.create([4, 5, 6], small) }
  with Drives = edit rack { _ = DiskArray.create([7, 8, 9], small) }
  rack.fail_drive(4)

  var outcomes = List<Outcome>()
  for step in steps + [:own(:flush)] {
    match step {
      :own(call) => with Drives = edit rack { outcomes.push(outcome_of(call, edit array)) }
      :other(bystander) => if has_bystander {
        with Drives = edit rack { bystander.act(edit theirs) }
      }
      :mishap(mishap) => mishap.strike(edit rack)
      :outage(bystander) => {
        rack.cut_power()
        if has_bystander {
          with Drives = edit rack { bystander.act(edit theirs) }
        }

        rack.restore_power()
      }
    }
  }

  outcomes
}

test "an array gives the same answers to the same faults, whoever else meets them first" (
  steps: List<Step>,
  seed: Int,
) {
  shared = run(steps, seed, has_bystander: true)
  for at, alone in run(steps, seed, has_bystander: false) {
    expect shared[at].problem == alone.problem and shared[at].bays == alone.bays
    expect shared[at] == alone
  }
}

// Labels that have a right checksum, but that the package didn't write.

import parity { DiskArray }
import ../drives { Drives }
import ../simulator { Rack }
import ./forging { Field, forge }
import ./helpers { audio, play, recorded_array }

test "a label with a generation of 2^55 or more counts as damaged" {
  generation: u64 = each(1 << 56, 1 << 55)
  var (rack, array) = recorded_array(3)
  forge(edit rack, 0, Field.generation.at, generation.le_bytes())
  with Drives = edit rack {
    array = DiskArray.open()
    expect array.status() == :degraded and array.bays() == [1, 2]
    expect play(edit array, 0, 24) == audio(1, 0, 24)
  }
}

test "three labels with a generation of 2^55 or more are no array" {
  generation: u64 = each(1 << 56, 1 << 55)
  var (rack, _) = recorded_array(3)
  for bay in 0..3 {
    forge(edit rack, bay, Field.generation.at, generation.le_bytes())
  }

  with Drives = edit rack { expect DiskArray.open() fails :no_array }
}

// Sums overflow near a power of two, so these are tried from just below each one to just above.
fn edge_values(field: Field) -> List<u64> {
  var values: List<u64> = [u64.max_value()]
  for bit in 0..field.size * 8 {
    values.extend([(u64(1) << bit) - 1, u64(1) << bit, (u64(1) << bit) + 1])
  }

  values
}

// Any problem is a fair answer to a label that lies, but what opens has to fit on its drives.
fn use_if_it_opens(edit rack: Rack) {
  with Drives = edit rack {
    var array = DiskArray.open()
    expect array.blocks() <= array.bays().size * helpers.drive_blocks
    array.write(array.blocks() - 1, audio(2, 0, 1))
    _ = play(edit array, 0, array.blocks())
    array.flush()
    _ = array.rebuild(helpers.stripes)
  } catch _ {}
}

test "no value at the edge of a label's field, on any number of drives, makes the array panic" {
  field = each(Field.all)
  forged_drives = each(1..=3)
  (rack, _) = recorded_array(3)
  for value in edge_values(field) {
    var changed = copy rack
    for bay in 0..forged_drives {
      forge(edit changed, bay, field.at, value.le_bytes()[..field.size])
    }

    use_if_it_opens(edit changed)
  }
}

test "no forged field on the journal makes the array panic, with or without the other drives" {
  field = each(Field.all)
  first_forged = each(0, 3)
  (rack, _) = helpers.journaled_array(3)
  for value in edge_values(field) {
    var changed = copy rack
    for bay in first_forged..4 {
      forge(edit changed, bay, field.at, value.le_bytes()[..field.size])
    }

    use_if_it_opens(edit changed)
  }
}

test "no forged field makes take_back panic, on the drive that's offered or on the others" {
  field = each(Field.all)
  forged_bays: List<Size> = each([1], [0, 2], [0, 1, 2])
  var (rack, _) = recorded_array(3)
  _ = helpers.loosen(edit rack, 1)
  for value in edge_values(field) {
    var changed = copy rack
    for bay in forged_bays {
      forge(edit changed, bay, field.at, value.le_bytes()[..field.size])
    }

    with Drives = edit changed {
      var array = DiskArray.open()
      array.take_back(1)
    } catch _ {}

    use_if_it_opens(edit changed)
  }
}

data Forgery { field: Field, value: u64, is_on: [Bool; 3] }

test "no mixture of forged fields makes the array panic" (forgeries: List<Forgery>) {
  var (rack, _) = recorded_array(3)
  for Forgery { field, value, is_on } in forgeries {
    for bay in 0..3 {
      if is_on[bay] {
        forge(edit rack, bay, field.at, value.le_bytes()[..field.size])
      }
    }
  }

  use_if_it_opens(edit rack)
}

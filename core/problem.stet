// Every way in which a call on the array can fail.

pub type Problem =
  // The call was refused, and the array goes on working.
  | out_of_range
  | partial_block
  | unknowable(block: Size)
  | bad_drive_count
  | unusable_drive(bay: Size)
  | drive_too_small(bay: Size)
  | drive_in_use(bay: Size)
  | needs_rebuild(bay: Size)
  | not_degraded
  | no_spare
  | has_journal
  | no_array
  | several_arrays(ids: List<u64>)  // Those that could open, in ascending order.
  // The array has stopped, and every later call fails in the same way.
  | no_power
  | too_many_failures
  // The array has been opened again, so every call on this value fails with this from now on.
  | opened_elsewhere

pub Problem is Shown {
  fn text(self) -> Text {
    match self {
      :out_of_range => "the blocks aren't all inside the array"
      :partial_block => "the bytes aren't a whole number of blocks"
      :unknowable(block) => "block {block} was lost to a power cut while a drive was missing"
      :bad_drive_count => "an array needs from 3 to 255 drives"
      :unusable_drive(bay) => "bay {bay} has no working drive"
      :drive_too_small(bay) => "the drive in bay {bay} is too small"
      :drive_in_use(bay) => "the drive in bay {bay} is already in use"
      :needs_rebuild(bay) => "the drive in bay {bay} can't be taken back without a rebuild"
      :not_degraded => "the array has no place for a spare"
      :no_spare => "a drive is missing, and there's no working spare to rebuild it on"
      :has_journal => "the array already has a working journal"
      :no_array => "none of the drives belongs to an array"
      :several_arrays(ids) => "the drives hold more than one array, with the ids {ids}"
      :no_power => "the drives have lost power"
      :too_many_failures => "more than one of the array's drives is missing"
      :opened_elsewhere => "the array has been opened again elsewhere"
    }
  }
}

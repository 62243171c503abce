// Where a slip has got to.
pub table Stage | label: Str {
  with_yard     | "With the yard lead"
  with_manager  | "With the manager"
  released      | "Released"
  unlogged      | "Harvest not logged"
  harvested     | "Harvested"
  expired       | "Expired"
  voided        | "Void"
  declined      | "Declined"
  withdrawn     | "Withdrawn"
}

pub fn release_label(number: Int) -> Text { "No. {number.zero_pad(4)}" }

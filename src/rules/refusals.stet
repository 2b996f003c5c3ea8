// Why a rule refuses a change. A case's text is the size or the point of measure that's at fault.
pub type Refusal =
  | no_sizes
  | too_many_sizes
  | duplicate_size(Text)
  | unknown_size(Text)
  | not_neighbors(Text)
  | wrong_step_count(Text)
  | unknown_point(Text)
  | missing_point(Text)
  | impossible_measurement(size: Text, point: Text)
  | not_the_base(Text)
  | same_table
  | unmapped_size(Text)
  | base_left_out(Text)
  | open_order(Text)
  | not_open
  | nothing_to_decide
  | outside_tolerance(Text)

// Refuses `given` unless it has exactly the points of measure that `needed` has.
pub fn check_same_points<A, B>(given: Map<Text, A>, needed: Map<Text, B>) {
  claim succeeds == every point: Text { given.has(point) == needed.has(point) }

  for point, _ in given {
    if not needed.has(point) { fail Refusal.unknown_point(point) }
  }

  for point, _ in needed {
    if not given.has(point) { fail Refusal.missing_point(point) }
  }
}

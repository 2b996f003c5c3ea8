// The table, the style and the samples that the rules' tests share.
import ./grading { GradeTable, NewSize, Regrade, Side }
import ./samples { Sample, Status }
import ./specs { Point, Spec }

pub fn tops() -> GradeTable {
  GradeTable(["S", "M", "L", "XL"], Map.of_pairs([("chest", [40, 50, 60]), ("sleeve", [7, 0, -3])]))
}

pub fn new_size(name: Str, side: Side, neighbor: Str, chest: Int) -> NewSize {
  NewSize { name, side, neighbor, steps: Map.of_pairs([("sleeve", 1), ("chest", chest)]) }
}

pub fn chest_step(from: Str, to: Str, mm: Int) -> Regrade {
  Regrade { from, to, steps: Map.of_pairs([("chest", mm)]) }
}

pub fn shirt() -> Spec {
  points = Map<Text, Point>.of_pairs([
    ("chest", Point { base_mm: 520, tolerance_mm: 10 }),
    ("sleeve", Point { base_mm: 600, tolerance_mm: 5 }),
  ])
  Spec { table_id: 1, base_size: "M", points }
}

// A sample of the shirt, whose sleeve is within tolerance in each of the tops' sizes.
pub fn sample(status: Status, size: Str, chest: Int) -> Sample {
  Sample { table_id: 1, size, status, measured: Map.of_pairs([("chest", chest), ("sleeve", 597)]) }
}

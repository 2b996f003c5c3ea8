// The model's size charts, which have measurements and no steps.
import json { Json }

// Millimeters, by point of measure.
pub type Lengths = Map<Text, Int>

pub fn lengths(chest: Int, sleeve: Int? = none) -> Lengths {
  var made = Map<Text, Int>.of_pairs([("chest", chest)])
  if sleeve is some(mm) { made["sleeve"] = mm }
  made
}

pub fn by_point(points: Lengths, length: fn(Str, Int) -> Int) -> Lengths {
  Map.of_pairs(points.map((point, mm) => (copy point, length(point, mm))))
}

pub data Row is Json { size: Text, measurements_mm: Lengths }
pub data Chart { rows: List<Row> }  // Smallest first.

pub fn Chart.new(rows: [(Str, Lengths)]) -> Chart {
  Chart { rows: rows.map(row => Row { size: row.0, measurements_mm: row.1 }) }
}

pub fn Chart.find(self, size: Str) -> Int? { @rows.find_where(row => row.size == size) }
pub fn Chart.has(self, size: Str) -> Bool { @find(size) is not none }
pub fn Chart.get(self, size: Str) -> Lengths? { @rows[try @find(size)].measurements_mm }
pub fn Chart.at(self, size: Str) -> Lengths { @get(size) else panic("the chart has the size") }

// The same chart, larger or smaller throughout, so that `size` measures `wanted`.
pub fn Chart.pinned(self, size: Str, wanted: Lengths) -> Chart {
  had = @at(size)
  rows = @rows.map(row => Row {
    size: row.size,
    measurements_mm: by_point(wanted, (point, mm) => mm + row.measurements_mm[point] - had[point]),
  })

  Chart { rows }
}

pub fn Chart.insert(edit self, size: Str, neighbor: Str, is_above: Bool, steps: Lengths) {
  at = @find(neighbor) else panic("the chart has the neighbor")
  measurements_mm = by_point(@at(neighbor), (point, mm) => mm + steps[point])
  @rows.insert(if is_above { at + 1 } else { at }, Row { size, measurements_mm })
}

// Shifts the sizes beyond the step above `from`, seen from `base`, so that the step becomes
// `steps`.
pub fn Chart.regrade(edit self, from: Str, base: Str, steps: Lengths) {
  (lower, base_at) =
    (@find(from) else panic("it has the size"), @find(base) else panic("and the base"))
  for point, step in steps {
    below = @rows[lower].measurements_mm.get(point) else continue
    more = step - (@rows[lower + 1].measurements_mm[point] - below)
    for at, edit row in @rows {
      if base_at <= lower and at > lower { row.measurements_mm[point] += more }
      if base_at > lower and at <= lower { row.measurements_mm[point] -= more }
    }
  }
}

pub fn Chart.rename(edit self, from: Str, to: Str) {
  for edit row in @rows {
    if row.size == from { row.size = to }
  }
}

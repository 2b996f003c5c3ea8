// A table of steps, which several styles can share: a range of sizes, and for each point of measure
// the steps between neighbors.
import ./refusals { Refusal }
import ./steps

pub type GradeTable {
  pub readonly sizes: List<Text>,            // Smallest first.
  pub readonly steps: Map<Text, List<Int>>,  // By point of measure.
}
  claim @sizes.size >= 1
  claim every i in 0..@sizes.size {
    every j in 0..i { @sizes[i] != @sizes[j] }
  }
  claim every _, row in @steps { row.size == @sizes.size - 1 }

pub fn GradeTable.new(take sizes: List<Text>, take rows: Map<Text, List<Int>>) -> GradeTable {
  claim if succeeds { result.sizes == old sizes and result.steps == old rows }

  if sizes.is_empty() { fail Refusal.no_sizes }
  for at, size in sizes {
    invariant every i in 0..at {
      every j in 0..i { sizes[i] != sizes[j] }
    }

    if sizes[..at].has(size) { fail Refusal.duplicate_size(size) }
  }

  for point, row in rows {
    if row.size != sizes.size - 1 { fail Refusal.wrong_step_count(point) }
  }

  GradeTable { sizes, steps: rows }
}

// What to add to a point's measurement in one size to get it in another. It's none if the table
// lacks the point or either size.
pub fn GradeTable.difference(self, point: Str, from: Str, to: Str) -> Int? {
  claim result == @exact_difference(point, from, to)

  steps.difference(try @steps.get(point), try @sizes.find(from), try @sizes.find(to))
}

pub spec fn GradeTable.exact_difference(self, point: Str, from: Str, to: Str) -> Int? {
  row = try @steps.get(point)
  steps.growth(row, try @sizes.find(to)) - steps.growth(row, try @sizes.find(from))
}

// Drops a size, and rewrites the steps so that any two remaining sizes differ as they did.
pub fn GradeTable.without(self, size: Str) -> GradeTable {
  claim succeeds == (@sizes.has(size) and @sizes.size > 1)
  claim if succeeds {
    @sizes.find(size) is some(at) and result.sizes == @sizes.without(at)
  }

  claim every point: Text, from: Text, to: Text {
    if succeeds and from != size and to != size {
      result.exact_difference(point, from, to) == @exact_difference(point, from, to)
    }
  }

  at = @sizes.find(size) else fail Refusal.unknown_size(size)
  if @sizes.size == 1 { fail Refusal.no_sizes }

  var rows = Map<Text, List<Int>>()
  for point, row in @steps { rows[point] = steps.without(row, at) }
  prove every point: Text { rows.has(point) == @steps.has(point) }
  prove every point, row in @steps { steps.is_without(rows[point], row, at) }

  var sizes = copy @sizes
  _ = sizes.remove(at)
  proof positions_without(@sizes, at)
  GradeTable { sizes, steps: rows }
}

proof fn positions_without(sizes: [Text], at: Int) {
  require 0 <= at < sizes.size
  claim every name: Text {
    if name != sizes[at] {
      sizes.without(at).find(name) == sizes.find(name).map(i => if i < at { i } else { i - 1 })
    }
  }
}

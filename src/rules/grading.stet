// A table of steps, which several styles can share: a range of sizes, and for each point of measure
// the steps between neighbors.
import json { Json }
import ./refusals { Refusal }
import ./steps

pub type GradeTable {
  pub readonly sizes: List<Text>,            // Smallest first.
  pub readonly steps: Map<Text, List<Int>>,  // By point of measure.
}
  claim @sizes.size >= 1
  claim every i in 0..@sizes.size {
    every j in 0..i { @sizes[i] != @sizes[j] }
  }
  claim every _, row in @steps { row.size == @sizes.size - 1 }

pub fn GradeTable.new(take sizes: List<Text>, take rows: Map<Text, List<Int>>) -> GradeTable {
  claim if succeeds { result.sizes == old sizes and result.steps == old rows }
  claim succeeds
    == ((old sizes).size >= 1
      and every i in 0..(old sizes).size {
        every j in 0..i { (old sizes)[i] != (old sizes)[j] }
      }
      and every _, row in old rows { row.size == (old sizes).size - 1 })

  if sizes.is_empty() { fail Refusal.no_sizes }
  for at, size in sizes {
    if sizes[..at].has(size) { fail Refusal.duplicate_size(size) }
  }

  for point, row in rows {
    if row.size != sizes.size - 1 { fail Refusal.wrong_step_count(point) }
  }

  GradeTable { sizes, steps: rows }
}

// What to add to a point's measurement in one size to get it in another. It's none if the table
// lacks the point or either size.
pub spec fn GradeTable.exact_difference(self, point: Str, from: Str, to: Str) -> Int? {
  row = try @steps.get(point)
  steps.growth(row, try @sizes.find(to)) - steps.growth(row, try @sizes.find(from))
}

// Drops a size, and rewrites the steps so that any two remaining sizes differ as they did.
pub fn GradeTable.without(self, size: Str) -> GradeTable {
  claim succeeds == (@sizes.has(size) and @sizes.size > 1)
  claim if succeeds {
    @sizes.find(size) is some(at) and result.sizes == @sizes.without(at)
  }

  claim every point: Text, from: Text, to: Text {
    if succeeds and from != size and to != size {
      result.exact_difference(point, from, to) == @exact_difference(point, from, to)
    }
  }

  at = @sizes.find(size) else fail Refusal.unknown_size(size)
  if @sizes.size == 1 { fail Refusal.no_sizes }

  var rows = Map<Text, List<Int>>()
  for point, row in @steps { rows[point] = steps.without(row, at) }
  prove every point: Text { rows.has(point) == @steps.has(point) }
  prove every point, row in @steps { steps.is_without(rows[point], row, at) }

  var sizes = copy @sizes
  _ = sizes.remove(at)
  proof positions_without(@sizes, at)
  GradeTable { sizes, steps: rows }
}

proof fn positions_without(sizes: [Text], at: Int) {
  require 0 <= at < sizes.size
  claim every name: Text {
    if name != sizes[at] {
      sizes.without(at).find(name) == sizes.find(name).map(i => if i < at { i } else { i - 1 })
    }
  }
}

pub type Side = below | above
pub Side is Json

// A size to add next to `neighbor`. Each step is added to the neighbor's measurement of that point,
// so it's usually negative for a size below.
pub data NewSize { name: Text, side: Side, neighbor: Text, steps: Map<Text, Int> }

// The name is free, the neighbor exists, and there's a step for each point and for no other.
pub spec fn GradeTable.has_place_for(self, new: NewSize) -> Bool {
  not @sizes.has(new.name)
    and @sizes.has(new.neighbor)
    and every point: Text { new.steps.has(point) == @steps.has(point) }
}

// Adds a size, and rewrites the steps so that any two of the old sizes differ as they did.
pub fn GradeTable.with_size(self, new: NewSize) -> GradeTable {
  claim succeeds == @has_place_for(new)
  claim if succeeds {
    @sizes.find(new.neighbor) is some(neighbor)
      and result.sizes
        == inserted(@sizes, neighbor + if new.side == :above { 1 } else { 0 }, new.name)
  }

  claim every point: Text, from: Text, to: Text {
    if succeeds and from != new.name and to != new.name {
      result.exact_difference(point, from, to) == @exact_difference(point, from, to)
    }
  }

  claim every point: Text {
    if succeeds {
      result.exact_difference(point, new.neighbor, new.name) == new.steps.get(point)
    }
  }

  neighbor = @sizes.find(new.neighbor) else fail Refusal.unknown_size(new.neighbor)
  if @sizes.has(new.name) { fail Refusal.duplicate_size(new.name) }
  refusals.check_same_points(new.steps, @steps)

  at = if new.side == :above { neighbor + 1 } else { neighbor }
  var rows = Map<Text, List<Int>>()
  for point, row in @steps {
    rows[point] = steps.with_size(row, at, neighbor, new.steps[point])
  }

  prove every point: Text { rows.has(point) == @steps.has(point) }
  prove every point, row in @steps { steps.is_without(row, rows[point], at) }

  var sizes = copy @sizes
  sizes.insert(at, new.name)
  spec beside = if neighbor < at { at - 1 } else { at + 1 }
  prove every point, row in rows {
    steps.growth(row, at) - steps.growth(row, beside) == new.steps[point]
  }

  prove sizes.find(new.neighbor) == beside
  prove sizes.without(at) == @sizes
  proof positions_without(sizes, at)
  GradeTable { sizes, steps: rows }
}

spec fn inserted(sizes: [Text], at: Int, name: Text) -> [Text] {
  sizes[..at] + [name] + sizes[at..]
}

// New steps from one size to the next one up, at some of a table's points.
pub data Regrade { from: Text, to: Text, steps: Map<Text, Int> }

// `to` is the next size up from `from`, and each of the points is the table's.
pub spec fn GradeTable.has_steps_for(self, regrade: Regrade) -> Bool {
  @sizes.find(regrade.from) is some(from)
    and @sizes.find(regrade.to) == from + 1
    and every point, _ in regrade.steps { @steps.has(point) }
}

// The difference between two sizes after a regrade. It's the same unless the step lies between
// them.
pub spec fn GradeTable.regraded_difference(
  self,
  regrade: Regrade,
  point: Str,
  from: Str,
  to: Str,
) -> Int? {
  was = try @exact_difference(point, from, to)
  new_step = regrade.steps.get(point) else return was
  if @is_above(from, regrade.from) == @is_above(to, regrade.from) { return was }

  more = new_step - try @exact_difference(point, regrade.from, regrade.to)
  if @is_above(to, regrade.from) { was + more } else { was - more }
}

spec fn GradeTable.is_above(self, size: Str, other: Str) -> Bool {
  @sizes.find(size) is some(at) and @sizes.find(other) is some(other_at) and at > other_at
}

pub fn GradeTable.regraded(self, regrade: Regrade) -> GradeTable {
  claim succeeds == @has_steps_for(regrade)
  claim if succeeds { result.sizes == @sizes }
  claim every point: Text {
    if succeeds { result.steps.has(point) == @steps.has(point) }
  }

  claim every point: Text, from: Text, to: Text {
    if succeeds {
      result.exact_difference(point, from, to) == @regraded_difference(regrade, point, from, to)
    }
  }

  at = @sizes.find(regrade.from) else fail Refusal.unknown_size(regrade.from)
  next = @sizes.find(regrade.to) else fail Refusal.unknown_size(regrade.to)
  if next != at + 1 { fail Refusal.not_neighbors(regrade.to) }
  for point, _ in regrade.steps {
    if not @steps.has(point) { fail Refusal.unknown_point(point) }
  }

  var rows = Map<Text, List<Int>>()
  for point, row in @steps {
    rows[point] = steps.with_step(row, at, regrade.steps.get(point) else row[at])
  }

  prove every point, row in @steps {
    steps.is_with_step(rows[point], row, at, regrade.steps.get(point) else row[at])
  }

  GradeTable { sizes: copy @sizes, steps: rows }
}

// What `size` is called once `from` has been renamed to `to`.
pub spec fn name_after(size: Text, from: Text, to: Text) -> Text {
  if size == from { to } else { size }
}

// Gives a size a name that's free. It keeps its place and its steps.
pub fn GradeTable.renamed(self, from: Text, to: Text) -> GradeTable {
  claim succeeds == (@sizes.has(from) and not @sizes.has(to))
  claim if succeeds {
    identical(result.steps, @steps)
      and result.sizes.size == @sizes.size
      and every at, size in @sizes { result.sizes[at] == name_after(size, from, to) }
  }

  claim every point: Text {
    if succeeds {
      every a in @sizes {
        every b in @sizes {
          result.exact_difference(point, name_after(a, from, to), name_after(b, from, to))
            == @exact_difference(point, a, b)
        }
      }
    }
  }

  at = @sizes.find(from) else fail Refusal.unknown_size(from)
  if @sizes.has(to) { fail Refusal.duplicate_size(to) }

  var sizes = copy @sizes
  sizes[at] = to
  GradeTable { sizes, steps: copy @steps }
}

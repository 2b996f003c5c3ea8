// The steps of one point of measure, such as the chest, along a range of sizes. Sizes are numbered
// from the smallest, and `steps[i]` is how many millimeters the point grows from size i to the
// next. That doesn't depend on a base, so styles with different bases can share the steps.

// How much the point grows from the smallest size to size `at`.
pub spec fn growth(steps: [Int], at: Int) -> Int { steps[..at].sum() }

// What to add to size `from`'s measurement to get that of size `to`.
pub fn difference(steps: [Int], from: Size, to: Size) -> Int {
  require from <= steps.size, to <= steps.size
  claim result == growth(steps, to) - growth(steps, from)

  if from <= to { steps[from..to].sum() } else { -steps[to..from].sum() }
}

// What each size measures, if the smallest measures `smallest`.
pub fn running_totals(steps: [Int], smallest: Int) -> List<Int> {
  claim result.size == steps.size + 1
  claim every at, mm in result { mm == smallest + growth(steps, at) }

  var totals = List.filled(steps.size + 1, smallest)
  for at, step in steps { totals[at + 1] = totals[at] + step }
  totals
}

// `fewer` grades the sizes of `more` just as it does, apart from size `at`, which it lacks.
pub spec fn is_without(fewer: [Int], more: [Int], at: Int) -> Bool {
  smallest = if at == 0 { 1 } else { 0 }
  fewer.size == more.size - 1 and every i in 0..more.size {
    growth(fewer, i) == growth(more, if i < at { i } else { i + 1 }) - growth(more, smallest)
  }
}

// The steps once size `at` is gone. Between two sizes, the steps on either side of it become one.
pub fn without(steps: [Int], at: Size) -> List<Int> {
  require 1 <= steps.size, at <= steps.size
  claim is_without(result, steps, at)

  if at == 0 { return copy steps[1..] }
  if at == steps.size { return copy steps[..at - 1] }
  steps[..at - 1] + [steps[at - 1] + steps[at]] + steps[at + 1..]
}

// The steps once there's a new size at position `at`, which measures `step` more than the old size
// `neighbor` beside it. Between two sizes, their step is split in two.
pub fn with_size(steps: [Int], at: Size, neighbor: Size, step: Int) -> List<Int> {
  require neighbor <= steps.size, at == neighbor or at == neighbor + 1
  claim is_without(steps, result, at)
  claim growth(result, at) == growth(result, if neighbor < at { at - 1 } else { at + 1 }) + step

  if at == 0 { return [-step] + steps }
  if at > steps.size { return steps + [step] }

  whole = steps[at - 1]
  lower = if neighbor < at { step } else { whole + step }
  steps[..at - 1] + [lower, whole - lower] + steps[at..]
}

// `new` has `step` from size `at` to the next, so only the sizes above that grow by another amount.
pub spec fn is_with_step(new: [Int], was: [Int], at: Int, step: Int) -> Bool {
  0 <= at < was.size and new.size == was.size and every i in 0..=was.size {
    growth(new, i) == growth(was, i) + if i > at { step - was[at] } else { 0 }
  }
}

pub fn with_step(steps: [Int], at: Size, step: Int) -> List<Int> {
  require at < steps.size
  claim is_with_step(result, steps, at, step)

  steps[..at] + [step] + steps[at + 1..]
}

expect difference([40, 50, 60], 1, 3) == 110
expect difference([40, 50, 60], 2, 0) == -90
expect difference([], 0, 0) == 0

expect running_totals([40, -50], 480) == [480, 520, 470]

expect without([40, 50, 60], 0) == [50, 60]
expect without([40, 50, 60], 1) == [90, 60]
expect without([40, 50, 60], 3) == [40, 50]
expect without([40], 1) == []

expect with_size([40, 50], 0, 0, -30) == [30, 40, 50]
expect with_size([40, 50], 1, 0, 15) == [15, 25, 50]
expect with_size([40, 50], 1, 1, -15) == [25, 15, 50]
expect with_size([40, 50], 3, 2, 60) == [40, 50, 60]

expect with_step([40, 50, 60], 1, -5) == [40, -5, 60]

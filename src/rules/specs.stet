// A style's specification: its measurements in one base size, graded by a table's steps.
import json { Json }
import ./grading { GradeTable }
import ./refusals { Refusal }
import ./steps { difference, running_totals }

// A real measurement, which is at most 10 meters.
pub const max_mm = 10_000
pub type Length = Int where 1 <= it <= max_mm
pub type Tolerance = Int where 0 <= it <= max_mm

pub data Point { base_mm: Int, tolerance_mm: Int }

// Its methods take `grades`, which is the table that `table_id` names.
pub data Spec { table_id: Int, base_size: Text, points: Map<Text, Point> }

// It's none unless the style has both the size and the point.
pub spec fn Spec.exact_measurement(self, grades: GradeTable, size: Str, point: Str) -> Int? {
  (try @points.get(point)).base_mm + try grades.exact_difference(point, @base_size, size)
}

pub spec fn Spec.tolerance(self, point: Str) -> Int? { @points.get(point)?.tolerance_mm }

// This ties `exact_measurement` to SPEC.md: a style is measured in its base size, and every other
// size is a step from its neighbor.
pub proof fn follows_steps(style: Spec, grades: GradeTable, point: Str, at: Int) {
  require style.is_graded_by(grades), style.points.has(point)
  claim style.exact_measurement(grades, style.base_size, point) == style.points[point].base_mm
  claim if 0 <= at < grades.sizes.size - 1 {
    style.exact_measurement(grades, grades.sizes[at], point) is some(lower)
      and style.exact_measurement(grades, grades.sizes[at + 1], point) is some(upper)
      and upper == lower + grades.steps[point][at]
  }
}

pub fn Spec.is_graded_by(self, grades: GradeTable) -> Bool {
  grades.sizes.has(@base_size) and @points.all((point, _) => grades.steps.has(point))
}

// Which fault a refusal names, if there are several: the smallest size that has one, at its first
// such point, or the first point that has one, in its smallest such size.
pub type FaultOrder = by_size | by_point

// Refuses a style that the table can't grade, or that would have an impossible measurement.
pub fn Spec.check(self, grades: GradeTable, order: FaultOrder = :by_size) {
  claim if succeeds { @is_graded_by(grades) }
  claim succeeds
    == (grades.sizes.has(@base_size) and every size in grades.sizes { @can_be_made(grades, size) })

  if not grades.sizes.has(@base_size) { fail Refusal.unknown_size(@base_size) }
  faults = @faults(grades)
  named = match order {
    :by_size => faults.min_by(fault => fault.size_at)
    :by_point => faults.first()
  }

  if named is some(fault) { fail fault.refusal }
}

pub spec fn Spec.can_be_made(self, grades: GradeTable, size: Str) -> Bool {
  every point, _ in @points {
    @exact_measurement(grades, size, point) is some(mm) and 1 <= mm <= max_mm
  }
}

data Fault { size_at: Int, refusal: Refusal }

// Each point's fault in the smallest size that has one. A point that the table lacks is at fault in
// every size.
fn Spec.faults(self, grades: GradeTable) -> List<Fault> {
  claim result.is_empty() == every size in grades.sizes { @can_be_made(grades, size) }

  base = grades.sizes.find(@base_size) else panic("the base is one of the table's sizes")
  var found = List<Fault>()
  for name, point in @points {
    if grades.steps.get(name) is some(row) {
      size_at = point.along(row, base).find_where(mm => Length.of(mm) is none) else continue
      found.push(Fault { size_at, refusal: :impossible_measurement(grades.sizes[size_at], name) })
    } else {
      found.push(Fault { size_at: 0, refusal: :unknown_point(name) })
    }
  }

  found
}

pub fn check_length(mm: Int, size: Str, point: Str) {
  if Length.of(mm) is none { fail Refusal.impossible_measurement(size, point) }
}

// What the point measures in each size, by the steps in `row`, if the base is size number `base`.
fn Point.along(self, row: [Int], base: Size) -> List<Int> {
  running_totals(row, @base_mm + difference(row, base, 0))
}

// Each point's measurements, from the smallest size to the largest.
pub fn Spec.in_each_size(self, grades: GradeTable) -> Map<Text, List<Int>> {
  claim every point: Text { result.has(point) == @points.has(point) }
  claim every point, along in result {
    along.size == grades.sizes.size
      and every at, size in grades.sizes { @exact_measurement(grades, size, point) == along[at] }
  }

  base = grades.sizes.find(@base_size) else panic("the base is one of the table's sizes")
  var found = Map<Text, List<Int>>()
  for name, point in @points {
    row = grades.steps.get(name) else panic("the table grades every point")
    found[name] = point.along(row, base)
  }

  found
}

// Makes `size` the base. The table is left alone, so the other styles that share it are too.
pub fn Spec.rebased(self, grades: GradeTable, size: Str) -> Spec {
  require @is_graded_by(grades)
  claim succeeds == grades.sizes.has(size)
  claim if succeeds {
    result.base_size == size and result.table_id == @table_id and result.is_graded_by(grades)
  }

  claim every other: Text, point: Text {
    if succeeds {
      result.exact_measurement(grades, other, point) == @exact_measurement(grades, other, point)
    }
  }

  claim every point: Text {
    if succeeds { result.tolerance(point) == @tolerance(point) }
  }

  if not grades.sizes.has(size) { fail Refusal.unknown_size(size) }

  in_base = @measurements(grades, size)
  var points = Map<Text, Point>()
  for name, point in @points { points[name] = Point { ..point, base_mm: in_base[name] } }

  Spec { table_id: @table_id, base_size: size, points }
}

// What a revision gives for one point. A figure that's left out stays as it is.
pub data PointChange { base_mm: Length? = none, tolerance_mm: Tolerance? = none }
  where base_mm is not none or tolerance_mm is not none, "needs base_mm or tolerance_mm"

pub PointChange is Json { null_is_none = false }

// Each figure is the one that's given, or else the one that was there, and no point comes or goes.
pub spec fn is_revised(
  before: Map<Text, Point>,
  after: Map<Text, Point>,
  changes: Map<Text, PointChange>,
) -> Bool {
  every name: Text { after.has(name) == before.has(name) } and every name, was in before {
    after[name].base_mm == (changes.get(name)?.base_mm else was.base_mm)
      and after[name].tolerance_mm == (changes.get(name)?.tolerance_mm else was.tolerance_mm)
  }
}

// Replaces some base measurements and tolerances. The caller says which size they measured,
// since the base may have changed since they looked, as when another style's technician drops it.
pub fn Spec.revised(
  self,
  grades: GradeTable,
  base_size: Str,
  changes: Map<Text, PointChange>,
) -> Spec {
  claim if succeeds {
    result.table_id == @table_id and result.base_size == @base_size
  }

  claim if succeeds { is_revised(@points, result.points, changes) }
  claim if succeeds {
    every size in grades.sizes { result.can_be_made(grades, size) }
  }

  claim succeeds == (base_size == @base_size and @can_take(grades, changes))

  if base_size != @base_size { fail Refusal.not_the_base(base_size) }
  for name, _ in changes {
    if not @points.has(name) { fail Refusal.unknown_point(name) }
  }

  var points = Map<Text, Point>()
  for name, was in @points {
    points[name] = Point {
      base_mm: changes.get(name)?.base_mm else was.base_mm,
      tolerance_mm: changes.get(name)?.tolerance_mm else was.tolerance_mm,
    }
  }

  revised = Spec { ..self, points }
  revised.check(grades)
  revised
}

// The changes name only the style's own points, and leave a real measurement in every size.
spec fn Spec.can_take(self, grades: GradeTable, changes: Map<Text, PointChange>) -> Bool {
  grades.sizes.has(@base_size)
    and every name, _ in changes { @points.has(name) }
    and every size in grades.sizes {
      every name, point in @points {
        grades.exact_difference(name, @base_size, size) is some(difference)
          and 1 <= (changes.get(name)?.base_mm else point.base_mm) + difference <= max_mm
      }
    }
}

// One size as it's shown on a size chart. Each size but the base is defined by steps from its
// neighbor, which is the next size toward the base.
pub data ChartRow {
  size: Text,
  neighbor: Text? = none,
  steps_mm: Map<Text, Int>? = none,
  measurements_mm: Map<Text, Int>,
}

// The chart has a row for each size, in order, with the measurements that the other claims speak
// of.
pub spec fn Spec.is_charted_by(self, grades: GradeTable, chart: [ChartRow]) -> Bool {
  grades.sizes.find(@base_size) is some(base)
    and chart.size == grades.sizes.size
    and every at, row in chart {
      row.size == grades.sizes[at]
        and every point: Text {
          row.measurements_mm.get(point) == @exact_measurement(grades, row.size, point)
        }
        and if at == base {
          row.neighbor is none and row.steps_mm is none
        } else {
          @shows_steps_from(grades, grades.sizes[if at < base { at + 1 } else { at - 1 }], row)
        }
    }
}

spec fn Spec.shows_steps_from(self, grades: GradeTable, neighbor: Str, row: ChartRow) -> Bool {
  row.neighbor == neighbor and row.steps_mm is some(steps) and every point: Text {
    steps.get(point)
      == if @points.has(point) { grades.exact_difference(point, neighbor, row.size) } else { none }
  }
}

pub fn Spec.chart(self, grades: GradeTable) -> List<ChartRow> {
  claim @is_charted_by(grades, result)

  base = grades.sizes.find(@base_size) else panic("the base is one of the table's sizes")
  columns = grades.sizes.map(size => @measurements(grades, size))

  List.filled_by(columns.size, at => {
    var row = ChartRow { size: grades.sizes[at], measurements_mm: columns[at] }
    if at != base {
      neighbor = if at < base { at + 1 } else { at - 1 }
      row.neighbor = grades.sizes[neighbor]
      row.steps_mm = steps_between(columns[neighbor], columns[at])
    }

    row
  })
}

// Each point's measurement in one size.
pub fn Spec.measurements(self, grades: GradeTable, size: Str) -> Map<Text, Int> {
  claim every point: Text { result.has(point) == @points.has(point) }
  claim every point: Text { result.get(point) == @exact_measurement(grades, size, point) }

  base = grades.sizes.find(@base_size) else panic("the base is one of the table's sizes")
  at = grades.sizes.find(size) else panic("the size is one of the table's")

  var found = Map<Text, Int>()
  for name, point in @points {
    row = grades.steps.get(name) else panic("the table grades every point")
    found[name] = point.base_mm + difference(row, base, at)
  }

  found
}

fn steps_between(from: Map<Text, Int>, to: Map<Text, Int>) -> Map<Text, Int> {
  claim every point: Text { result.has(point) == to.has(point) }
  claim every point, mm in to { from.has(point) and result.get(point) == mm - from[point] }

  var steps = Map<Text, Int>()
  for point, mm in to { steps[point] = mm - from[point] }
  steps
}

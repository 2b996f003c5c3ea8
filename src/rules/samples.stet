// A sample order's life: it's ordered, measured and decided on, and its approval may lapse.
import json { Json }
import sql { Row }
import ./grading { GradeTable }
import ./refusals { Refusal }
import ./specs { Spec }

pub type Status = ordered | measured | approved | lapsed | rejected | canceled
pub Status is Json
pub Status is Row

// In SQL, an order is open if it has an `open_table_id`.
pub fn Status.is_open(self) -> Bool { self is :ordered | :measured }

// `size` is a name in the table `table_id`, since two tables may mean different sizes by one name.
pub data Sample { table_id: Int, size: Text, status: Status, measured: Map<Text, Int> }

// An order without its measurements, which can be large.
pub data OrderSummary { id: Int, style_id: Int, table_id: Int, size: Text, status: Status }
pub OrderSummary is Row

pub fn Sample.is_open(self) -> Bool { @status.is_open() }

// Whether the sample can never be approved again.
pub fn Sample.is_discarded(self) -> Bool { @status is :rejected | :canceled }

// Whether the sample's size is still one of its style's.
pub fn Sample.is_linked(self, style: Spec, grades: GradeTable) -> Bool {
  @table_id == style.table_id and grades.sizes.has(@size)
}

// ## Tolerance

// A sample that's exactly on the limit is within tolerance.
pub spec fn Sample.is_outside_at(self, style: Spec, grades: GradeTable, point: Str) -> Bool {
  @table_id == style.table_id
    and @measured.get(point) is some(mm)
    and style.exact_measurement(grades, @size, point) is some(specified)
    and style.tolerance(point) is some(tolerance)
    and (mm < specified - tolerance or mm > specified + tolerance)
}

pub spec fn Sample.is_outside(self, style: Spec, grades: GradeTable) -> Bool {
  any point, _ in @measured { @is_outside_at(style, grades, point) }
}

pub data Deviation { point: Text, measured_mm: Int, specified_mm: Int, tolerance_mm: Int }

// A deviation is at a point that's outside tolerance, and has that point's own figures.
spec fn Sample.shows(self, style: Spec, grades: GradeTable, deviation: Deviation) -> Bool {
  @is_outside_at(style, grades, deviation.point)
    and @measured.get(deviation.point) == deviation.measured_mm
    and style.exact_measurement(grades, @size, deviation.point) == deviation.specified_mm
    and style.tolerance(deviation.point) == deviation.tolerance_mm
}

pub spec fn Sample.deviates_by(
  self,
  style: Spec,
  grades: GradeTable,
  deviations: [Deviation],
) -> Bool {
  every deviation in deviations { @shows(style, grades, deviation) }
    and every point, _ in @measured {
      if @is_outside_at(style, grades, point) {
        any deviation in deviations { deviation.point == point }
      }
    }
}

// The points at which the sample is outside tolerance. An unlinked sample has none.
pub fn Sample.deviations(self, style: Spec, grades: GradeTable) -> List<Deviation> {
  claim result.is_empty() == not @is_outside(style, grades)
  claim @deviates_by(style, grades, result)

  if not @is_linked(style, grades) { return [] }
  specified = style.measurements(grades, @size)

  var found = List<Deviation>()
  for point, measured_mm in @measured {
    specified_mm = specified.get(point) else continue
    tolerance_mm = style.points[point].tolerance_mm
    if (measured_mm - specified_mm).abs() > tolerance_mm {
      found.push(Deviation { point, measured_mm, specified_mm, tolerance_mm })
    }
  }

  found
}

// Call this whenever the style's measurements or tolerances have changed.
pub fn Sample.recheck(edit self, style: Spec, grades: GradeTable) {
  claim is_rechecked(old self, self, style, grades)

  if @status == :approved and not @deviations(style, grades).is_empty() { @status = :lapsed }
}

// An approval lapses if and only if the sample is outside tolerance, and nothing else changes.
pub spec fn is_rechecked(before: Sample, after: Sample, style: Spec, grades: GradeTable) -> Bool {
  lapses = before.status == :approved and before.is_outside(style, grades)
  identical(after, Sample { ..before, status: if lapses { :lapsed } else { before.status } })
}

// What rule 3 of NOTES.md asks of any change to a sample, under the specification that's saved with
// it. An approval can only end by lapsing, and its measurements are final.
pub spec fn keeps_approvals(
  before: Sample,
  after: Sample,
  style: Spec,
  grades: GradeTable,
) -> Bool {
  is_outside = after.is_outside(style, grades)
  if before.status == :approved {
    after.status == (if is_outside { :lapsed } else { :approved })
      and identical(after.measured, before.measured)
  } else {
    not (after.status == :approved and is_outside)
      and (after.status != :lapsed or before.status == :lapsed)
  }
}

// ## What people do to an order

// A sample can be measured again for as long as its order is open.
pub fn Sample.measure(edit self, style: Spec, take measured: Map<Text, Int>) {
  claim succeeds
    == ((old self).is_open()
      and every point: Text { (old measured).has(point) == style.points.has(point) })
  claim if succeeds {
    identical(self, Sample { ..old self, status: :measured, measured: old measured })
  }

  if not @is_open() { fail Refusal.not_open }
  refusals.check_same_points(measured, style.points)
  @measured = measured
  @status = :measured
}

pub fn Sample.cancel(edit self) {
  if not @is_open() { fail Refusal.not_open }
  @status = :canceled
}

fn Sample.awaits_decision(self) -> Bool { @status is :measured | :lapsed }

pub fn Sample.approve(edit self, style: Spec, grades: GradeTable) {
  claim if succeeds { @status == :approved and not @is_outside(style, grades) }
  claim succeeds
    == ((old self).awaits_decision()
      and (old self).is_linked(style, grades)
      and not (old self).is_outside(style, grades))

  if not @awaits_decision() { fail Refusal.nothing_to_decide }
  if not @is_linked(style, grades) { fail Refusal.unknown_size(@size) }
  if @deviations(style, grades).first() is some(deviation) {
    fail Refusal.outside_tolerance(deviation.point)
  }

  @status = :approved
}

pub fn Sample.reject(edit self) {
  if not @awaits_decision() { fail Refusal.nothing_to_decide }
  @status = :rejected
}

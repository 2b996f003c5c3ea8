// Adding, dropping or renaming a size, and regrading a step, for a table and all the styles that
// share it.
import ./grading { GradeTable, NewSize, Regrade, name_after }
import ./samples { Sample }
import ./specs { Spec, max_mm }

// Apart from size `changed`, a style has the same tolerances and measurements after as before.
spec fn is_undisturbed(
  before: Spec,
  old_grades: GradeTable,
  after: Spec,
  new_grades: GradeTable,
  changed: Str,
) -> Bool {
  after.table_id == before.table_id
    and every point: Text { after.tolerance(point) == before.tolerance(point) }
    and every size: Text, point: Text {
      if size != changed {
        after.exact_measurement(new_grades, size, point)
          == before.exact_measurement(old_grades, size, point)
      }
    }
}

// A style has the same tolerances as before, and measures the same in each size that stays. That
// holds of a new base, a new size and a dropped one, but not of a regrade.
pub spec fn measures_alike(
  before: Spec,
  old_grades: GradeTable,
  after: Spec,
  new_grades: GradeTable,
) -> Bool {
  after.table_id == before.table_id
    and every point: Text { after.tolerance(point) == before.tolerance(point) }
    and every size: Text, point: Text {
      if old_grades.sizes.has(size) and new_grades.sizes.has(size) {
        after.exact_measurement(new_grades, size, point)
          == before.exact_measurement(old_grades, size, point)
      }
    }
}

// So such a change puts no sample outside tolerance, unless it's in a size that's new to the table.
pub proof fn needs_no_recheck(
  sample: Sample,
  before: Spec,
  old_grades: GradeTable,
  after: Spec,
  new_grades: GradeTable,
) {
  require measures_alike(before, old_grades, after, new_grades)
  claim if sample.is_outside(after, new_grades) {
    sample.is_outside(before, old_grades)
      or (new_grades.sizes.has(sample.size) and not old_grades.sizes.has(sample.size))
  }
}

// The new size's steps, added to its neighbor, give the style a real measurement at every point.
spec fn would_fit(style: Spec, grades: GradeTable, new: NewSize) -> Bool {
  every point, _ in style.points {
    style.exact_measurement(grades, new.neighbor, point) is some(beside)
      and new.steps.get(point) is some(step)
      and 1 <= beside + step <= max_mm
  }
}

// Returns the table with the new size, unless one of its styles couldn't be made in that size.
pub fn add_size(grades: GradeTable, styles: [Spec], new: NewSize) -> GradeTable {
  require styles.all(style => style.is_graded_by(grades))
  claim succeeds
    == (grades.has_place_for(new) and every style in styles { would_fit(style, grades, new) })

  claim if succeeds {
    every style in styles { is_undisturbed(style, grades, style, result, new.name) }
  }

  claim if succeeds {
    every style in styles { style.can_be_made(result, new.name) }
  }

  claim every point: Text {
    if succeeds {
      result.exact_difference(point, new.neighbor, new.name) == new.steps.get(point)
    }
  }

  wider = grades.with_size(new)
  for style in styles {
    for point, mm in style.measurements(wider, new.name) { specs.check_length(mm, new.name, point) }
  }

  wider
}

// Returns the table without the size, and the styles in the order that they were given.
pub fn drop_size(grades: GradeTable, styles: [Spec], size: Str) -> (GradeTable, List<Spec>) {
  require styles.all(style => style.is_graded_by(grades))
  claim succeeds == (grades.sizes.has(size) and grades.sizes.size > 1)
  claim if succeeds {
    not result.0.sizes.has(size) and result.1.size == styles.size
  }

  claim if succeeds {
    every at in 0..styles.size {
      is_undisturbed(styles[at], grades, result.1[at], result.0, size)
    }
  }

  narrower = grades.without(size)
  (narrower, styles.map(style => based_elsewhere(style, grades, size)))
}

// A style whose base is being dropped takes the next size up, or else the next size down.
fn based_elsewhere(style: Spec, grades: GradeTable, dropped: Str) -> Spec {
  require style.is_graded_by(grades), grades.sizes.size > 1
  claim result.base_size != dropped and is_undisturbed(style, grades, result, grades, dropped)

  if style.base_size != dropped { return style }
  at = grades.sizes.find(dropped) else panic("the base is one of the table's sizes")
  neighbor = grades.sizes.get(at + 1) else grades.sizes[at - 1]
  style.rebased(grades, neighbor) catch _ { panic("any of the table's sizes can be the base") }
}

// A style has the same base, base measurements and tolerances as before a rename, and measures the
// same in each size, by whatever name that now has.
pub spec fn is_only_renamed(
  before: Spec,
  old_grades: GradeTable,
  after: Spec,
  new_grades: GradeTable,
  from: Text,
  to: Text,
) -> Bool {
  after.table_id == before.table_id
    and after.base_size == name_after(before.base_size, from, to)
    and identical(after.points, before.points)
    and every size: Text, point: Text {
      if old_grades.sizes.has(size) {
        after.exact_measurement(new_grades, name_after(size, from, to), point)
          == before.exact_measurement(old_grades, size, point)
      }
    }
}

// So a sample that follows its size needs no recheck. It's as far inside or outside tolerance as it
// was.
pub proof fn fits_as_before(
  sample: Sample,
  before: Spec,
  old_grades: GradeTable,
  after: Spec,
  new_grades: GradeTable,
  to: Text,
) {
  require old_grades.sizes.has(sample.size)
  require is_only_renamed(before, old_grades, after, new_grades, sample.size, to)
  claim Sample { ..sample, size: to }.is_outside(after, new_grades)
    == sample.is_outside(before, old_grades)
}

// Returns the table with the new name, and the styles in the order that they were given.
pub fn rename_size(
  grades: GradeTable,
  styles: [Spec],
  from: Text,
  to: Text,
) -> (GradeTable, List<Spec>) {
  require styles.all(style => style.is_graded_by(grades))
  claim succeeds == (grades.sizes.has(from) and not grades.sizes.has(to))
  claim if succeeds {
    identical(result.0, grades.renamed(from, to)) and result.1.size == styles.size
  }

  claim if succeeds {
    every at in 0..styles.size {
      is_only_renamed(styles[at], grades, result.1[at], result.0, from, to)
    }
  }

  renamed = grades.renamed(from, to)
  var specs = copy styles
  for edit style in specs {
    if style.base_size == from { style.base_size = to }
  }

  (renamed, specs)
}

// What a style would measure after a regrade. Only the sizes beyond the step from its base shift.
spec fn shifted(style: Spec, grades: GradeTable, new: Regrade, size: Str, point: Str) -> Int? {
  (try style.points.get(point)).base_mm
    + try grades.regraded_difference(new, point, style.base_size, size)
}

spec fn would_all_fit(style: Spec, grades: GradeTable, new: Regrade) -> Bool {
  every size in grades.sizes {
    every point, _ in style.points {
      shifted(style, grades, new, size, point) is some(mm) and 1 <= mm <= max_mm
    }
  }
}

// Returns the table with the new steps, unless one of its styles could then no longer be made.
pub fn regrade(grades: GradeTable, styles: [Spec], new: Regrade) -> GradeTable {
  require styles.all(style => style.is_graded_by(grades))
  claim succeeds
    == (grades.has_steps_for(new) and every style in styles { would_all_fit(style, grades, new) })

  claim if succeeds { result.sizes == grades.sizes }
  claim if succeeds {
    every point, step in new.steps { result.exact_difference(point, new.from, new.to) == step }
  }

  claim every size: Text, point: Text {
    if succeeds {
      every style in styles {
        style.exact_measurement(result, size, point) == shifted(style, grades, new, size, point)
      }
    }
  }

  regraded = grades.regraded(new)
  for style in styles { style.check(regraded, :by_point) }
  regraded
}

// The changes that can be made to a table's sizes and steps, alone or several in a rework.
import ../limits { max_sizes }
import ./grading { GradeTable, NewSize, Regrade }
import ./ranges
import ./refusals { Refusal }
import ./specs { Spec }

pub type Change = add(NewSize) | drop(Text) | regrade(Regrade)

// The first change that's refused, counting from 0.
pub data Refused { at: Int, refusal: Refusal }

pub spec fn drops(changes: [Change], size: Str) -> Bool {
  any change in changes { change is :drop(dropped) and dropped == size }
}

spec fn regrades(changes: [Change], point: Str) -> Bool {
  any change in changes { change is :regrade(regrade) and regrade.steps.has(point) }
}

// A style keeps its tolerances, and only measures differently in a size that was dropped or at a
// point that was regraded.
pub spec fn moves_only_by(
  changes: [Change],
  before: Spec,
  old_grades: GradeTable,
  after: Spec,
  new_grades: GradeTable,
) -> Bool {
  after.table_id == before.table_id
    and every point: Text { after.tolerance(point) == before.tolerance(point) }
    and every size: Text, point: Text {
      if old_grades.sizes.has(size) and not drops(changes, size) and not regrades(changes, point) {
        after.exact_measurement(new_grades, size, point)
          == before.exact_measurement(old_grades, size, point)
      }
    }
}

// Returns the table that the changes leave, and the styles in the order that they were given.
// `open_sizes` are those that have an open order.
pub fn apply_all(
  changes: [Change],
  grades: GradeTable,
  styles: [Spec],
  open_sizes: Set<Text>,
) -> (GradeTable, List<Spec>) {
  claim if succeeds {
    result.1.size == styles.size and every at in 0..styles.size {
      moves_only_by(changes, styles[at], grades, result.1[at], result.0)
    }
  }

  // A size with an open order isn't removed, even for a moment.
  claim if succeeds {
    every size in open_sizes {
      not drops(changes, size) and if grades.sizes.has(size) { result.0.sizes.has(size) }
    }
  }

  var table = copy grades, specs = copy styles
  for at, change in changes {
    invariant specs.size == styles.size and every i in 0..styles.size {
      moves_only_by(changes[..at], styles[i], grades, specs[i], table)
    }

    invariant every size in grades.sizes { drops(changes[..at], size) or table.sizes.has(size) }
    invariant every size in open_sizes { not drops(changes[..at], size) }

    change.check(table, open_sizes) catch refusal { fail Refused { at, refusal } }
    (table, specs) = change.apply(table, specs) catch refusal { fail Refused { at, refusal } }
  }

  (table, specs)
}

// Refuses to go over the quota of sizes, or to drop one that has an open order. It's apart from
// `apply` so that a route can refuse without loading any style.
pub fn Change.check(self, grades: GradeTable, open_sizes: Set<Text>) {
  claim if succeeds and self is :drop(size) { not open_sizes.has(size) }

  match self {
    :add(_) => if grades.sizes.size >= max_sizes { fail Refusal.too_many_sizes }
    :drop(size) => if open_sizes.has(size) { fail Refusal.open_order(size) }
    :regrade(_) => {}
  }
}

// Makes a change that has passed `check`.
pub fn Change.apply(self, grades: GradeTable, styles: [Spec]) -> (GradeTable, List<Spec>) {
  claim if succeeds {
    result.1.size == styles.size and every at in 0..styles.size {
      moves_only_by([self], styles[at], grades, result.1[at], result.0)
    }
  }

  claim if succeeds {
    every size in grades.sizes { drops([self], size) or result.0.sizes.has(size) }
  }

  claim if succeeds {
    every size in result.0.sizes {
      grades.sizes.has(size) or (self is :add(new) and new.name == size)
    }
  }

  match self {
    :add(new) => (ranges.add_size(grades, styles, new), copy styles)
    :drop(size) => ranges.drop_size(grades, styles, size)
    :regrade(new) => (ranges.regrade(grades, styles, new), copy styles)
  }
}

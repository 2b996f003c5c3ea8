// What the factory must be told after a rework, a revision or a move: the open orders in a size
// that now measures differently.
import ./grading { GradeTable }
import ./moves { Move }
import ./samples { OrderSummary }
import ./specs { Spec }

// Compares two versions of a style. Returns the first one's sizes, in its order, that the other has
// too, but with other measurements. If `move` leads from the first to the other, a size is compared
// with its counterpart, and otherwise with its namesake.
pub fn changed_sizes(
  style: Spec,
  grades: GradeTable,
  other: Spec,
  other_grades: GradeTable,
  move: Move? = none,
) -> List<Text> {
  claim result == grades.sizes.filter(size => {
    compared_with(size, move) is some(name)
      and other_grades.sizes.has(name)
      and any point, _ in style.points {
        style.exact_measurement(grades, size, point)
          != other.exact_measurement(other_grades, name, point)
      }
  })

  (these, those) = (style.in_each_size(grades), other.in_each_size(other_grades))
  var changed = List<Text>()
  for at, size in grades.sizes {
    name = (if move is some(made) { made.counterpart(size) } else { size }) else continue
    other_at = other_grades.sizes.find(name) else continue
    if these.any((point, along) => along[at] != those[point][other_at]) { changed.push(size) }
  }

  changed
}

spec fn compared_with(size: Text, move: Move?) -> Text? {
  made = move else return size
  made.counterpart(size)
}

// The ids of those orders that the factory must be told of. They're given as they were before the
// change, and `changed` has the `changed_sizes` of their styles, by id.
pub fn changed_open_ids(orders: [OrderSummary], changed: Map<Int, List<Text>>) -> List<Int> {
  orders
    .filter(order => {
      order.status.is_open()
        and changed.get(order.style_id) is some(sizes)
        and sizes.has(order.size)
    })
    .map(order => order.id)
}

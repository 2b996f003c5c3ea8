// What a technician is told of a rework, apart from the table itself.
import server/row_ids { Id }
import ./access { Styles }
import ./rules/changes
import ./table_saving { Rework }

pub data ReworkedStyle { id: Id<Styles>, base_size: Text, changed_sizes: List<Text> }

// Each list goes by rising id.
pub data Outcome {
  changed_styles: List<ReworkedStyle>,
  lapsed_order_ids: List<Int>,
  unlinked_order_ids: List<Int>,
  changed_open_order_ids: List<Int>,
}

pub fn of(rework: Rework) -> Outcome {
  claim result.lapsed_order_ids == rework.lapsed

  draft = rework.draft
  (before, after) = (draft.old_grades, draft.table.grades)
  var changed = Map<Int, ReworkedStyle>()
  for at, style in draft.old_styles {
    spec = draft.specs[at]
    changed_sizes = changes.changed_sizes(style.spec, before, spec, after)
    if spec.base_size != style.spec.base_size or not changed_sizes.is_empty() {
      changed[style.id] = ReworkedStyle {
        id: Id(style.id),
        base_size: spec.base_size,
        changed_sizes,
      }
    }
  }

  // An approval that a style has left with another table was never linked to this one.
  here = rework.active.filter(order => order.table_id == draft.table.id)
  unlinked = here.filter(order => {
    not order.is_open and before.sizes.has(order.size) and not after.sizes.has(order.size)
  })

  changed_open = here.filter(order => {
    order.is_open
      and changed.get(order.style_id) is some(style)
      and style.changed_sizes.has(order.size)
  })

  Outcome {
    changed_styles: changed.values(),
    lapsed_order_ids: rework.lapsed,
    unlinked_order_ids: unlinked.map(order => order.id),
    changed_open_order_ids: changed_open.map(order => order.id),
  }
}

// What a technician is told of a rework, apart from the table itself.
import server/row_ids { Id }
import ./access { Styles }
import ./rules/factory
import ./table_saving { Rework }

pub data ReworkedStyle { id: Id<Styles>, base_size: Text, changed_sizes: List<Text> }

// Each list goes by rising id.
pub data Outcome {
  changed_styles: List<ReworkedStyle>,
  lapsed_order_ids: List<Int>,
  unlinked_order_ids: List<Int>,
  changed_open_order_ids: List<Int>,
}

pub fn of(rework: Rework) -> Outcome {
  claim result.lapsed_order_ids == rework.lapsed

  draft = rework.draft
  (before, after) = (draft.old_grades, draft.table.grades)
  var changed_styles = List<ReworkedStyle>(), changed = Map<Int, List<Text>>()
  for at, style in draft.old_styles {
    // The new version comes first, since the sizes are listed in the table's final order.
    spec = draft.specs[at]
    changed_sizes = factory.changed_sizes(spec, after, style.spec, before)
    changed[style.id] = changed_sizes
    if spec.base_size != style.spec.base_size or not changed_sizes.is_empty() {
      changed_styles.push(ReworkedStyle {
        id: Id(style.id),
        base_size: spec.base_size,
        changed_sizes,
      })
    }
  }

  // An approval that a style has left with another table was never linked to this one.
  unlinked = rework.active.filter(order => {
    order.status == :approved
      and order.table_id == draft.table.id
      and before.sizes.has(order.size)
      and not after.sizes.has(order.size)
  })

  Outcome {
    changed_styles,
    lapsed_order_ids: rework.lapsed,
    unlinked_order_ids: unlinked.map(order => order.id),
    changed_open_order_ids: factory.changed_open_ids(rework.active, changed),
  }
}

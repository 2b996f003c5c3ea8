// The routes that change one style: a new base, a revision, or a move to another table.
import format { Flat }
import json { Json }
import server/db { Tx }
import server/http
import server/verbs { Verbs }
import ./access { Technician }
import ./names { ByPoint, Name }
import ./rules/moves { Move }
import ./rules/specs { PointChange }
import ./style_saving { SavedStyle }
import ./styles { StyleView }
import ./writes { undo_if_preview }

pub fn add_routes(edit router: http.Router<Text>) {
  router.change("PUT /styles/:id/base", change_base)
  router.change("PATCH /styles/:id/points", revise_points)
  router.change("POST /styles/:id/move", move_style)
}

data NewBase is Json { size: Name }

fn change_base(technician: Technician, edit tx: Tx, id: Int, new: NewBase) -> StyleView {
  saved = style_saving.change_base(edit tx, technician, id, new.size)
  saved.style.view(saved.grades)
}

data Revision is Json { base_size: Name, points: ByPoint<PointChange>, preview: Bool = false }

fn revise_points(
  technician: Technician,
  edit tx: Tx,
  id: Int,
  revision: Revision,
) -> SavedStyleView {
  claim if revision.preview { Tx.rollback called }
  claim before styles.save(_, _, _, saved) {
    last styles.load(id: id) returned (was, _)
      and specs.is_revised(was.spec.points, saved.points, revision.points)
  }

  undo_if_preview(edit tx, revision.preview)
  reply_to(style_saving.change_spec(edit tx, technician, id, (spec, grades) => {
    spec.revised(grades, revision.base_size, revision.points)
  }))
}

data GivenMove is Json { table_id: Int, size_map: Map<Text, Text?>? = none, preview: Bool = false }

fn move_style(technician: Technician, edit tx: Tx, id: Int, given: GivenMove) -> SavedStyleView {
  claim if given.preview { Tx.rollback called }

  undo_if_preview(edit tx, given.preview)
  move = Move { table_id: given.table_id, size_map: given.size_map }
  reply_to(style_saving.move_style(edit tx, technician, id, move))
}

// The reply to a revision or a move.
data SavedStyleView is Json {
  style: Flat<StyleView>,
  lapsed_order_ids: List<Int>,
  changed_open_order_ids: List<Int>,
}

fn reply_to(saved: SavedStyle) -> SavedStyleView {
  SavedStyleView {
    style: Flat(saved.style.view(saved.grades)),
    lapsed_order_ids: saved.lapsed,
    changed_open_order_ids: saved.changed_open,
  }
}

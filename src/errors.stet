// How a rule's refusal is told to the client.
import error
import ./limits
import ./rules/changes { Refused }
import ./rules/refusals { Refusal }
import ./rules/specs { max_mm }

// The reply's "code" is the refusal's name, and its "field" is the size or the point at fault.
pub fn of(refusal: Refusal) -> error.Error {
  match refusal {
    :no_sizes => error.conflict("a table needs at least one size", code: "no_sizes")
    :too_many_sizes => limits.reached(limits.max_sizes)
    :duplicate_size(size) => about(size, 409, "would name two sizes", "duplicate_size")
    :unknown_size(size) => about(size, 422, "isn't one of the table's sizes", "unknown_size")
    :not_neighbors(size) => about(size, 422, "isn't the next size up", "not_neighbors")
    :wrong_step_count(point) =>
      about(point, 422, "needs one step between each two sizes", "wrong_step_count")
    :unknown_point(point) => about(point, 422, "isn't a point of measure here", "unknown_point")
    :missing_point(point) => about(point, 422, "needs a value too", "missing_point")
    :impossible_measurement(size, point) =>
      about("{size}.{point}", 422, "wouldn't be 1 to {max_mm} mm", "impossible_measurement")
    :not_the_base(size) => about(size, 409, "isn't the style's base size", "not_the_base")
    :same_table => error.conflict("the style is already on that table", code: "same_table")
    :unmapped_size(size) => about(size, 422, "needs a counterpart or null", "unmapped_size")
    :base_left_out(size) =>
      about(size, 409, "has no counterpart, so choose another base first", "base_left_out")
    :open_order(size) => about(size, 409, "has an open sample order", "open_order")
    :not_open => error.conflict("the order is no longer open", code: "not_open")
    :nothing_to_decide => error.conflict(
      "only a measured or lapsed sample awaits a decision",
      code: "nothing_to_decide",
    )
    :outside_tolerance(point) => about(point, 409, "is outside tolerance", "outside_tolerance")
  }
}

// In a rework, the field also says which change is at fault, as in "changes[1].L".
pub fn of_change(refused: Refused) -> error.Error {
  plain = of(refused.refusal)
  name = error.field_of(plain)
  field = "changes[{refused.at}]" + if name.is_empty() { "" } else { ".{name}" }
  error.with_field(plain, field)
}

pub fn would_lapse(order_id: Int) -> error.Error {
  about("{order_id}", 409, "would lapse, and isn't in may_lapse", "would_lapse")
}

pub fn name_in_use(size: Str) -> error.Error {
  about(size, 409, "is still the size of one of the table's orders", "name_in_use")
}

fn about(name: Str, status: u16, reason: error.Sentence, code: error.Sentence) -> error.Error {
  error.with_field(error.new(status, reason, code), name)
}

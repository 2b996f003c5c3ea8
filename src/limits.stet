// Quotas that keep any one change small enough for one transaction. Each is far more than a real
// size range needs.
import error

pub const max_sizes = 100
pub const max_points = 100
pub const max_styles_per_table = 500
pub const max_orders_per_style = 2000
pub const max_approvals_per_size = 50  // Of one style.
pub const max_changes = 20             // In one rework.
pub const max_active_orders = 25_000   // Open or approved, in a table that's reworked.

// Refuses one more of something if there's no room for it.
pub fn check_room(count: Int, limit: Int) {
  if count >= limit { fail reached(limit) }
}

pub fn reached(limit: Int) -> error.Error {
  error.conflict("the limit of {limit} is reached", code: "limit_reached")
}

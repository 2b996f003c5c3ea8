// Moving a style to another table, and relinking its sample orders.
import json { Json }
import ./grading { GradeTable }
import ./refusals { Refusal }
import ./samples { Sample }
import ./specs { Spec }

// `size_map` gives each of the old table's sizes its counterpart in the new one, or none. Without
// it, the two tables mean the same size by the same name.
pub data Move is Json { table_id: Int, size_map: Map<Text, Text?>? = none }

fn Move.counterpart(self, size: Str) -> Text? {
  claim if @size_map is none { result == size }
  claim if @size_map is some(pairs) and pairs.has(size) { result == pairs[size] }

  pairs = @size_map else return size
  try pairs.get(size)
}

// The map has to list every size, so that no sample is unlinked by an oversight.
fn Move.check_size_map(self, from: GradeTable, to: GradeTable) {
  pairs = @size_map else return
  for size in from.sizes {
    if not pairs.has(size) { fail Refusal.unmapped_size(size) }
  }

  var taken = Set<Text>()
  for size, counterpart in pairs {
    if not from.sizes.has(size) { fail Refusal.unknown_size(size) }
    name = counterpart else continue
    if not to.sizes.has(name) { fail Refusal.unknown_size(name) }
    if not taken.add(name) { fail Refusal.duplicate_size(name) }
  }
}

// A sample with no counterpart stays with its old table, so that it isn't judged by a different
// size that happens to have its name.
fn Move.relinked(self, sample: Sample, from_table_id: Int) -> Sample {
  claim result.status == sample.status and identical(result.measured, sample.measured)
  claim if sample.table_id == from_table_id and @counterpart(sample.size) is some(name) {
    result.table_id == @table_id and result.size == name
  } else {
    identical(result, sample)
  }

  if sample.table_id != from_table_id { return sample }
  size = @counterpart(sample.size) else return sample
  Sample { ..sample, table_id: @table_id, size }
}

// The samples are in the order that they were given.
pub data Moved { spec: Spec, samples: List<Sample> }

pub fn Move.apply(self, style: Spec, orders: [Sample], from: GradeTable, to: GradeTable) -> Moved {
  claim if succeeds {
    result.spec.table_id == @table_id and result.spec.points == style.points
  }

  claim if succeeds {
    every size in to.sizes { result.spec.can_be_made(to, size) }
  }

  claim if succeeds { result.samples.size == orders.size }

  // No open order is closed, or left without its size.
  claim if succeeds {
    every at in 0..orders.size {
      if orders[at].is_open() {
        result.samples[at].status == orders[at].status
          and result.samples[at].table_id == @table_id
          and to.sizes.has(result.samples[at].size)
      }
    }
  }

  // Each approval lapses if and only if its sample is outside the new tolerance.
  claim if succeeds {
    every at in 0..orders.size {
      relinked = @relinked(orders[at], style.table_id)
      samples.is_rechecked(relinked, result.samples[at], result.spec, to)
    }
  }

  if @table_id == style.table_id { fail Refusal.same_table }
  @check_size_map(from, to)
  base_size = @counterpart(style.base_size) else fail Refusal.base_left_out(style.base_size)
  if not to.sizes.has(base_size) { fail Refusal.base_left_out(style.base_size) }

  moved = Spec { table_id: @table_id, base_size, points: style.points }
  moved.check(to)

  carried = orders.map(order => {
    var sample = @relinked(order, style.table_id)
    if sample.is_open() and not sample.is_linked(moved, to) { fail Refusal.open_order(order.size) }
    sample.recheck(moved, to)
    sample
  })

  Moved { spec: moved, samples: carried }
}

// Moving a style to another table, and relinking its sample orders.
import ./grading { GradeTable }
import ./refusals { Refusal }
import ./samples { Sample }
import ./specs { Spec, max_mm }

// `size_map` gives each old size its counterpart in the new table, or none. Without it, the two
// tables mean the same size by the same name.
pub data Move { table_id: Int, size_map: Map<Text, Text?>? = none }

pub fn Move.counterpart(self, size: Str) -> Text? {
  claim if @size_map is none { result == size }
  claim if @size_map is some(pairs) {
    result == if pairs.has(size) { pairs[size] } else { none }
  }

  pairs = @size_map else return size
  try pairs.get(size)
}

// The table's sizes, and any that it lacks in which the style has a sample that could still count.
fn old_sizes(style: Spec, orders: [Sample], from: GradeTable) -> List<Text> {
  claim every size: Text {
    result.has(size)
      == (from.sizes.has(size) or any order in orders {
        order.size == size and order.table_id == style.table_id and not order.is_discarded()
      })
  }

  var sizes = copy from.sizes
  for order in orders {
    if order.table_id == style.table_id and not order.is_discarded() {
      sizes.push_unique(order.size)
    }
  }

  sizes
}

// A map lists exactly the old sizes, and gives no two of them the same new one.
spec fn Move.has_valid_map(self, sizes: [Text], to: GradeTable) -> Bool {
  pairs = @size_map else return true
  every size in sizes { pairs.has(size) } and every size, counterpart in pairs {
    sizes.has(size)
      and if counterpart is some(name) {
        to.sizes.has(name) and every other, its in pairs { other == size or its != counterpart }
      }
  }
}

// The map has to list every size, so that no sample is unlinked by an oversight.
fn Move.check_size_map(self, sizes: [Text], to: GradeTable) {
  claim succeeds == @has_valid_map(sizes, to)

  pairs = @size_map else return
  for size in sizes {
    if not pairs.has(size) { fail Refusal.unmapped_size(size) }
  }

  var taken = Set<Text>()
  for size, counterpart in pairs {
    invariant every name: Text {
      taken.has(name) == any done, its in pairs { not _rest.has(done) and its == name }
    }

    invariant every done, its in pairs {
      if not _rest.has(done) and its is not none {
        every other, same in pairs { _rest.has(other) or other == done or same != its }
      }
    }

    if not sizes.has(size) { fail Refusal.unknown_size(size) }
    name = counterpart else continue
    if not to.sizes.has(name) { fail Refusal.unknown_size(name) }
    if not taken.add(name) { fail Refusal.duplicate_size(name) }
  }
}

// A sample with no counterpart stays with its old table, so that it isn't judged by a different
// size that happens to have its name.
fn Move.relinked(self, sample: Sample, from_table_id: Int) -> Sample {
  claim result.status == sample.status and identical(result.measured, sample.measured)
  claim if sample.table_id == from_table_id and @counterpart(sample.size) is some(name) {
    result.table_id == @table_id and result.size == name
  } else {
    identical(result, sample)
  }

  if sample.table_id != from_table_id { return sample }
  size = @counterpart(sample.size) else return sample
  Sample { ..sample, table_id: @table_id, size }
}

// With its base measurements under the base's counterpart, the style can be made in every new size.
spec fn Move.fits(self, style: Spec, to: GradeTable) -> Bool {
  @counterpart(style.base_size) is some(base) and to.sizes.has(base) and every size in to.sizes {
    every name, point in style.points {
      to.exact_difference(name, base, size) is some(difference)
        and 1 <= point.base_mm + difference <= max_mm
    }
  }
}

spec fn Move.strands(self, order: Sample, style: Spec, to: GradeTable) -> Bool {
  relinked = @relinked(order, style.table_id)
  order.is_open() and not (relinked.table_id == @table_id and to.sizes.has(relinked.size))
}

// The samples are in the order that they were given.
pub data Moved { spec: Spec, samples: List<Sample> }

pub fn Move.apply(self, style: Spec, orders: [Sample], from: GradeTable, to: GradeTable) -> Moved {
  claim succeeds
    == (@table_id != style.table_id
      and @has_valid_map(old_sizes(style, orders, from), to)
      and @fits(style, to)
      and every order in orders { not @strands(order, style, to) })

  claim if succeeds {
    result.spec.table_id == @table_id and result.spec.points == style.points
  }

  // The new base is the old one's counterpart, and measures what the old one did.
  claim if succeeds { @counterpart(style.base_size) == result.spec.base_size }
  claim if succeeds {
    every name, point in style.points {
      result.spec.exact_measurement(to, result.spec.base_size, name) == point.base_mm
    }
  }

  claim if succeeds {
    every size in to.sizes { result.spec.can_be_made(to, size) }
  }

  claim if succeeds { result.samples.size == orders.size }

  // No open order is closed, or left without its size.
  claim if succeeds {
    every at in 0..orders.size {
      if orders[at].is_open() {
        result.samples[at].status == orders[at].status
          and result.samples[at].table_id == @table_id
          and to.sizes.has(result.samples[at].size)
      }
    }
  }

  // A sample that's left behind is no longer checked. So one that's approved, or still could be,
  // only stays if the technician has mapped its size to none.
  claim if succeeds {
    every at, order in orders {
      if order.table_id == style.table_id and order.status is not :rejected | :canceled {
        result.samples[at].table_id == @table_id
          or (@size_map is some(pairs) and pairs.has(order.size) and pairs[order.size] is none)
      }
    }
  }

  // Each approval lapses if and only if its sample is outside the new tolerance.
  claim if succeeds {
    every at in 0..orders.size {
      relinked = @relinked(orders[at], style.table_id)
      samples.is_rechecked(relinked, result.samples[at], result.spec, to)
    }
  }

  if @table_id == style.table_id { fail Refusal.same_table }
  @check_size_map(old_sizes(style, orders, from), to)

  // So a map has a line for each sample that could still count. The prover is slow to see that.
  prove every order in orders {
    if order.table_id == style.table_id and not order.is_discarded() and @size_map is some(pairs) {
      pairs.has(order.size)
    }
  }

  base_size = @counterpart(style.base_size) else fail Refusal.base_left_out(style.base_size)
  if not to.sizes.has(base_size) { fail Refusal.base_left_out(style.base_size) }

  moved = Spec { table_id: @table_id, base_size, points: style.points }
  moved.check(to)

  carried = orders.map(order => {
    var sample = @relinked(order, style.table_id)
    if sample.is_open() and not sample.is_linked(moved, to) { fail Refusal.open_order(order.size) }
    sample.recheck(moved, to)
    sample
  })

  Moved { spec: moved, samples: carried }
}

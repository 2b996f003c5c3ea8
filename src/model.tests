// Long random runs of the real server, beside the plain model in model/. The model has no steps. It
// keeps each style's measurements in every size, which only a move, a revision or a regrade may
// change. It imports nothing of the program, so that one slip can't change both.
import random
import server/scenarios
import ./model/comparing { compare_all }
import ./model/renames { rename, rename_and_undo }
import ./model/reworks { rework }
import ./model/state { Model, second_table }
import ./model/steps { take_step }
import ./room { People, with_room }

with scenarios

// Plays rounds from one of four seeds, compares after each, and returns the model. A run shows
// little unless it reaches its goals, so past `min_rounds` it goes on until it has.
fn run(
  min_rounds: Int,
  max_rounds: Int,
  goals: [Text],
  play_round: fn(edit Model, People, edit random.Rng),
) -> Model {
  var model = Model.at_start()
  with_room(people => {
    var rng = random.new(each(1, 2, 3, 4))
    people.add_table(second_table)
    for round in 0..max_rounds {
      if round >= min_rounds and goals.all(goal => model.reached.has(goal)) { break }
      play_round(edit model, people, edit rng)
      compare_all(model, people)
    }

    expect goals.filter(goal => not model.reached.has(goal)) == []
  })

  model
}

const step_goals: List<Text> = [
  "a size lapses style 1",
  "a size lapses style 2",
  "a revision lapses style 1",
  "a revision lapses style 2",
  "a revision gives base_mm",
  "a revision gives tolerance_mm",
  "a revision gives base_mm and tolerance_mm",
  "a move lapses style 1",
  "a move lapses style 2",
  "a revision changes an open order",
  "a move changes an open order",
  "a sleeve alone lapses",
  "a move maps a base to another name",
  "a move maps an open order to another name",
  "a map relinks an unlinked order",
  "a style returns to an order that it left",
]

test "the server agrees with a model that keeps whole size charts" {
  set_time_limit(5m)
  ended = run(min_rounds: 200, max_rounds: 600, step_goals, (model, people, rng) => {
    take_step(edit model, people, edit rng)
  })

  for status in ["approved", "lapsed"] {
    expect ended.orders.any((_, order) => order.status == status)
  }
}

const rework_goals: List<Text> = [
  "a rework lapses style 1",
  "a rework lapses style 2",
  "a rework would lapse too much",
  "a rework unlinks",
  "a rework changes an open order",
  "a later change is refused",
]

test "reworks and their previews agree with the model too" {
  set_time_limit(5m)
  _ = run(min_rounds: 80, max_rounds: 300, rework_goals, (model, people, rng) => {
    for _ in 0..2 { take_step(edit model, people, edit rng) }
    rework(edit model, people, edit rng)
  })
}

const rename_goals: List<Text> = [
  "a rename takes an open order",
  "a rename takes a left order",
  "a rename's name is in use",
]

test "renames agree with the model too, among all the other changes" {
  set_time_limit(5m)
  _ = run(min_rounds: 60, max_rounds: 300, rename_goals, (model, people, rng) => {
    for _ in 0..3 { take_step(edit model, people, edit rng) }
    if rng.below(4) == 0 { rework(edit model, people, edit rng) }
    rename(edit model, people, edit rng)
  })
}

test "a rename changes no order's status, and renaming straight back leaves all as it was" {
  set_time_limit(5m)
  _ = run(min_rounds: 40, max_rounds: 40, goals: [], (model, people, rng) => {
    for _ in 0..4 { take_step(edit model, people, edit rng) }
    rename_and_undo(model, people, edit rng)
  })
}

// Draws cases for the slow models, and puts the same cases to the package.

import harvest { Amount, Count, Forecaster, Learning }
import random
import ./forecaster_model { History, is_close }

// A new forecaster and its model. A third of them have the defaults that README.md states.
pub fn random_forecaster(edit rng: random.Rng, max_cycle: Int) -> (Forecaster, History) {
  cycle: Count = 1 + rng.below(max_cycle)
  if rng.below(3) == 0 {
    history = History {
      cycle,
      memory_cycles: 10,
      recent_slots: cycle.ceil_div(4),
      lasting_slots: cycle,
      max_boost_percent: 100,
    }

    return (Forecaster.new(cycle), history)
  }

  memory_cycles: Count = 1 + rng.below(5)
  recent_slots: Count = 1 + rng.below(8)
  lasting_slots: Count = 1 + rng.below(8)
  max_boost_percent: Size = [0, 30, 100, 450][rng.below(4)]
  learning = Learning { memory_cycles, recent_slots, lasting_slots, max_boost_percent }
  history = History { cycle, memory_cycles, recent_slots, lasting_slots, max_boost_percent }
  (Forecaster.new(cycle, learning), history)
}

// Nothing, as at night, or the most that there can be, or anything between.
pub fn random_amount(edit rng: random.Rng, most: Int) -> Amount {
  [0, 0, most, rng.below(most + 1), rng.below(most + 1), rng.below(most / 8 + 1)][rng.below(6)]
}

// No slots, or a few, or so many that nothing is recent any more.
pub fn random_gap(edit rng: random.Rng) -> Size {
  [0, 1, rng.below(30), 4_000_000_000 + rng.below(30)][rng.below(4)]
}

// Expects the forecaster to be at the model's place in the cycle, and to have learned the same.
pub fn expect_same_learning(forecaster: Forecaster, model: History) {
  expect forecaster.slots_per_cycle() == model.cycle and forecaster.slot == model.now % model.cycle
  expect is_close(forecaster.conditions(), model.conditions(), 1.0 + model.conditions())

  usual_incomes = model.usual_incomes()
  expect forecaster.usual_incomes().size == model.cycle
  for place, learned in forecaster.usual_incomes() {
    expect is_close(learned, usual_incomes[place], usual_incomes[place])
  }
}

// Draws cases for the slow models, and puts the same cases to the package.

import harvest {
  Amount, Autonomy, CarryOver, Count, Device, Flow, Forecaster, Learning, Losses, Store, Stretch,
}
import random
import ./cushion_model { Lean }
import ./forecaster_model { History, is_close }
import ./plan_model { Outcome, World }

// A new forecaster and its model. A third of them have the defaults that README.md states.
pub fn random_forecaster(edit rng: random.Rng, max_cycle: Int) -> (Forecaster, History) {
  cycle: Count = 1 + rng.below(max_cycle)
  if rng.below(3) == 0 {
    history = History {
      cycle,
      memory_cycles: 10,
      recent_slots: cycle.ceil_div(4),
      lasting_slots: cycle,
      max_boost_percent: 100,
    }

    return (Forecaster.new(cycle), history)
  }

  memory_cycles: Count = 1 + rng.below(5)
  recent_slots: Count = 1 + rng.below(8)
  lasting_slots: Count = 1 + rng.below(8)
  max_boost_percent: Size = [0, 30, 100, 450][rng.below(4)]
  learning = Learning { memory_cycles, recent_slots, lasting_slots, max_boost_percent }
  history = History { cycle, memory_cycles, recent_slots, lasting_slots, max_boost_percent }
  (Forecaster.new(cycle, learning), history)
}

// Nothing, as at night, or the most that there can be, or anything between.
pub fn random_amount(edit rng: random.Rng, most: Int) -> Amount {
  [0, 0, most, rng.below(most + 1), rng.below(most + 1), rng.below(most / 8 + 1)][rng.below(6)]
}

// No slots, or a few, or so many that nothing is recent any more.
pub fn random_gap(edit rng: random.Rng) -> Size {
  [0, 1, rng.below(30), 4_000_000_000 + rng.below(30)][rng.below(4)]
}

// Amounts go up to `scale`. A small one makes ties and rounding matter.
pub fn random_world(edit rng: random.Rng, scale: Int, max_slots: Int) -> World {
  shares = [0, 0, 0, 1, 30_000, 250_000, rng.below(1_000_000), 999_999, 1_000_000]
  losses = Losses {
    charging_ppm: shares[rng.below(shares.size)],
    leak_ppm: shares[rng.below(shares.size)],
    drain: often_zero(edit rng, scale / 10),
  }

  capacity = rng.below(scale + 1)
  World {
    store: Store { capacity, reserve: often_zero(edit rng, capacity), losses },
    costs: List.filled_by(1 + rng.below(4), _ => Amount(rng.below(scale / 3))).sorted(),
    stored: rng.below(capacity + 1),
    incomes: List.filled_by(1 + rng.below(max_slots), _ => often_zero(edit rng, scale)),
    carry_over: CarryOver {
      amount: often_zero(edit rng, capacity),
      spend_up_to_level: rng.below(3),
    },
  }
}

pub fn often_zero(edit rng: random.Rng, most: Int) -> Amount {
  if rng.below(2) == 0 { 0 } else { rng.below(most + 1) }
}

pub fn random_lean(edit rng: random.Rng, world: World, scale: Int, places: Int) -> Lean {
  Lean {
    incomes: List.filled_by(places, _ => often_zero(edit rng, scale / 2)),
    stretches: List.filled_by(rng.below(world.costs.size + 1), _ => {
      Stretch([0, 1, 2, rng.below(12)][rng.below(4)])
    }),
  }
}

// Draws stretches, and shortens any that would be refused. Gives the world their cushions.
pub fn add_random_lean(edit rng: random.Rng, edit world: World, scale: Int, places: Int) -> Lean {
  var lean = random_lean(edit rng, world, scale, places)
  loop {
    world.cushions = lean.cushions(world) catch :stretch_too_long(level, longest) {
      lean.stretches[level] = longest
      continue
    }

    return lean
  }
}

pub fn real_autonomy(world: World, lean: Lean) -> Autonomy {
  Autonomy.new(Device.new(world.store, world.costs), lean.stretches, lean.incomes)
}

pub fn outcome_of(flow: Flow) -> Outcome {
  Outcome { after: flow.after, lost: flow.lost, spill: flow.spill, shortage: flow.shortage }
}

// Expects the forecaster to be at the model's place in the cycle, and to have learned the same.
pub fn expect_same_learning(forecaster: Forecaster, model: History) {
  expect forecaster.slots_per_cycle() == model.cycle and forecaster.slot == model.now % model.cycle
  expect is_close(forecaster.conditions(), model.conditions(), 1.0 + model.conditions())

  usual_incomes = model.usual_incomes()
  expect forecaster.usual_incomes().size == model.cycle
  for place, learned in forecaster.usual_incomes() {
    expect is_close(learned, usual_incomes[place], usual_incomes[place])
  }
}

// Takes a planner through a drawn run of all its calls. After each, what it has learned is compared
// with the forecaster's slow model, and what it plans with the others.

import bytes
import harvest {
  Amount, CarryOver, Count, Device, Forecaster, Hold, Horizon, OverCapacity, Planner,
}
import random
import ./cushion_model { Lean }
import ./drawing {
  add_random_lean, expect_same_learning, outcome_of, random_amount, random_forecaster, random_gap,
  random_world, real_autonomy,
}
import ./forecaster_model { History }
import ./hold_model { running_after, slow_held_levels }
import ./plan_model { World }

type Run {
  planner: Planner,
  horizon: Horizon,
  lean: Lean?,
  hold: Hold,
  // The rest is what the planner should have, and is never read from it.
  cycles_ahead: Int,
  world: World,
  history: History,
  // The levels of the slots that have been reported since the last gap or restart.
  reported: List<Size> = [],
}

// A third of the runs have the default horizon, as README.md states it.
fn random_run(edit rng: random.Rng, scale: Int, has_stretches: Bool, hold: Hold) -> Run {
  var world = random_world(edit rng, scale, max_slots: 6)
  var (forecaster, history) = random_forecaster(edit rng, max_cycle: 5)
  for past_income in world.incomes[1..] {
    forecaster.record(past_income)
    history.record(past_income)
  }

  var cycles_ahead: Count = 1 + rng.below(2)
  var horizon = Horizon { cycles_ahead, carry_over: world.carry_over }
  if rng.below(3) == 0 {
    horizon = Horizon {}
    cycles_ahead = 6
    halfway = world.store.reserve + (world.store.capacity - world.store.reserve) / 2
    world.carry_over = CarryOver { amount: halfway, spend_up_to_level: 1 }
  }

  var lean: Lean? = none
  if has_stretches {
    sizes = List.filled_by(history.cycle, i => i + 1).filter(size => history.cycle % size == 0)
    lean = add_random_lean(edit rng, edit world, scale, places: sizes[rng.below(sizes.size)])
  }

  planner = new_planner(world, lean, forecaster, horizon, hold)
  Run { planner, horizon, lean, hold, cycles_ahead, world, history }
}

fn new_planner(
  world: World,
  lean: Lean?,
  forecaster: Forecaster,
  horizon: Horizon,
  hold: Hold,
) -> Planner {
  if lean is some(given) {
    Planner.with_autonomy(real_autonomy(world, given), forecaster, world.stored, horizon, hold)
  } else {
    Planner.new(Device.new(world.store, world.costs), forecaster, world.stored, horizon, hold)
  }
}

fn Run.report(edit self, income: Amount, used: Amount) {
  @reported.push(@planner.level())
  outcome = @world.outcome(@world.stored, income, used)
  expect outcome_of(@planner.report(income, used)) == outcome
  @world.stored = outcome.after
  @history.record(income)
}

fn Run.resume(edit self, missed_slots: Size, stored: Amount) {
  @planner.resume(missed_slots, stored)
  @world.stored = stored
  @history.skip(missed_slots)
  if missed_slots > 0 { @reported.clear() }
}

fn Run.set_stored(edit self, stored: Amount) {
  @planner.set_stored(stored)
  @world.stored = stored
}

// The models aren't told, since a refused call changes nothing.
fn Run.overfill(edit self, missed_slots: Size) {
  capacity = @world.store.capacity
  amount = Amount.of(capacity + 1) else return
  expect @planner.set_stored(amount) fails OverCapacity { .. }
  expect @planner.resume(missed_slots, amount) fails OverCapacity { .. }
}

// A device that saved its forecaster carries on as before, but for its hold.
fn Run.restart(edit self) {
  saved = bytes.encode(@planner.forecaster)
  forecaster = bytes.try_decode<Forecaster>(saved) else panic("it was just saved")
  @planner = new_planner(@world, @lean, forecaster, @horizon, @hold)
  @reported.clear()
}

fn Run.expect_agreement(self) {
  expect @planner.stored == @world.stored
  expect_same_learning(@planner.forecaster, @history)

  // The forecast is checked to within a float's rounding, and the plan for it exactly.
  slots = @planner.plan.slots
  incomes = slots.map(slot => slot.flow.income)
  last_cycle = @history.now / @history.cycle + @cycles_ahead
  expect @history.now + incomes.size == (last_cycle + 1) * @history.cycle
  @history.expect_forecast(incomes)

  world = World { ..@world, incomes, start: @history.now }
  running_hold = running_after(@reported, @hold)
  expect @planner.running_hold == running_hold

  levels = if running_hold is some(running) {
    slow_held_levels(world, running)
  } else {
    world.slow_levels()
  }

  expect @planner.plan.levels() == levels and @planner.level() == levels[0]
  expect slots.map(slot => outcome_of(slot.flow)) == world.outcomes(levels)
  for level in 0..world.cushions.size {
    expect @planner.warnings(level) == world.warnings(levels, level)
  }
}

test "a planner agrees with the models through reports, readings, resumes and restarts" (
  seed: u64,
) {
  var rng = random.new(seed)
  scale = [12, 60, 1_000_000_000_000][rng.below(3)]
  hold: Hold = each(1, [2, 3, 6, 1_000_000][rng.below(4)])
  var run = random_run(edit rng, scale, has_stretches: each(false, true), hold)
  run.expect_agreement()
  for _ in 0..25 {
    income = random_amount(edit rng, scale)
    reading = random_amount(edit rng, run.world.store.capacity)
    match rng.below(10) {
      0 => run.resume(random_gap(edit rng), reading)
      1 => run.set_stored(reading)
      2 => run.overfill(random_gap(edit rng))
      3 => run.restart()
      4 | 5 => run.report(income, used: random_amount(edit rng, scale))
      else => run.report(income, used: run.world.costs[run.planner.level()])
    }

    run.expect_agreement()
  }
}

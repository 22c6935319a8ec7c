// Runs the longest hold on a week of minutes, with a slow leak and a fast one, and checks what a
// plan then costs. The limit is several times what's usual, so that a busy machine passes.

import harvest { Amount, CarryOver, Device, Forecaster, Hold, Horizon, Losses, Planner, Ppm, Store }

const day = 1440
const levels = 16
const capacity = 1_000_000_000_000

// This is enough for the top level in some of the plan's slots, but not in all.
const reading = 30_000_000

fn main() {
  check_time(leak_ppm: 1)
  check_time(leak_ppm: 100)
}

fn check_time(leak_ppm: Ppm) {
  var plain = risen(hold: 1, leak_ppm), held = risen(hold: 1_000_000, leak_ppm)
  usual = quickest_plan(edit plain)
  holding = quickest_plan(edit held)
  Console.print("leaking {leak_ppm} ppm: {usual} with no hold, and {holding} with the longest")
  if held.level() != levels - 1 or plain.level() == levels - 1 { panic("the hold didn't matter") }
  if holding > usual * 20 { panic("a hold made a plan too slow") }
}

// It has just risen from level 0 to the top.
fn risen(hold: Hold, leak_ppm: Ppm) -> Planner {
  store = Store { capacity, reserve: 300, losses: Losses { charging_ppm: 100_000, leak_ppm } }
  device = Device.new(store, List.filled_by(levels, level => Amount(500 + level * 1000)))
  var planner =
    Planner.new(device, Forecaster.new(day), 0, Horizon { carry_over: CarryOver {} }, hold)
  planner.report(income: 0, used: 0)
  planner.set_stored(capacity)
  planner.report(income: 0, used: 0)
  planner
}

fn quickest_plan(edit planner: Planner) -> Duration {
  var quickest = 1h
  for _ in 0..20 {
    started = Clock.monotonic()
    planner.set_stored(reading)
    quickest = min(quickest, Clock.monotonic() - started)
  }

  quickest
}

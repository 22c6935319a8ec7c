// Devices and helpers that several files of tests share.

import harvest { Amount, Device, Forecaster, Horizon, Losses, Planner, Ppm, Store }

pub const clear_day: List<Amount> = [
  0, 0, 0, 0, 0, 0, 20, 90, 180, 260, 320, 350, 350, 320, 260, 180, 90, 20, 0, 0, 0, 0, 0, 0,
]

pub fn day_with_sun(percent: Int) -> List<Amount> {
  clear_day.map(income => income * percent / 100)
}

// It has recorded these incomes once, as one cycle.
pub fn taught(incomes: [Amount]) -> Forecaster {
  var forecaster = Forecaster.new(incomes.size)
  for income in incomes { forecaster.record(income) }
  forecaster
}

// Its costs are 1, 5, 9 and so on.
pub fn small_device(levels: Size = 4) -> Device {
  costs = List.filled_by(levels, level => Amount(1 + 4 * level))
  Device.new(Store { capacity: 100, reserve: 10 }, costs)
}

pub fn demo_sensor(leak_ppm: Ppm = 200) -> Device {
  losses = Losses { charging_ppm: 100_000, leak_ppm }
  Device.new(Store { capacity: 6000, reserve: 300, losses }, [2, 22, 42, 62, 82, 122])
}

// It plans for the demo's sensor, with a leak of 1% an hour.
pub fn leaky_planner(day: [Amount], horizon: Horizon) -> Planner {
  Planner.new(demo_sensor(leak_ppm: 10_000), taught(day), 1500, horizon)
}

pub const short_day: List<Amount> = [0, 20, 20, 0]

pub fn small_sensor() -> Device {
  Device.new(Store { capacity: 210, reserve: 10 }, [1, 5, 10, 20])
}

// It plans for the small sensor, and has seen one short day.
pub fn trained(stored: Amount, horizon: Horizon = Horizon {}) -> Planner {
  Planner.new(small_sensor(), taught(short_day), stored, horizon)
}

// Reports the incomes `times` over, each at its planned level's cost, and returns those levels.
pub fn follow(edit planner: Planner, incomes: [Amount], times: Int = 1) -> List<Size> {
  var levels = List<Size>()
  for _ in 0..times {
    for income in incomes {
      levels.push(planner.level())
      planner.report(income, planner.device.costs[planner.level()])
    }
  }

  levels
}

// How far each level is above the one before it.
pub fn steps(levels: [Size]) -> List<Int> {
  List.filled_by(levels.size - 1, at => levels[at + 1] - levels[at])
}

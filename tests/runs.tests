// Devices and helpers for tests that follow a planner through many slots.

import harvest { Amount, Device, Forecaster, Horizon, Losses, Planner, Store }

pub const clear_day: List<Amount> = [
  0, 0, 0, 0, 0, 0, 20, 90, 180, 260, 320, 350, 350, 320, 260, 180, 90, 20, 0, 0, 0, 0, 0, 0,
]

pub fn day_with_sun(percent: Int) -> List<Amount> {
  clear_day.map(income => income * percent / 100)
}

// It has recorded these incomes once, as one cycle.
pub fn taught(incomes: [Amount]) -> Forecaster {
  var forecaster = Forecaster.new(incomes.size)
  for income in incomes { forecaster.record(income) }
  forecaster
}

pub fn small_device() -> Device {
  Device.new(Store { capacity: 100, reserve: 10 }, [1, 5, 9, 13])
}

// The demo's sensor, with a leak of 1% an hour.
pub fn leaky_sensor(day: [Amount], horizon: Horizon) -> Planner {
  losses = Losses { charging_ppm: 100_000, leak_ppm: 10_000 }
  device = Device.new(Store { capacity: 6000, reserve: 300, losses }, [2, 22, 42, 62, 82, 122])
  Planner.new(device, taught(day), 1500, horizon)
}

// Runs each slot at its planned level, and returns those levels.
pub fn follow(edit planner: Planner, incomes: [Amount], days: Int = 1) -> List<Size> {
  var levels = List<Size>()
  for _ in 0..days {
    for income in incomes {
      levels.push(planner.level())
      planner.report(income, planner.device.costs[planner.level()])
    }
  }

  levels
}

import bytes
import harvest { Amount, Device, Forecaster, Learning, Losses, Planner, Store }
import random
import ./drawing { expect_same_learning, random_amount, random_forecaster, random_gap }
import ./helpers { follow, taught }

test "a device whose work costs just its income carries on, once one odd slot has faded" {
  set_time_limit(120s)

  (device, level) = each(
    (Device.new(Store { capacity: 0 }, [0, 100]), 1),
    (Device.new(Store { capacity: 1000, losses: Losses { drain: 5 } }, [100, 150]), 0),
  )
  odd: Amount = each(101, 99)
  var planner = Planner.new(device, taught([odd] + List.filled(23, Amount(100))), 0)
  _ = follow(edit planner, [100], times: 4800)
  for _ in 0..=4800 {
    expect planner.plan.slots.all(slot => slot.flow.income == 100)
    expect planner.level() == level and planner.plan.shortages() == []
    _ = follow(edit planner, [100])
  }
}

test "a cycle that repeats is forecast exactly, once whatever came before it has faded" (
  seed: u64,
) {
  var rng = random.new(seed)
  scale = Int(10).pow(rng.below(13))
  var (forecaster, _) = random_forecaster(edit rng, max_cycle: 8)
  for _ in 0..1 + rng.below(20) { forecaster.record(random_amount(edit rng, scale)) }

  cycle = List.filled_by(forecaster.slots_per_cycle(), _ => random_amount(edit rng, scale))
  for _ in 0..400 {
    for income in cycle { forecaster.record(income) }
  }

  for at, income in cycle {
    expect forecaster.forecast(100)
      == List.filled_by(100, ahead => cycle[(at + ahead) % cycle.size])
    forecaster.record(income)
  }
}

// The longer an average is, the further short of the truth a float leaves it.
test "a steady income is forecast exactly, even under settings that remember a long time" {
  learning = each(Learning { recent_slots: 21_600 }, Learning { memory_cycles: 20_000 })
  (odd, income) = each<(Amount, Amount)>((123_456_790, 123_456_789), (0, 1_100_000_000))
  var forecaster = Forecaster.new(1, learning)
  forecaster.record(odd)
  for _ in 0..900_000 { forecaster.record(income) }
  expect forecaster.forecast(100) == List.filled(100, income)
}

test "a forecaster agrees with its model through records, skips and restarts" (seed: u64) {
  var rng = random.new(seed)
  scale = [3, 1000, 1_000_000_000_000][rng.below(3)]
  var (forecaster, model) = random_forecaster(edit rng, max_cycle: 13)
  for _ in 0..50 {
    match rng.below(10) {
      0 => {
        gap = random_gap(edit rng)
        forecaster.skip(gap)
        model.skip(gap)
      }
      1 => {
        saved = bytes.encode(forecaster)
        forecaster = bytes.try_decode<Forecaster>(saved) else panic("it was just saved")
      }
      else => {
        income = random_amount(edit rng, scale)
        forecaster.record(income)
        model.record(income)
      }
    }

    expect_same_learning(forecaster, model)
    model.expect_forecast(forecaster.forecast(3 * model.cycle))
  }
}

// Compares a forecaster with its slow model, after each step of a drawn run.

import bytes
import harvest { Forecaster }
import random
import ./history { random_amount, random_forecaster, random_gap }

test "a forecaster agrees with its model through records, skips and restarts" (seed: u64) {
  var rng = random.new(seed)
  scale = [3, 1000, 1_000_000_000_000][rng.below(3)]
  var (forecaster, model) = random_forecaster(edit rng, max_cycle: 13)
  for _ in 0..50 {
    match rng.below(10) {
      0 => {
        gap = random_gap(edit rng)
        forecaster.skip(gap)
        model.skip(gap)
      }
      1 => {
        saved = bytes.encode(forecaster)
        forecaster = bytes.try_decode<Forecaster>(saved) else panic("it was just saved")
      }
      else => {
        income = random_amount(edit rng, scale)
        forecaster.record(income)
        model.record(income)
      }
    }

    model.expect_same_learning(forecaster)
    model.expect_forecast(forecaster.forecast(3 * model.cycle))
  }
}

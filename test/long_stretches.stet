// Sets up long stretches on a day of minutes, and checks what that and a report cost. The limits
// are several times what's usual, so that a busy machine passes.

import harvest { Amount, Autonomy, Device, Forecaster, Losses, Planner, Store, Stretch }

const day = 1440
const levels = 16

fn main() {
  // The store leaks and the lean days run at a loss, so each slot of a stretch adds to a cushion.
  losses = Losses { charging_ppm: 100_000, leak_ppm: 1 }
  store = Store { capacity: 1_000_000_000_000, reserve: 300, losses }
  device = Device.new(store, List.filled_by(levels, level => Amount(500 + level * 1000)))
  lean_day = List.filled_by(day, minute => Amount(if 400 < minute < 1000 { minute } else { 0 }))

  started = Clock.monotonic()
  month = Autonomy.new(device, List.filled(levels, Stretch(30 * day)), lean_day)
  setup = Clock.monotonic() - started
  Console.print("setting up a month for each of {levels} levels: {setup}")
  if setup > 30s { panic("setting up is too slow") }

  short = quickest_report(Autonomy.new(device, List.filled(levels, Stretch(1)), lean_day))
  long = quickest_report(month)
  Console.print("a report: {short} with stretches of a minute, and {long} with a month")
  if long > short * 3 { panic("a longer stretch made a report slower") }

  // With no leak, the longest stretch has a cushion that's easy to check.
  tight = Device.new(Store { capacity: 7_000_000 }, [7])
  longest = Autonomy.new(tight, [1_000_000], List.filled(day, Amount(0)))
  if longest.cushion(0, day - 1) != 7_000_000 { panic("the longest stretch has the wrong cushion") }
}

fn quickest_report(autonomy: Autonomy) -> Duration {
  stored = autonomy.device.store.capacity
  var planner = Planner.with_autonomy(autonomy, Forecaster.new(day), stored), quickest = 1h
  for _ in 0..20 {
    started = Clock.monotonic()
    planner.report(income: 0, used: 0)
    quickest = min(quickest, Clock.monotonic() - started)
  }

  quickest
}

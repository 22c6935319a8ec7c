// Three weeks in the life of a solar sensor, with a slot for each hour and amounts in joules. It
// starts out knowing nothing, and a storm arrives on the tenth day.

import harvest { Amount, Device, Forecaster, Losses, Plan, Planner, Store }

const clear_day: List<Amount> = [
  0, 0, 0, 0, 0, 0, 20, 90, 180, 260, 320, 350, 350, 320, 260, 180, 90, 20, 0, 0, 0, 0, 0, 0,
]

const sunshine_percent: List<Int> = [
  90, 100, 70, 95, 100, 60, 90, 100, 85, 15, 10, 5, 10, 20, 70, 100, 90, 100, 80, 100, 95,
]

fn main() {
  battery = Store {
    capacity: 6000,
    reserve: 300,
    losses: Losses { charging_ppm: 100_000, leak_ppm: 200 },
  }

  // Level 0 only keeps the clock running. The others take 1, 2, 3, 4 or 6 readings an hour.
  sensor = Device.new(battery, [2, 22, 42, 62, 82, 122])
  var planner = Planner.new(sensor, Forecaster.new(24), stored: 1500)

  Console.print("day   sun  level in each hour        stored  predicted at midnight")
  for day, percent in sunshine_percent {
    var levels = ""
    for clear_income in clear_day {
      level = planner.level()
      levels.add("{level}")

      // A real device would run for an hour here, and report what it measured.
      planner.report(income: clear_income * percent / 100, used: sensor.costs[level])
    }

    weather = "{column(day + 1, 3)} {column(percent, 4)}%"
    Console.print("{weather}  {levels}  {column(planner.stored, 6)}  {warning(planner.plan)}")
  }
}

fn warning(plan: Plan) -> Text {
  if plan.shortages().first() is some(first) { return "shortage in {first.slots_ahead} h" }
  if plan.spills().first() is some(first) { return "spill in {first.slots_ahead} h" }
  "-"
}

fn column(number: Int, width: Size) -> Text { "{number}".pad_start(width) }

// A slow model of learning and forecasting, which calls nothing of the package. It keeps no running
// averages, and works each answer out afresh from everything that was recorded.

import harvest { Amount, Count }

const max_amount = 1_000_000_000_000

// The model adds its floats in another order, so they may differ by this share of their size.
const rounding = 1e-12

pub data Sighting { time: Int, income: Amount }

// `now` counts every slot that has passed, whether it was recorded or skipped.
pub data History {
  cycle: Count,
  memory_cycles: Int,
  recent_slots: Int,
  lasting_slots: Int,
  max_boost_percent: Int,
  now: Int = 0,
  sightings: List<Sighting> = [],
}

pub fn History.record(edit self, income: Amount) {
  @sightings.push(Sighting { time: @now, income })
  @now += 1
}

pub fn History.skip(edit self, slots: Size) { @now += slots }

// Expects each unit to be forecast in the slot in which the expected income so far adds up to it.
// An income that's within a millionth of some whole units is expected to be just those.
pub fn History.expect_forecast(self, forecast: [Amount]) {
  usual_incomes = @usual_incomes()
  conditions = @conditions()
  var owed = 0.0, size = 0.0
  for ahead, promised in forecast {
    usual = usual_incomes[(@now + ahead) % @cycle]
    var expected = usual * (1.0 + (conditions - 1.0) * faded(@lasting_slots, ahead))
    if expected > 0.5 and (expected - expected.round()).abs() <= 1e-6 {
      expected = expected.round()
    }

    owed += expected - F64(promised)
    size += usual + expected

    // What's over the most that a slot can bring isn't carried forward.
    if promised == max_amount { owed = min(owed, 0.0) }
    expect -rounding * size <= owed < 1.0 + rounding * size
  }
}

pub fn History.usual_incomes(self) -> List<F64> {
  List.filled_by(@cycle, place => @usual(place, as_of: @now) else 0.0)
}

// The usual income at a place in the cycle, as it stood at the time `as_of`.
fn History.usual(self, place: Int, as_of: Int) -> F64? {
  incomes = @sightings
    .filter(seen => seen.time % @cycle == place and seen.time < as_of)
    .map(seen => F64(seen.income))
  if incomes.is_empty() { return none }

  // The first ones weigh the same, and every one after them makes all before it fade.
  equals = min(incomes.size, @memory_cycles)
  var usual = 0.0
  for at, income in incomes {
    usual += income / F64(equals) * faded(@memory_cycles, incomes.size - max(at + 1, equals))
  }

  usual
}

// How far recent slots were from what was usual at the time, against at least an average slot.
pub fn History.conditions(self) -> F64 {
  var surplus = 0.0, expected = 0.0
  for seen in @sightings {
    usual = @usual(seen.time % @cycle, as_of: seen.time) else continue
    weight = faded(@recent_slots, @now - 1 - seen.time)
    surplus += (F64(seen.income) - usual) * weight
    expected += usual * weight
  }

  evidence = max(expected, @usual_incomes().sum() / F64(@cycle))
  if evidence == 0.0 { return 1.0 }
  min(1.0 + surplus / evidence, F64(100 + @max_boost_percent) / 100.0)
}

// What's left after `steps`, of something that loses one part in `parts` at each.
fn faded(parts: Int, steps: Int) -> F64 { (F64(parts - 1) / F64(parts)).pow(F64(steps)) }

pub fn is_close(a: F64, b: F64, size: F64) -> Bool { (a - b).abs() <= rounding * size }

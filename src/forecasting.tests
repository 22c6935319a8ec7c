import codec

fn Forecaster.record_all(edit self, incomes: [Amount], times: Int = 1) {
  for _ in 0..times {
    for income in incomes { @record(income) }
  }
}

test "a slot that hasn't been seen is expected to bring nothing" {
  var forecaster = Forecaster.new(3)
  expect forecaster.forecast(3) == [0, 0, 0]
  forecaster.record(7)
  expect forecaster.forecast(6) == [0, 0, 7, 0, 0, 7]
}

test "a cycle that repeats is forecast exactly" (cycle: List<Amount>, learning: Learning) {
  if cycle.is_empty() { return }
  var forecaster = Forecaster.new(cycle.size, learning)
  forecaster.record_all(cycle, times: 3)
  expect forecaster.forecast(2 * cycle.size) == cycle + cycle
}

test "the usual income is a plain average at first, and then favors later cycles" {
  var forecaster = Forecaster.new(1, Learning { memory_cycles: 4 })
  forecaster.record_all([10, 20, 30, 60])
  expect forecaster.usual_incomes() == [30.0]
  forecaster.record(70)
  expect forecaster.usual_incomes() == [40.0]
}

test "the defaults are the ones that README.md states" {
  (cycle, recent_slots) = each((Count(24), Count(6)), (Count(25), Count(7)))
  stated = Learning {
    memory_cycles: 10,
    recent_slots,
    lasting_slots: cycle,
    max_boost_percent: 100,
  }

  var by_default = Forecaster.new(cycle), as_stated = Forecaster.new(cycle, stated)
  for slot in 0..12 * cycle {
    income = if slot % 50 == 49 { 90_000 } else { 1000 + slot * slot % 700 }
    by_default.record(income)
    as_stated.record(income)
    expect by_default.forecast(cycle) == as_stated.forecast(cycle)
  }
}

test "a dull morning lowers the forecast, and less so further ahead" {
  var forecaster = Forecaster.new(4, Learning { lasting_slots: 2 })
  forecaster.record_all([800, 800, 800, 800, 400])
  expect forecaster.conditions() == 0.5
  expect forecaster.forecast(3) == [400, 600, 700]
}

test "a cloudburst lifts the forecast only as far as it's allowed to" {
  (max_boost_percent, expected) = each((Size(0), 10), (Size(100), 20))
  var forecaster = Forecaster.new(8, Learning { max_boost_percent })
  forecaster.record_all([10], times: 8)
  forecaster.record(5000)
  expect forecaster.forecast(1)[0] == expected
}

test "a lasting rise is counted twice for a while, and more so in a longer cycle" {
  (cycle, expected) = each((Count(24), 300), (Count(4), 250))
  var forecaster = Forecaster.new(cycle)
  forecaster.record_all([100], times: cycle)
  forecaster.record_all([200], times: cycle)
  expect forecaster.forecast(1)[0] == expected
}

test "a glimmer at dawn says little about noon" {
  var forecaster = Forecaster.new(4)
  forecaster.record_all([0, 1, 1000, 0, 0, 3])
  expect forecaster.forecast(1) == [1007]
}

test "a trickle of less than a unit a slot still adds up" {
  var forecaster = Forecaster.new(1, Learning { max_boost_percent: 0 })
  forecaster.record_all([0, 0, 0, 1])
  expect forecaster.forecast(8) == [0, 0, 0, 1, 0, 0, 0, 1]
}

test "a trickle adds up even if it's all but nothing, or a small part on top of whole units" {
  (income, slots) = each((F64(2).powi(-21), 1 << 21), (100.0 + F64(2).powi(-16), 1 << 16))
  forecaster = Forecaster { learning: Learning {}, pattern: [Usual { income, cycles: 1 }] }
  forecast = forecaster.forecast(slots)
  expect forecast.find_where(amount => F64(amount) > income) == slots - 1
}

test "skipped slots keep the pattern and the place in the cycle, and conditions lapse" {
  var forecaster = Forecaster.new(4, Learning { recent_slots: 3 })
  forecaster.record_all([80, 20, 30, 40, 0])
  forecaster.skip(4_000_000_001)
  expect forecaster.slot == 2
  expect forecaster.forecast(4) == [30, 40, 40, 20]
}

test "conditions stay between nothing and the boost's limit" (incomes: List<Amount>) {
  var forecaster = Forecaster.new(each(1, 2, 5))
  for income in incomes {
    forecaster.record(income)
    expect 0.0 <= forecaster.conditions() <= 2.0
  }
}

test "income is learned again after a drought long enough to wipe out the pattern" {
  var forecaster = Forecaster.new(2)
  forecaster.record_all([max_amount, 0])
  forecaster.record_all([0, 0], times: 10_000)
  expect forecaster.forecast(2) == [0, 0]
  forecaster.record_all([0, 100], times: 60)
  expect forecaster.forecast(2) == [0, 99]
}

// Saves a forecaster, overwrites its one usual income, and reads it back.
fn restored_with(usual_income: F64) -> Forecaster? {
  var forecaster = Forecaster.new(1)
  forecaster.record(9)
  saved = bytes.encode(forecaster).replace(F64(9).bits().le_bytes(), usual_income.bits().le_bytes())
  bytes.try_decode<Forecaster>(saved)
}

test "a saved forecaster with an impossible income is refused" {
  expect restored_with(8.0) is some(restored) and restored.forecast(1) == [8]
  expect restored_with(each(-1.0, 2e12, F64.infinity(), 0.0 / 0.0)) is none
}

test "a forecaster that an earlier version saved is read back" {
  // It has 3 slots and `recent_slots: 2`, and had recorded 0, 80, 40, 0 and 40.
  hex = "85e4375338c86014867cb50284ab040a4d528febb10a02e01864e20000000000004440a302c588ec"
    + "f0e2000000000000000002e20000000000004e4002e2000000000000444001e20000000000005440"
  saved = codec.from_hex(hex) else panic("it's hex")
  restored = bytes.try_decode<Forecaster>(saved) else panic("the sample was refused")
  expect restored.slot == 2 and restored.learning == Learning { recent_slots: 2 }
  expect restored.usual_incomes() == [0.0, 60.0, 40.0] and restored.conditions() == 0.5
  expect restored.forecast(3) == [20, 0, 46]
}

fn Forecaster.expect_to_carry_on(edit self, income: Amount, gap: Size) {
  for _ in 0..3 {
    expect 0.0 <= @conditions() <= 1.0 + F64(@learning.max_boost_percent) / 100.0
    expect @forecast(5).size == 5
    @record(income)
    @skip(gap)
  }
}

// A saved forecaster is read back if it fits the type, even if no run could have led to it.
test "any forecaster that can be read back carries on" (
  saved: Forecaster,
  income: Amount,
  gap: Size,
) {
  var forecaster = copy saved
  forecaster.expect_to_carry_on(income, gap)
}

test "a forecaster whose numbers are at their limits carries on" {
  tiny = F64.from_bits(1)
  most = Count(1 << 56)
  count = each(Count(1), most)
  var forecaster = Forecaster {
    learning: Learning {
      memory_cycles: count,
      recent_slots: count,
      lasting_slots: count,
      max_boost_percent: most,
    },
    pattern: [Usual { income: each(0.0, tiny, 0.3, F64(max_amount)), cycles: each(Size(0), most) }],
    recent_income: each(0.0, F64.max_value()),
    recent_usual: each(0.0, tiny, F64.max_value()),
  }

  forecaster.expect_to_carry_on(each(0, max_amount), each(Size(0), most))
}

// Learns the usual income of each slot in a cycle, and scales it by recent conditions.
//
// Averages are floats, since one kept in whole units stops moving once it's within a few units of
// the truth. Forecasts leave here in whole units.

import bytes { Bytes }
import ./storage { Amount, max_amount }

pub type Count = Int where 1 <= it <= 1 << 56

// An income that's this close to whole counts as whole. No device would miss so small a part.
const negligible_units = 1e-6

// An average stops moving once its step is too small to count. That leaves it short of the truth by
// at most about this share of itself, for each value that it remembers.
const error_share_per_value = 2.0 * F64.epsilon()

// That estimate leaves out the rounding in a forecast's own arithmetic. This is a margin for it,
// and is still only one unit of the largest amount.
const least_error_share = 1e-12

// This keeps a setting that means "remember for ever" from blurring the forecast.
const greatest_error_share = 1e-9

pub data Learning {
  // A slot's usual income is its plain average until it has been seen this many times. From then
  // on, each cycle has a weight of one in this many, so the pattern follows the seasons.
  memory_cycles: Count = 10,
  // About how many past slots make up recent conditions. By default, a quarter of a cycle.
  recent_slots: Count? = none,
  // About how many slots conditions take to fade back to usual. By default, a cycle.
  lasting_slots: Count? = none,
  // How far above usual good conditions may lift a forecast. Without a limit, one cloudburst would
  // promise a flood.
  max_boost_percent: Size = 100,
}

// These ranges refuse a saved forecaster whose numbers would spoil every later forecast.
type Average = F64 where 0.0 <= it <= F64(max_amount)
type Total = F64 where 0.0 <= it <= F64.max_value()

// `cycles` is how many observations `income` stands for, up to `memory_cycles`.
data Usual { income: Average = 0.0, cycles: Size = 0 }

pub type Forecaster {
  learning: Learning,
  pattern: List<Usual>,
  // The place in the cycle of the next slot to be recorded.
  pub readonly slot: Size = 0,
  // Fading totals of what recent slots brought, and of what they usually bring. Comparing totals,
  // and not each slot's ratio, keeps the night and a dim dawn from counting as much as noon.
  recent_income: Total = 0.0,
  recent_usual: Total = 0.0,
} where slot < pattern.size
  claim every method {
    @learning == old @learning and @pattern.size == old @pattern.size
  }

// A device that may lose power can save what it has learned.
pub Forecaster is Bytes

// Starts at slot 0 of the cycle. A slot is expected to bring nothing until it has been recorded.
pub fn Forecaster.new(slots_per_cycle: Count, learning: Learning = Learning {}) -> Forecaster {
  claim result.slots_per_cycle() == slots_per_cycle and result.slot == 0
  claim result.learning == learning

  Forecaster { learning, pattern: List.filled(slots_per_cycle, Usual {}) }
}

pub fn Forecaster.slots_per_cycle(self) -> Count { @pattern.size }

// The usual income of each slot, from slot 0 of the cycle.
pub fn Forecaster.usual_incomes(self) -> List<F64> { @pattern.map(usual => usual.income) }

// Learns from the slot that has just ended, and moves on to the next.
pub fn Forecaster.record(edit self, income: Amount) {
  claim @slot == (old @slot + 1) % @pattern.size
  claim every other in 0..@pattern.size {
    other == old @slot or identical(@pattern[other], (old @pattern)[other])
  }

  slot = @slot
  @skip(1)

  edit usual = @pattern[slot]
  if usual.cycles > 0 {
    @recent_income += F64(income)
    @recent_usual += usual.income
  }

  usual.cycles = min(usual.cycles + 1, @learning.memory_cycles)
  usual.income += (F64(income) - usual.income) / F64(usual.cycles)
}

// Moves past slots whose income isn't known, without learning from them.
pub fn Forecaster.skip(edit self, slots: Size) {
  claim @slot == (old @slot + slots) % @pattern.size
  claim identical(@pattern, old @pattern)

  weight = kept_each_slot(@recent_slots()).pow(F64(slots))
  @recent_income *= weight
  @recent_usual *= weight
  @slot = (@slot + slots) % @pattern.size
}

fn Forecaster.recent_slots(self) -> Count { @learning.recent_slots else @pattern.size.ceil_div(4) }

// Recent income as a multiple of the usual, so 0.5 means half as much.
pub fn Forecaster.conditions(self) -> F64 {
  // Evidence that's worth less than an average slot only counts in part, so that what was seen
  // before a long night doesn't rule the next morning.
  average_slot = @pattern.sum(usual => usual.income) / F64(@pattern.size)
  evidence = max(@recent_usual, average_slot)
  if evidence == 0.0 { return 1.0 }

  1.0 + min((@recent_income - @recent_usual) / evidence, F64(@learning.max_boost_percent) / 100.0)
}

// The expected income of each of the coming slots. One that's all but whole counts as whole. Other
// parts of a unit are carried forward, so that a trickle adds up.
pub fn Forecaster.forecast(self, slots: Size) -> List<Amount> {
  claim result.size == slots

  fade = kept_each_slot(@learning.lasting_slots else @pattern.size)
  error_share = @error_share()
  var incomes = List<Amount>(), departure = @conditions() - 1.0, fraction = 0.0
  for ahead in 0..slots {
    usual = @pattern[(@slot + ahead) % @pattern.size].income
    expected = settled(usual * (1.0 + departure), error_share) + fraction
    whole = expected.floor()
    incomes.push(whole.to_int_clamped(0, max_amount))  // No slot can be reported as bringing more.
    fraction = expected - whole
    departure *= fade
  }

  incomes
}

// An average only approaches a steady income. So one that's all but whole counts as whole, or
// rounding down would lose a unit for ever. One that's all but nothing may be a trickle.
fn settled(income: F64, error_share: F64) -> F64 {
  nearest = income.round()
  is_all_but_whole = (income - nearest).abs() <= max(negligible_units, error_share * income)
  if is_all_but_whole and nearest > 0.0 { nearest } else { income }
}

// How far an expected income may be from the truth, as a share of it, just from being a float.
fn Forecaster.error_share(self) -> F64 {
  remembered = F64(@learning.memory_cycles + @recent_slots())
  (error_share_per_value * remembered).clamp(least_error_share, greatest_error_share)
}

// The share that's left after one slot, of something that lasts about `slots`.
fn kept_each_slot(slots: Count) -> F64 { 1.0 - 1.0 / F64(slots) }

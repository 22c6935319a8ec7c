// A slow model of plans, which is written from the spec and calls nothing of the package.

import harvest { Amount, CarryOver, Prediction, Store }

pub data World {
  store: Store,
  costs: List<Amount>,
  stored: Int,
  incomes: List<Amount>,
  carry_over: CarryOver,
  // A repeating row for each level, and the place in it of the first slot.
  cushions: List<List<Int>> = [],
  start: Int = 0,
}

pub data Outcome { after: Int, lost: Int, spill: Int, shortage: Int }

pub fn World.outcome(self, stored: Int, income: Int, demand: Int) -> Outcome {
  surplus = income - demand
  lost = min((stored * @store.losses.leak_ppm).ceil_div(1_000_000) + @store.losses.drain, stored)
    + (max(surplus, 0) * @store.losses.charging_ppm).ceil_div(1_000_000)

  balance = stored + surplus - lost
  spill = max(balance - @store.capacity, 0)
  shortage = max(-balance, 0)
  Outcome { after: balance + shortage - spill, lost, spill, shortage }
}

pub fn World.outcomes(self, levels: [Size]) -> List<Outcome> {
  var outcomes = List<Outcome>(), stored = @stored
  for at, level in levels {
    outcome = @outcome(stored, @incomes[at], @costs[level])
    outcomes.push(outcome)
    stored = outcome.after
  }

  outcomes
}

pub fn World.is_affordable(self, levels: [Size]) -> Bool {
  @spares_reserve(levels) and @spares_carry_over(levels) and @spares_cushions(levels)
}

// A slot may only end badly if it does nothing optional, and would have ended just as badly with
// nothing optional before it.
fn World.spares_reserve(self, levels: [Size]) -> Bool {
  frugal = @outcomes(List.filled(levels.size, Size(0)))
  for at, outcome in @outcomes(levels) {
    ends_badly = outcome.shortage > 0 or outcome.after < @store.reserve
    is_worse = outcome.after < frugal[at].after or outcome.shortage > frugal[at].shortage
    if ends_badly and (levels[at] > 0 or is_worse) { return false }
  }

  true
}

// The carry-over may only be missed if the levels that mustn't spend it had no part in that.
fn World.spares_carry_over(self, levels: [Size]) -> Bool {
  last = levels.size - 1
  capped: List<Size> = levels.map(level => min(level, @carry_over.spend_up_to_level))
  left = @outcomes(levels)[last].after
  left >= @carry_over.amount
    or (levels[last] == capped[last] and left == @outcomes(capped)[last].after)
}

// A slot may only end short of a level's cushion if it's at that level or lower, and would have
// ended no better if every earlier slot had been too.
fn World.spares_cushions(self, levels: [Size]) -> Bool {
  outcomes = @outcomes(levels)
  for level in 0..@cushions.size {
    capped = @outcomes(levels.map(planned => Size(min(planned, level))))
    for at, outcome in outcomes {
      is_worse = outcome.after < capped[at].after or outcome.shortage > capped[at].shortage
      if outcome.after < @cushion_after(level, at) and (levels[at] > level or is_worse) {
        return false
      }
    }
  }

  true
}

pub fn World.cushion_after(self, level: Int, at: Int) -> Int {
  row = @cushions[level]
  row[(@start + at + 1) % row.size]
}

pub fn World.warnings(self, levels: [Size], level: Int) -> List<Prediction> {
  var warnings = List<Prediction>()
  for slots_ahead, outcome in @outcomes(levels) {
    amount = @cushion_after(level, slots_ahead) - outcome.after
    if amount > 0 { warnings.push(Prediction { slots_ahead, amount }) }
  }

  warnings
}

// Tries each raise by running the whole plan again.
pub fn World.slow_levels(self) -> List<Size> {
  @share_out(List.filled(@incomes.size, Size(0)), (levels, _, _) => @is_affordable(levels))
}

// Raises slots in the usual order. `allows` is asked of the levels with a slot raised, and is also
// given that slot and the level that it had.
pub fn World.share_out(
  self,
  take levels: List<Size>,
  allows: fn([Size], Size, Size) -> Bool,
) -> List<Size> {
  for level in 1..@costs.size {
    if level == 1 or @leaks_a_quarter() {
      for at in 0..levels.size {
        if levels[at] >= level { continue }
        previous = replace(edit levels[at], level)
        if not allows(levels, at, previous) or @borrows_carry_over(levels, at) {
          levels[at] = previous
        }
      }
    }

    for at in reverse 0..levels.size {
      if levels[at] >= level { continue }
      previous = replace(edit levels[at], level)
      if not allows(levels, at, previous) { levels[at] = previous }
    }
  }

  levels
}

// Whether the leak would take at least a quarter of what's stored, over the plan's length.
fn World.leaks_a_quarter(self) -> Bool {
  var leaked = 0.0
  for _ in @incomes { leaked += (1.0 - leaked) * F64(@store.losses.leak_ppm) / 1e6 }
  leaked >= 0.25
}

fn World.every_schedule(self) -> List<List<Size>> {
  List.filled_by(@costs.size.pow(@incomes.size), number => {
    List.filled_by(@incomes.size, at => Size(number / @costs.size.pow(at) % @costs.size))
  })
}

pub fn World.expect_no_better_schedule(self, levels: [Size]) {
  expect @is_affordable(levels)
  for rival in @every_schedule().filter(schedule => @is_affordable(schedule)) {
    expect rival.sorted()[0] <= levels.sorted()[0]
    for at, level in levels {
      if rival[at] > level { expect lowers_a_slot_to(level, levels, rival) }
    }
  }
}

// Whether the rival lowers some slot to `level` or less.
fn lowers_a_slot_to(level: Size, levels: [Size], rival: [Size]) -> Bool {
  for at, lowered in rival {
    if lowered < levels[at] and lowered <= level { return true }
  }

  false
}

// Whether a slot ends below the carry-over, at a level that mayn't spend it.
pub fn World.borrows_carry_over(self, levels: [Size], at: Int) -> Bool {
  levels[at] > @carry_over.spend_up_to_level and @outcomes(levels)[at].after < @carry_over.amount
}

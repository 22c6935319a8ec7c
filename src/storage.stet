// What one slot does to a store, in whole units.

must only panic explicitly

const million = 1_000_000

// This lets an amount be multiplied by a share in 64 bits.
internal const max_amount = 1_000_000_000_000

// Whole units of supply, such as millijoules or milliliters.
pub type Amount = Int where 0 <= it <= max_amount

// A balance to reach. One below 0 allows a shortage of that much.
internal type Goal = Int where -max_amount <= it <= max_amount

// A share in parts per million, so 10_000 is 1%.
pub type Ppm = Int where 0 <= it <= million

// A share that comes to part of a unit is rounded up, so that a plan never counts on that unit.
pub data Losses {
  // The share of a slot's unused income that's lost on its way into the store.
  charging_ppm: Ppm = 0,
  // The share of the store's contents that's lost in each slot, as by self-discharge.
  leak_ppm: Ppm = 0,
  // A fixed amount that the store also loses in each slot while it has any, as by evaporation.
  drain: Amount = 0,
}

// A battery, a tank or the like. Only essential activity may draw on its reserve.
pub data Store { capacity: Amount, reserve: Amount = 0, losses: Losses = Losses {} }

// The accounts of one slot.
pub data Flow {
  before: Amount,
  income: Amount,
  used: Amount,
  lost: Size,
  // Income that the store had no room for.
  spill: Amount,
  after: Amount,
  // Demand that couldn't be met. It isn't part of `used`.
  shortage: Amount,
}

// Works out a slot that starts with `before` in the store. Demand is met from income first, and
// then from what the store has left after its leak and drain.
pub fn Store.flow(self, before: Amount, income: Amount, demand: Amount) -> Flow {
  require before <= @capacity

  claim result.before == before and result.income == income
  claim @is_sound(result, demand)
  claim result.lost
    == min((before * @losses.leak_ppm).ceil_div(1_000_000) + @losses.drain, before)
      + (max(income - demand, 0) * @losses.charging_ppm).ceil_div(1_000_000)

  left = @losses.left_of(before)
  gain = @losses.gain(income, demand)
  balance = left + gain
  shortage = max(-balance, 0)
  Flow {
    before,
    income,
    used: demand - shortage,
    lost: (before - left) + (income - demand - gain),
    spill: max(balance - @capacity, 0),
    after: balance.clamp(0, @capacity),
    shortage,
  }
}

// No unit appears or vanishes, only a full store spills, and only an empty one runs short.
pub spec fn Store.is_sound(self, flow: Flow, demand: Amount) -> Bool {
  flow.after == flow.before + flow.income - flow.used - flow.lost - flow.spill
    and flow.used + flow.shortage == demand
    and flow.after + flow.spill - flow.shortage == @balance(flow.before, flow.income, demand)
    and flow.before <= @capacity
    and flow.after <= @capacity
    and (flow.spill == 0 or flow.after == @capacity)
    and (flow.shortage == 0 or flow.after + flow.spill == 0)
}

// How well a slot ends: what it leaves in the store, or below 0, how far it runs short.
pub spec fn Flow.net(self) -> Int { @after - @shortage }

// Where a slot would leave a store that had no top or bottom. Below 0 is a shortage, and above the
// capacity is a spill.
internal fn Store.balance(self, before: Amount, income: Amount, demand: Amount) -> Int {
  @losses.left_of(before) + @losses.gain(income, demand)
}

// The least that a slot can start with and still have a balance of `goal`, or none if even a full
// store isn't enough.
internal fn Store.least_before(self, income: Amount, demand: Amount, goal: Goal) -> Amount? {
  claim if result is some(least) { least <= @capacity }
  claim every before: Amount {
    if before <= @capacity {
      (@balance(before, income, demand) >= goal) == (result is some(least) and least <= before)
    }
  }

  wanted = goal - @losses.gain(income, demand)
  if wanted <= 0 { return 0 }
  if @losses.leak_ppm == million { return none }

  least = ((wanted + @losses.drain) * million).ceil_div(million - @losses.leak_ppm)
  if least <= @capacity { least } else { none }
}

// Whether the leak alone would take at least a quarter of what's stored, over this many slots. The
// drain doesn't count, since it takes as much from a low store as from a full one.
internal fn Losses.leak_fast(self, slots: Size) -> Bool {
  (F64(million - @leak_ppm) / F64(million)).pow(F64(slots)) <= 0.75
}

// What remains of a stored amount after one slot's leak and drain.
fn Losses.left_of(self, stored: Amount) -> Amount {
  claim result <= stored

  max(less_share(stored, @leak_ppm) - @drain, 0)
}

// What a slot adds to the store, which is negative if it draws on it.
fn Losses.gain(self, income: Amount, demand: Amount) -> Int {
  claim min(income - demand, 0) <= result <= income - demand

  if income > demand { less_share(income - demand, @charging_ppm) } else { income - demand }
}

fn less_share(amount: Amount, share: Ppm) -> Amount {
  claim result <= amount

  amount * (million - share) / million
}

// Terms for claims about what would be stored, if the slots ran at other levels than a plan's.

part of planning

// What's in the store as a slot starts, if every slot runs at `level`.
spec fn Problem.steady_store(self, level: Int, at: Int) -> Amount {
  require 0 <= level < @device.costs.size, 0 <= at <= @incomes.size

  claim result <= @device.store.capacity

  if at == 0 { return @stored }
  store = @device.store
  store.balance(@steady_store(level, at - 1), @incomes[at - 1], @device.costs[level])
    .clamp(0, store.capacity)
}

spec fn Problem.steady_balance(self, level: Int, at: Int) -> Int {
  require 0 <= level < @device.costs.size, 0 <= at < @incomes.size

  @device.store.balance(@steady_store(level, at), @incomes[at], @device.costs[level])
}

// What's in the store as a slot starts, if no slot goes above the level `cap`.
spec fn Problem.capped_store(self, slots: [Slot], cap: Int, at: Int) -> Amount {
  require @adds_up(slots), cap >= 0, 0 <= at <= slots.size

  claim result <= @device.store.capacity

  if at == 0 { return @stored }
  store = @device.store
  store.balance(
    @capped_store(slots, cap, at - 1),
    @incomes[at - 1],
    @capped_cost(slots[at - 1], cap),
  ).clamp(0, store.capacity)
}

spec fn Problem.capped_balance(self, slots: [Slot], cap: Int, at: Int) -> Int {
  require @adds_up(slots), cap >= 0, 0 <= at < slots.size

  @device.store.balance(@capped_store(slots, cap, at), @incomes[at], @capped_cost(slots[at], cap))
}

spec fn Problem.capped_cost(self, slot: Slot, cap: Int) -> Amount {
  require slot.level < @device.costs.size, cap >= 0

  @device.costs[min(slot.level, cap)]
}

// A schedule that runs its first `slots` at `level`. The others run at `rest`, or at their level in
// `usual` if that's lower.
spec data Burst { level: Size, slots: Size, rest: Size, usual: [Slot] = [] }

spec fn Burst.level_at(self, at: Int) -> Size {
  if at < @slots { @level } else { @rest_at(at) }
}

spec fn Burst.rest_at(self, at: Int) -> Size {
  if 0 <= at < @usual.size { min(@usual[at].level, @rest) } else { @rest }
}

// What's in the store as a slot of the burst starts.
spec fn Problem.burst_store(self, burst: Burst, at: Int) -> Amount {
  require burst.rest <= burst.level < @device.costs.size, 0 <= at <= @incomes.size

  claim result <= @device.store.capacity

  if at == 0 { return @stored }
  store = @device.store
  cost = @device.costs[burst.level_at(at - 1)]
  store.balance(@burst_store(burst, at - 1), @incomes[at - 1], cost).clamp(0, store.capacity)
}

spec fn Problem.burst_balance(self, burst: Burst, at: Int) -> Int {
  require burst.rest <= burst.level < @device.costs.size, 0 <= at < @incomes.size

  @device.store.balance(@burst_store(burst, at), @incomes[at], @device.costs[burst.level_at(at)])
}

// Every slot would leave the floor of the burst's higher level.
spec fn Problem.can_afford(self, burst: Burst) -> Bool {
  burst.rest <= burst.level < @device.costs.size
    and every at in 0..@incomes.size { @burst_balance(burst, at) >= @floor(at, burst.level) }
}

// Running at `level` in every slot would leave each slot's floor in the store.
spec fn Problem.can_keep_up(self, level: Int) -> Bool {
  require 0 <= level < @device.costs.size

  every at in 0..@incomes.size { @steady_balance(level, at) >= @floor(at, level) }
}

// The level below could be kept up throughout. Raising just the first slot from there would leave
// each slot's floor in the store, and wouldn't borrow a carry-over that `level` mayn't spend.
spec fn Problem.can_rise_now(self, level: Size) -> Bool {
  if not (1 <= level < @device.costs.size) or @incomes.is_empty() { return false }
  eager = Burst { level, slots: 1, rest: level - 1 }
  (level == 1 or @can_keep_up(level - 1))
    and (@carry_over.spend_up_to_level >= level or @burst_balance(eager, 0) >= @carry_over.amount)
    and @can_afford(eager)
}

// The first slots could run at `level`, if the others gave up all that a hold may take.
spec fn Problem.can_afford_hold(self, usual: [Slot], level: Size, count: Size) -> Bool {
  usual.min_by(slot => slot.level) is some(weakest)
    and @can_afford(Burst { level, slots: count, rest: spared_level(weakest.level, level), usual })
}

// The slot would leave enough, if it and all before it ran at `level`.
spec fn Problem.can_hold(self, level: Size, must_leave: [Amount], at: Int) -> Bool {
  require level < @device.costs.size, 0 <= at < must_leave.size == @incomes.size

  @steady_balance(level, at) >= max(@floor(at, level), must_leave[at])
}

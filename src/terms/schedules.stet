// Terms for claims about schedules. A schedule is a level for each slot, which the device may or
// may not be able to afford.

part of planning

spec fn Problem.is_schedule(self, levels: [Size]) -> Bool {
  levels.size == @incomes.size and every level in levels { level < @device.costs.size }
}

// What's in the store as a slot starts, if the slots run at these levels.
spec fn Problem.store_under(self, levels: [Size], at: Int) -> Amount {
  require @is_schedule(levels), 0 <= at <= levels.size

  claim result <= @device.store.capacity

  if at == 0 { return @stored }
  store = @device.store
  store.balance(@store_under(levels, at - 1), @incomes[at - 1], @device.costs[levels[at - 1]])
    .clamp(0, store.capacity)
}

spec fn Problem.balance_under(self, levels: [Size], at: Int) -> Int {
  require @is_schedule(levels), 0 <= at < levels.size

  @device.store.balance(@store_under(levels, at), @incomes[at], @device.costs[levels[at]])
}

// Every slot is at `level`.
spec fn Problem.steady(self, level: Size) -> [Size] { @incomes.map(_ => level) }

spec fn levels_of(slots: [Slot]) -> [Size] { slots.map(slot => slot.level) }

// The plan's levels, with none above `cap`.
spec fn capped(slots: [Slot], cap: Size) -> [Size] { slots.map(slot => Size(min(slot.level, cap))) }

// The first `count` slots are at `level`, and the others are as in `base`.
spec fn burst(base: [Size], level: Size, count: Size) -> [Size] {
  range_list(0, base.size).map(at => if at < count { level } else { base[at] })
}

// Every slot would leave the floor of `level`.
spec fn Problem.can_afford(self, levels: [Size], level: Size) -> Bool {
  @is_schedule(levels)
    and every at in 0..levels.size { @balance_under(levels, at) >= @floor(at, level) }
}

spec fn Problem.can_keep_up(self, level: Size) -> Bool { @can_afford(@steady(level), level) }

// The level below could be kept up throughout. Raising just the first slot from there would leave
// each slot's floor in the store, and wouldn't borrow a carry-over that `level` mayn't spend.
spec fn Problem.can_rise_now(self, level: Size) -> Bool {
  if not (1 <= level < @device.costs.size) or @incomes.is_empty() { return false }
  eager = burst(@steady(level - 1), level, 1)
  (level == 1 or @can_keep_up(level - 1))
    and @can_afford(eager, level)
    and (@carry_over.spend_up_to_level >= level or @balance_under(eager, 0) >= @carry_over.amount)
}

// The first slots could run at `level`, if the others gave up all that a hold may take.
spec fn Problem.can_afford_hold(self, usual: [Slot], level: Size, count: Size) -> Bool {
  usual.min_by(slot => slot.level) is some(weakest)
    and @can_afford(burst(capped(usual, spared_level(weakest.level, level)), level, count), level)
}

// At `level`, the first `count` slots would leave its floor. So would the later ones, or else they
// would end no worse than they do in `base`.
spec fn Problem.can_hold(self, base: [Slot], level: Size, count: Size) -> Bool {
  require @adds_up(base), level < @device.costs.size

  every at, slot in base {
    floor = @floor(at, level)
    @balance_under(burst(levels_of(base), level, count), at)
      >= if at < count { floor } else { min(floor, slot.flow.net()) }
  }
}

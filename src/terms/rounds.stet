// Terms for claims about a round: what it starts from, what it works out, and what it may change.

part of planning

// From the round's first slot on, the plan owes nothing to levels above its `floor_level`.
spec fn Problem.suits(self, round: Round, slots: [Slot]) -> Bool {
  require @adds_up(slots)

  round.level <= round.floor_level < @device.costs.size
    and @has_recovered(slots, round.floor_level, round.from)
}

spec fn Problem.has_recovered(self, slots: [Slot], level: Size, from: Size) -> Bool {
  require @adds_up(slots)

  from <= slots.size
    and (from == slots.size
      or @stored_before(slots, from) == @store_under(capped(slots, level), from))
    and every at in from..slots.size { slots[at].level <= level }
}

spec fn Round.only_raises(self, slots: [Slot], raised: [Slot]) -> Bool {
  raised.size == slots.size
    and every at, slot in slots { slot.level <= raised[at].level <= max(slot.level, @level) }
}

// Each slot has risen and leaves its floor, or has stayed and is no further below that.
spec fn Problem.is_safe_raise(self, slots: [Slot], raised: [Slot], round: Round) -> Bool {
  raised.size == slots.size
    and every at, slot in slots { @is_safe_raise_at(slot, raised[at], at, round) }
}

spec fn Problem.is_safe_raise_at(self, slot: Slot, raised: Slot, at: Size, round: Round) -> Bool {
  floor = @floor(at, round.floor_level)
  (raised.level == round.level and round.covers(at, slot) and raised.flow.net() >= floor)
    or (raised.level == slot.level and raised.flow.net() >= min(floor, slot.flow.net()))
}

// What `must_leave` works out. No slot is asked for more than it leaves already.
spec fn Problem.are_least_to_leave(self, amounts: [Amount], slots: [Slot], level: Size) -> Bool {
  require @adds_up(slots)

  amounts.size == slots.size
    and every at in 0..slots.size { @is_least_to_leave(amounts, slots, level, at) }
}

spec fn Problem.is_least_to_leave(
  self,
  amounts: [Amount],
  slots: [Slot],
  level: Size,
  at: Int,
) -> Bool {
  require @adds_up(slots), amounts.size == slots.size, 0 <= at < slots.size

  amounts[at] <= slots[at].flow.after
    and if at + 1 == slots.size {
      amounts[at] == 0
    } else {
      @is_least_to_stay(at + 1, slots[at + 1], level, amounts[at], amounts[at + 1])
    }
}

// A slot that keeps its level ends well enough, and leaves `next_need`, just if it starts with
// `need`.
spec fn Problem.is_least_to_stay(
  self,
  at: Int,
  slot: Slot,
  level: Size,
  need: Amount,
  next_need: Amount,
) -> Bool {
  require 0 <= at < @incomes.size, slot.level < @device.costs.size

  store = @device.store
  every before: Amount {
    balance = store.balance(before, @incomes[at], @device.costs[slot.level])
    is_enough = balance >= min(@floor(at, level), slot.flow.net()) and max(balance, 0) >= next_need
    before > store.capacity or is_enough == (before >= need)
  }
}

// At `level`, each of the first `count` slots would leave its floor and what it must for the
// others.
spec fn Problem.leave_enough(self, level: Size, must_leave: [Amount], count: Int) -> Bool {
  require level < @device.costs.size, count <= must_leave.size == @incomes.size

  every at in 0..count {
    @balance_under(@steady(level), at) >= max(@floor(at, level), must_leave[at])
  }
}

// What `raise_late` knows of a slot once it has chosen its level: if the slot starts with `need`,
// it ends well enough, and leaves `next_need` for the next.
spec fn Problem.is_safe_choice(
  self,
  at: Size,
  slot: Slot,
  round: Round,
  chosen: Int,
  need: Amount,
  next_need: Amount,
) -> Bool {
  require at < @incomes.size

  if not (0 <= chosen < @device.costs.size) { return false }
  balance = @device.store.balance(need, @incomes[at], @device.costs[chosen])
  floor = @floor(at, round.floor_level)
  next_need <= balance.clamp(0, @device.store.capacity)
    and ((chosen == round.level and round.covers(at, slot) and balance >= floor)
      or (chosen == slot.level and balance >= min(floor, slot.flow.net())))
}

// Terms for claims about which slots work, and which are idle.

part of planning

// Each slot works exactly if it could afford to, were the earlier ones that work all at level 1.
spec fn Problem.works_when_it_can(self, slots: [Slot]) -> Bool {
  require @adds_up(slots)

  every at, slot in slots {
    (slot.level > 0) == @can_work_from(at, @store_under(capped(slots, 1), at))
  }
}

// At level 1 the slot would leave its floor, and enough for the later ones to run at level 0.
spec fn Problem.can_work_from(self, at: Int, stored: Amount) -> Bool {
  require 0 <= at < @incomes.size

  if @device.costs.size == 1 { return false }
  balance = @device.store.balance(stored, @incomes[at], @device.costs[1])
  balance >= @floor(at, 1) and @can_idle_from(at + 1, balance.clamp(0, @device.store.capacity))
}

// At level 0, each slot from here on would leave level 1's floor, or end no worse than if no slot
// had worked.
spec fn Problem.can_idle_from(self, at: Int, stored: Amount) -> Bool {
  require 0 <= at <= @incomes.size
  decreases @incomes.size - at

  if at == @incomes.size { return true }
  balance = @device.store.balance(stored, @incomes[at], @device.costs[0])
  balance >= min(@floor(at, 1), @balance_under(@steady(0), at))
    and @can_idle_from(at + 1, balance.clamp(0, @device.store.capacity))
}

spec fn differ_only_in_spendable_carry_over(one: Problem, other: Problem) -> Bool {
  one.device == other.device
    and one.stored == other.stored
    and one.incomes == other.incomes
    and one.cushions == other.cushions
    and one.start == other.start
    and min(one.carry_over.spend_up_to_level, other.carry_over.spend_up_to_level) >= 1
}

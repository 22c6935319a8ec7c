// Terms for claims about a plan: that its accounts add up, and that it's safe to run.

part of planning

// The proofs of the rules start from this.
spec fn Inputs.problem(self) -> Problem {
  Inputs { device, stored, incomes, carry_over, cushions, start, .. } = self
  Problem { device, stored, incomes, carry_over, cushions, start }
}

// There's a slot for each income, which starts where the last one ended and has sound accounts.
spec fn Problem.adds_up(self, slots: [Slot]) -> Bool {
  slots.size == @incomes.size and every at in 0..slots.size { @slot_adds_up(slots, at) }
}

spec fn Problem.slot_adds_up(self, slots: [Slot], at: Int) -> Bool {
  require 0 <= at < slots.size <= @incomes.size

  slot = slots[at]
  slot.level < @device.costs.size
    and slot.flow.before == @stored_before(slots, at)
    and slot.flow.income == @incomes[at]
    and @device.store.is_sound(slot.flow, @device.costs[slot.level])
}

spec fn Problem.stored_before(self, slots: [Slot], at: Int) -> Amount {
  require 0 <= at <= slots.size

  if at == 0 { @stored } else { slots[at - 1].flow.after }
}

// The largest of the reserve, the lower levels' cushions and, at the end of the plan, a carry-over
// that the level mayn't spend. A floor that was too high would excuse an idle plan.
spec fn Problem.floor(self, at: Int, level: Int) -> Amount {
  always = max(@device.store.reserve, @cushions.largest_below(level, @start + at + 1))
  is_saving = at == @incomes.size - 1 and level > @carry_over.spend_up_to_level
  if is_saving { max(always, @carry_over.amount) } else { always }
}

// No level spends what it mayn't, in its own slot or a later one.
spec fn Problem.is_safe(self, slots: [Slot]) -> Bool {
  opaque

  require @adds_up(slots)

  @spares_reserve(slots)
    and @optional_slots_leave_floors(slots)
    and @spares_carry_over(slots)
    and @spares_cushions(slots)
}

// A slot ends short or below the reserve only if it does nothing optional, and would have ended no
// better with nothing optional before it.
spec fn Problem.spares_reserve(self, slots: [Slot]) -> Bool {
  slots.size == @incomes.size and every at, slot in slots {
    slot.flow.net() >= @device.store.reserve
      or (slot.level == 0 and slot.flow.net() >= @balance_under(@steady(0), at))
  }
}

spec fn Problem.optional_slots_leave_floors(self, slots: [Slot]) -> Bool {
  slots.size == @incomes.size
    and every at, slot in slots { slot.level == 0 or slot.flow.net() >= @floor(at, slot.level) }
}

// The plan leaves the carry-over, or else would have ended no better with each slot capped at the
// highest level that may spend it.
spec fn Problem.spares_carry_over(self, slots: [Slot]) -> Bool {
  require @adds_up(slots)

  last = slots.size - 1
  slots.is_empty()
    or slots[last].flow.net()
      >= min(@carry_over.amount, @balance_under(capped(slots, @carry_over.spend_up_to_level), last))
}

spec fn Problem.spares_cushions(self, slots: [Slot]) -> Bool {
  opaque

  require @adds_up(slots)

  every level in 0..@device.costs.size { @spares_cushion(slots, level) }
}

// Each slot leaves the level's cushion, or else would have ended no better with every slot capped
// at that level.
spec fn Problem.spares_cushion(self, slots: [Slot], level: Size) -> Bool {
  require @adds_up(slots)

  every at, slot in slots {
    slot.flow.net()
      >= min(@cushions.amount(level, @start + at + 1), @balance_under(capped(slots, level), at))
  }
}

// The weakest slot is at the highest level that could be kept up throughout.
spec fn Problem.has_best_weakest_slot(self, slots: [Slot]) -> Bool {
  every level in 1..@device.costs.size { all_reach(slots, level) == @can_keep_up(level) }
}

// If the level goes to the earliest slots, and the first can afford it, then that slot has it.
spec fn Problem.rises_now_if_it_can(self, slots: [Slot], level: Size) -> Bool {
  require @adds_up(slots)

  not (@goes_early(level) and @can_rise_now(level)) or slots[0].level >= level
}

spec fn all_reach(slots: [Slot], level: Int) -> Bool {
  every slot in slots { slot.level >= level }
}

spec fn all_at(slots: [Slot], level: Int) -> Bool {
  every slot in slots { slot.level == level }
}

spec fn none_above(slots: [Slot], level: Int) -> Bool {
  every slot in slots { slot.level <= level }
}

// No slot is lower than it usually is, unless it's still at `level` or above.
spec fn keeps_levels(usual: [Slot], slots: [Slot], level: Size) -> Bool {
  slots.size == usual.size and every at, slot in usual { slots[at].level >= min(slot.level, level) }
}

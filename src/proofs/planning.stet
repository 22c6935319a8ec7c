// The lemmas behind the claims of planning.

part of planning

// What `raise_to` knows of a slot once it has chosen its level: if the slot starts with `need`, it
// ends well enough, and leaves `next_need` for the next.
spec fn Problem.is_safe_choice(
  self,
  at: Int,
  slot: Slot,
  level: Int,
  chosen: Int,
  need: Amount,
  next_need: Amount,
) -> Bool {
  require 0 <= at < @incomes.size

  if not (0 <= chosen < @device.costs.size) { return false }
  balance = @device.store.balance(need, @incomes[at], @device.costs[chosen])
  floor = @floor(at, level)
  next_need <= balance.clamp(0, @device.store.capacity)
    and ((chosen == level and balance >= floor)
      or (chosen == slot.level and balance >= min(floor, slot.flow.net())))
}

// If each slot that starts with its need leaves the next one's, then they all start with theirs.
proof fn needs_are_met(problem: Problem, slots: [Slot], needs: [Amount], count: Int) {
  spec store = problem.device.store
  spec costs = problem.device.costs

  require problem.adds_up(slots), needs.size == slots.size + 1, 0 <= count <= slots.size
  require needs[0] <= problem.stored
  require every at, slot in slots {
    needs[at + 1]
      <= store.balance(needs[at], problem.incomes[at], costs[slot.level]).clamp(0, store.capacity)
  }

  claim needs[count] <= problem.stored_before(slots, count)
  claim every at in 0..count {
    slots[at].flow.net()
      >= min(store.balance(needs[at], problem.incomes[at], costs[slots[at].level]), store.capacity)
  }

  if count > 0 { needs_are_met(problem, slots, needs, count - 1) }
}

// Slots that are all at `level` or below leave at least what running steadily at `level` would.
proof fn lower_levels_leave_more(problem: Problem, slots: [Slot], level: Int, count: Int) {
  require problem.adds_up(slots), 0 <= level < problem.device.costs.size, 0 <= count <= slots.size
  require every slot in slots { slot.level <= level }

  claim every at in 0..=count {
    problem.stored_before(slots, at) >= problem.steady_store(level, at)
  }

  claim every at in 0..count {
    slots[at].flow.net() >= min(problem.steady_balance(level, at), problem.device.store.capacity)
  }

  if count > 0 { lower_levels_leave_more(problem, slots, level, count - 1) }
}

// Slots that are all at `level` or above leave at most what running steadily at `level` would.
proof fn higher_levels_leave_less(problem: Problem, slots: [Slot], level: Int, count: Int) {
  require problem.adds_up(slots), 0 <= level < problem.device.costs.size, 0 <= count <= slots.size
  require all_reach(slots, level)

  claim problem.stored_before(slots, count) <= problem.steady_store(level, count)
  claim every at in 0..count { slots[at].flow.net() <= problem.steady_balance(level, at) }

  if count > 0 { higher_levels_leave_less(problem, slots, level, count - 1) }
}

// A run that works in its first slot alone has the eager accounts.
proof fn eager_run_has_eager_accounts(problem: Problem, eager: [Slot], count: Int) {
  require problem.device.costs.size > 1, problem.adds_up(eager), 0 <= count <= eager.size
  require every at, slot in eager {
    slot.level == if at == 0 { 1 } else { 0 }
  }

  claim problem.stored_before(eager, count) == problem.eager_store(count)
  claim every at in 0..count { eager[at].flow.net() <= problem.eager_balance(at) }

  if count > 0 { eager_run_has_eager_accounts(problem, eager, count - 1) }
}

// At the same steady cost, a store that starts at least as full stays at least as full.
proof fn fuller_stays_fuller(emptier: Problem, fuller: Problem, level: Int, count: Int) {
  require emptier.device.store == fuller.device.store, emptier.incomes == fuller.incomes
  require 0 <= level < min(emptier.device.costs.size, fuller.device.costs.size)
  require emptier.device.costs[level] == fuller.device.costs[level]
  require emptier.stored <= fuller.stored, 0 <= count <= fuller.incomes.size

  claim emptier.steady_store(level, count) <= fuller.steady_store(level, count)
  claim every at in 0..count {
    emptier.steady_balance(level, at) <= fuller.steady_balance(level, at)
  }

  if count > 0 { fuller_stays_fuller(emptier, fuller, level, count - 1) }
}

// While the cap is above every slot, the capped plan is the plan itself. After that, a round takes
// the last slot no lower than the carry-over, and can only lower what the capped plan leaves.
proof fn raising_spares_carry_over(problem: Problem, slots: [Slot], raised: [Slot], level: Int) {
  require problem.adds_up(slots), problem.adds_up(raised), problem.spares_carry_over(slots)
  require every at, slot in slots { slot.level <= raised[at].level <= level }
  require every at, slot in slots {
    raised[at].flow.net() >= min(problem.floor(at, level), slot.flow.net())
  }

  claim problem.spares_carry_over(raised)

  cap = problem.carry_over.spend_up_to_level
  if level <= cap {
    capped_run_has_capped_accounts(problem, raised, raised, cap, raised.size)
  } else {
    raised_slots_leave_less_when_capped(problem, slots, raised, cap, slots.size)
  }
}

// The same goes for each level's cushion, in every slot.
proof fn raising_spares_cushions(problem: Problem, slots: [Slot], raised: [Slot], level: Int) {
  require problem.adds_up(slots), problem.adds_up(raised), problem.spares_cushions(slots)
  require every at, slot in slots { slot.level <= raised[at].level <= level }
  require every at, slot in slots {
    raised[at].flow.net() >= min(problem.floor(at, level), slot.flow.net())
  }

  claim problem.spares_cushions(raised)

  prove every cap in 0..problem.device.costs.size { problem.spares_cushion(raised, cap) } by {
    if level <= cap {
      capped_run_has_capped_accounts(problem, raised, raised, cap, raised.size)
    } else {
      raised_slots_leave_less_when_capped(problem, slots, raised, cap, slots.size)
    }
  }
}

proof fn idling_spares_cushions(problem: Problem, idle: [Slot]) {
  require problem.adds_up(idle), every slot in idle { slot.level == 0 }

  claim problem.spares_cushions(idle)

  prove every cap in 0..problem.device.costs.size { problem.spares_cushion(idle, cap) } by {
    capped_run_has_capped_accounts(problem, idle, idle, cap, idle.size)
  }
}

// If `capped` really runs the levels of `slots` under the cap, its accounts are the capped ones.
proof fn capped_run_has_capped_accounts(
  problem: Problem,
  slots: [Slot],
  capped: [Slot],
  cap: Size,
  count: Int,
) {
  require problem.adds_up(slots), problem.adds_up(capped), 0 <= count <= slots.size
  require every at, slot in slots { capped[at].level == min(slot.level, cap) }

  claim problem.stored_before(capped, count) == problem.capped_store(slots, cap, count)
  claim every at in 0..count {
    capped[at].flow.net()
      == min(problem.capped_balance(slots, cap, at), problem.device.store.capacity)
  }

  if count > 0 {
    capped_run_has_capped_accounts(problem, slots, capped, cap, count - 1)
  }
}

proof fn raised_slots_leave_less_when_capped(
  problem: Problem,
  slots: [Slot],
  raised: [Slot],
  cap: Size,
  count: Int,
) {
  require problem.adds_up(slots), problem.adds_up(raised), 0 <= count <= slots.size
  require every at, slot in slots { slot.level <= raised[at].level }

  claim problem.capped_store(raised, cap, count) <= problem.capped_store(slots, cap, count)
  claim every at in 0..count {
    problem.capped_balance(raised, cap, at) <= problem.capped_balance(slots, cap, at)
  }

  if count > 0 {
    last = count - 1
    raised_slots_leave_less_when_capped(problem, slots, raised, cap, last)
    more_stored_and_less_used_leave_more(
      problem.device.store,
      problem.incomes[last],
      problem.capped_store(raised, cap, last),
      problem.capped_store(slots, cap, last),
      problem.capped_cost(raised[last], cap),
      problem.capped_cost(slots[last], cap),
    )
  }
}

internal proof fn more_stored_and_less_used_leave_more(
  store: Store,
  income: Amount,
  less_stored: Amount,
  more_stored: Amount,
  more_used: Amount,
  less_used: Amount,
) {
  require less_stored <= more_stored, less_used <= more_used

  claim store.balance(less_stored, income, more_used)
    <= store.balance(more_stored, income, less_used)
}

// The lemmas behind the claims of planning.

part of planning

// If each slot that starts with its need leaves the next one's, then they all start with theirs.
proof fn needs_are_met(problem: Problem, slots: [Slot], needs: [Amount], count: Int) {
  spec store = problem.device.store
  spec costs = problem.device.costs

  require problem.adds_up(slots), needs.size == slots.size + 1, 0 <= count <= slots.size
  require needs[0] <= problem.stored
  require every at, slot in slots {
    needs[at + 1]
      <= store.balance(needs[at], problem.incomes[at], costs[slot.level]).clamp(0, store.capacity)
  }

  claim needs[count] <= problem.stored_before(slots, count)
  claim every at in 0..count {
    slots[at].flow.net()
      >= min(store.balance(needs[at], problem.incomes[at], costs[slots[at].level]), store.capacity)
  }

  if count > 0 { needs_are_met(problem, slots, needs, count - 1) }
}

// Slots that are all at `level` or below leave at least what running steadily at `level` would.
proof fn lower_levels_leave_more(problem: Problem, slots: [Slot], level: Int, count: Int) {
  require problem.adds_up(slots), 0 <= level < problem.device.costs.size, 0 <= count <= slots.size
  require every slot in slots { slot.level <= level }

  claim every at in 0..=count {
    problem.stored_before(slots, at) >= problem.steady_store(level, at)
  }

  claim every at in 0..count {
    slots[at].flow.net() >= min(problem.steady_balance(level, at), problem.device.store.capacity)
  }

  if count > 0 { lower_levels_leave_more(problem, slots, level, count - 1) }
}

// Slots that are all at `level` or above leave at most what running steadily at `level` would.
proof fn higher_levels_leave_less(problem: Problem, slots: [Slot], level: Int, count: Int) {
  require problem.adds_up(slots), 0 <= level < problem.device.costs.size, 0 <= count <= slots.size
  require all_reach(slots, level)

  claim problem.stored_before(slots, count) <= problem.steady_store(level, count)
  claim every at in 0..count { slots[at].flow.net() <= problem.steady_balance(level, at) }

  if count > 0 { higher_levels_leave_less(problem, slots, level, count - 1) }
}

// A run at a burst's levels has the burst's accounts.
proof fn burst_run_has_burst_accounts(problem: Problem, burst: Burst, slots: [Slot], count: Int) {
  require burst.rest <= burst.level < problem.device.costs.size
  require problem.adds_up(slots), 0 <= count <= slots.size
  require every at, slot in slots { slot.level == burst.level_at(at) }

  claim problem.stored_before(slots, count) == problem.burst_store(burst, count)
  claim every at in 0..count {
    slots[at].flow.net() == min(problem.burst_balance(burst, at), problem.device.store.capacity)
  }

  if count > 0 {
    burst_run_has_burst_accounts(problem, burst, slots, count - 1)
  }
}

// `must_leave` asks no slot for more than an affordable burst would leave.
proof fn an_affordable_burst_leaves_enough(
  problem: Problem,
  burst: Burst,
  base: [Slot],
  must_leave: [Amount],
  from: Int,
) {
  require problem.can_afford(burst), problem.adds_up(base), 0 <= from <= base.size
  require every at, slot in base { slot.level == burst.rest_at(at) }
  require problem.are_least_to_leave(must_leave, base, burst.level)

  claim every at in from..base.size { must_leave[at] <= problem.burst_store(burst, at + 1) }

  decreases base.size - from

  if from + 1 < base.size {
    next = from + 1
    an_affordable_burst_leaves_enough(problem, burst, base, must_leave, next)
    before = problem.burst_store(burst, next)
    costs = problem.device.costs
    more_stored_and_less_used_leave_more(
      problem.device.store,
      problem.incomes[next],
      before,
      before,
      costs[burst.level_at(next)],
      costs[burst.rest_at(next)],
    )
    prove problem.is_least_to_leave(must_leave, base, burst.level, from)
  }
}

// At the same steady cost, a store that starts at least as full stays at least as full.
proof fn fuller_stays_fuller(emptier: Problem, fuller: Problem, level: Int, count: Int) {
  require emptier.device.store == fuller.device.store, emptier.incomes == fuller.incomes
  require 0 <= level < min(emptier.device.costs.size, fuller.device.costs.size)
  require emptier.device.costs[level] == fuller.device.costs[level]
  require emptier.stored <= fuller.stored, 0 <= count <= fuller.incomes.size

  claim emptier.steady_store(level, count) <= fuller.steady_store(level, count)
  claim every at in 0..count {
    emptier.steady_balance(level, at) <= fuller.steady_balance(level, at)
  }

  if count > 0 { fuller_stays_fuller(emptier, fuller, level, count - 1) }
}

proof fn an_idle_run_is_safe(problem: Problem, idle: [Slot]) {
  require problem.adds_up(idle), none_above(idle, 0)

  claim problem.is_safe(idle)

  lower_levels_leave_more(problem, idle, 0, idle.size)
  prove problem.spares_carry_over(idle) by {
    capped_run_has_capped_accounts(
      problem, idle, idle, problem.carry_over.spend_up_to_level, idle.size,
    )
  }

  prove every cap in 0..problem.device.costs.size { problem.spares_cushion(idle, cap) } by {
    capped_run_has_capped_accounts(problem, idle, idle, cap, idle.size)
  }
}

proof fn a_safe_weakest_slot_can_be_kept_up(problem: Problem, slots: [Slot]) {
  require problem.adds_up(slots), problem.is_safe(slots)

  claim every level in 1..problem.device.costs.size {
    if all_reach(slots, level) { problem.can_keep_up(level) }
  }

  prove every level in 1..problem.device.costs.size {
    if all_reach(slots, level) { problem.can_keep_up(level) }
  } by {
    higher_levels_leave_less(problem, slots, level, slots.size)
  }
}

proof fn a_safe_raise_leaves_a_safe_plan(
  problem: Problem,
  slots: [Slot],
  raised: [Slot],
  round: Round,
) {
  require problem.adds_up(slots), problem.is_safe(slots), problem.suits(round, slots)
  require problem.adds_up(raised), problem.is_safe_raise(slots, raised, round)

  claim problem.is_safe(raised)

  prove problem.spares_carry_over(raised) by {
    raising_spares_a_cap(problem, slots, raised, round, problem.carry_over.spend_up_to_level)
  }

  prove every cap in 0..problem.device.costs.size { problem.spares_cushion(raised, cap) } by {
    raising_spares_a_cap(problem, slots, raised, round, cap)
  }
}

// A round can only lower what a capped plan leaves. If the cap is below its `floor_level`, it
// spares the floor that stands for the cap. If not, the slots that it covers end as the capped
// plan's do.
proof fn raising_spares_a_cap(
  problem: Problem,
  slots: [Slot],
  raised: [Slot],
  round: Round,
  cap: Size,
) {
  require problem.adds_up(slots), problem.suits(round, slots)
  require problem.adds_up(raised), problem.is_safe_raise(slots, raised, round)

  claim every at in 0..slots.size {
    problem.capped_balance(raised, cap, at) <= problem.capped_balance(slots, cap, at)
  }

  claim every at in 0..round.from { raised[at].flow.net() == slots[at].flow.net() }
  claim if cap >= round.floor_level {
    every at in round.from..slots.size {
      raised[at].flow.net()
        >= min(problem.capped_balance(raised, cap, at), problem.device.store.capacity)
    }
  }

  same_levels_have_same_accounts(problem, slots, raised, round.from)
  raised_slots_leave_less_when_capped(problem, slots, raised, cap, cap, slots.size)
  if cap >= round.floor_level and round.from < slots.size {
    raised_slots_leave_less_when_capped(problem, slots, raised, round.floor_level, cap, round.from)
    a_recovered_plan_keeps_up_with_the_capped(problem, raised, cap, round.from, slots.size)
  }
}

proof fn same_levels_have_same_accounts(problem: Problem, one: [Slot], other: [Slot], count: Int) {
  require problem.adds_up(one), problem.adds_up(other), 0 <= count <= one.size
  require every at in 0..count { one[at].level == other[at].level }

  claim problem.stored_before(one, count) == problem.stored_before(other, count)
  claim every at in 0..count { one[at].flow.net() == other[at].flow.net() }

  if count > 0 {
    same_levels_have_same_accounts(problem, one, other, count - 1)
  }
}

proof fn a_recovered_plan_keeps_up_with_the_capped(
  problem: Problem,
  slots: [Slot],
  cap: Size,
  from: Int,
  count: Int,
) {
  require problem.adds_up(slots), 0 <= from <= count <= slots.size
  require problem.stored_before(slots, from) >= problem.capped_store(slots, cap, from)
  require every at in from..slots.size { slots[at].level <= cap }

  claim problem.stored_before(slots, count) >= problem.capped_store(slots, cap, count)
  claim every at in from..count {
    slots[at].flow.net()
      >= min(problem.capped_balance(slots, cap, at), problem.device.store.capacity)
  }

  if count > from {
    last = count - 1
    a_recovered_plan_keeps_up_with_the_capped(problem, slots, cap, from, last)
    cost = problem.device.costs[slots[last].level]
    more_stored_and_less_used_leave_more(
      problem.device.store,
      problem.incomes[last],
      problem.capped_store(slots, cap, last),
      problem.stored_before(slots, last),
      cost,
      cost,
    )
  }
}

// If `capped` really runs the levels of `slots` under the cap, its accounts are the capped ones.
proof fn capped_run_has_capped_accounts(
  problem: Problem,
  slots: [Slot],
  capped: [Slot],
  cap: Size,
  count: Int,
) {
  require problem.adds_up(slots), problem.adds_up(capped), 0 <= count <= slots.size
  require every at, slot in slots { capped[at].level == min(slot.level, cap) }

  claim every at in 0..=count {
    problem.stored_before(capped, at) == problem.capped_store(slots, cap, at)
  }

  claim every at in 0..count {
    capped[at].flow.net()
      == min(problem.capped_balance(slots, cap, at), problem.device.store.capacity)
  }

  if count > 0 {
    capped_run_has_capped_accounts(problem, slots, capped, cap, count - 1)
  }
}

proof fn raised_slots_leave_less_when_capped(
  problem: Problem,
  slots: [Slot],
  raised: [Slot],
  cap: Size,
  raised_cap: Size,
  count: Int,
) {
  require problem.adds_up(slots),
    problem.adds_up(raised),
    0 <= count <= slots.size,
    cap <= raised_cap
  require every at, slot in slots { slot.level <= raised[at].level }

  claim problem.capped_store(raised, raised_cap, count) <= problem.capped_store(slots, cap, count)
  claim every at in 0..count {
    problem.capped_balance(raised, raised_cap, at) <= problem.capped_balance(slots, cap, at)
  }

  if count > 0 {
    last = count - 1
    raised_slots_leave_less_when_capped(problem, slots, raised, cap, raised_cap, last)
    more_stored_and_less_used_leave_more(
      problem.device.store,
      problem.incomes[last],
      problem.capped_store(raised, raised_cap, last),
      problem.capped_store(slots, cap, last),
      problem.capped_cost(raised[last], raised_cap),
      problem.capped_cost(slots[last], cap),
    )
  }
}

internal proof fn more_stored_and_less_used_leave_more(
  store: Store,
  income: Amount,
  less_stored: Amount,
  more_stored: Amount,
  more_used: Amount,
  less_used: Amount,
) {
  require less_stored <= more_stored, less_used <= more_used

  claim store.balance(less_stored, income, more_used)
    <= store.balance(more_stored, income, less_used)
}

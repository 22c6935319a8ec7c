// The lemmas behind the claims of planning.

part of planning

// If each slot that starts with its need leaves the next one's, then they all start with theirs.
proof fn needs_are_met(problem: Problem, slots: [Slot], needs: [Amount], count: Int) {
  spec store = problem.device.store
  spec costs = problem.device.costs

  require problem.adds_up(slots), needs.size == slots.size + 1, 0 <= count <= slots.size
  require needs[0] <= problem.stored
  require every at, slot in slots {
    needs[at + 1]
      <= store.balance(needs[at], problem.incomes[at], costs[slot.level]).clamp(0, store.capacity)
  }

  claim needs[count] <= problem.stored_before(slots, count)
  claim every at in 0..count {
    slots[at].flow.net()
      >= min(store.balance(needs[at], problem.incomes[at], costs[slots[at].level]), store.capacity)
  }

  if count > 0 { needs_are_met(problem, slots, needs, count - 1) }
}

// `must_leave` asks no slot of `base` for more than an affordable schedule above it would leave.
proof fn an_affordable_schedule_leaves_enough(
  problem: Problem,
  levels: [Size],
  level: Size,
  base: [Slot],
  must_leave: [Amount],
  from: Int,
) {
  require problem.is_schedule(levels), problem.adds_up(base), 0 <= from <= base.size
  require every at, slot in base {
    slot.level <= levels[at]
      and problem.balance_under(levels, at) >= min(problem.floor(at, level), slot.flow.net())
  }

  require problem.are_least_to_leave(must_leave, base, level)

  claim every at in from..base.size { must_leave[at] <= problem.store_under(levels, at + 1) }

  decreases base.size - from

  if from + 1 < base.size {
    next = from + 1
    an_affordable_schedule_leaves_enough(problem, levels, level, base, must_leave, next)
    prove problem.is_least_to_leave(must_leave, base, level, from)
  }
}

proof fn an_idle_run_is_safe(problem: Problem, idle: [Slot]) {
  require problem.adds_up(idle), none_above(idle, 0)

  claim problem.is_safe(idle)

  a_run_has_its_schedules_accounts(problem, idle, problem.steady(0), idle.size)
}

proof fn a_safe_weakest_slot_can_be_kept_up(problem: Problem, slots: [Slot]) {
  require problem.adds_up(slots), problem.is_safe(slots)

  claim every level in 1..problem.device.costs.size {
    if all_reach(slots, level) { problem.can_keep_up(level) }
  }

  prove every level in 1..problem.device.costs.size {
    if all_reach(slots, level) { problem.can_keep_up(level) }
  } by {
    a_run_has_its_schedules_accounts(problem, slots, levels_of(slots), slots.size)
    lower_levels_leave_more(problem, problem.steady(level), levels_of(slots), slots.size)
  }
}

proof fn a_safe_raise_leaves_a_safe_plan(
  problem: Problem,
  slots: [Slot],
  raised: [Slot],
  round: Round,
) {
  require problem.adds_up(slots), problem.is_safe(slots), problem.suits(round, slots)
  require problem.adds_up(raised), problem.is_safe_raise(slots, raised, round)

  claim problem.is_safe(raised)

  prove problem.spares_carry_over(raised) by {
    raising_spares_a_cap(problem, slots, raised, round, problem.carry_over.spend_up_to_level)
  }

  prove every cap in 0..problem.device.costs.size { problem.spares_cushion(raised, cap) } by {
    raising_spares_a_cap(problem, slots, raised, round, cap)
  }
}

// A round can only lower what a capped plan leaves. If the cap is below its `floor_level`, it
// spares the floor that stands for the cap. If not, the slots that it covers end as the capped
// plan's do.
proof fn raising_spares_a_cap(
  problem: Problem,
  slots: [Slot],
  raised: [Slot],
  round: Round,
  cap: Size,
) {
  require problem.adds_up(slots), problem.suits(round, slots)
  require problem.adds_up(raised), problem.is_safe_raise(slots, raised, round)

  claim every at in 0..slots.size {
    problem.balance_under(capped(raised, cap), at) <= problem.balance_under(capped(slots, cap), at)
  }

  claim every at in 0..round.from { raised[at].flow.net() == slots[at].flow.net() }
  claim if cap >= round.floor_level {
    every at in round.from..slots.size {
      raised[at].flow.net()
        >= min(problem.balance_under(capped(raised, cap), at), problem.device.store.capacity)
    }
  }

  a_run_has_its_schedules_accounts(problem, slots, levels_of(slots), round.from)
  a_run_has_its_schedules_accounts(problem, raised, levels_of(slots), round.from)
  lower_levels_leave_more(problem, capped(slots, cap), capped(raised, cap), slots.size)
  if cap >= round.floor_level and round.from < slots.size {
    recovered = capped(slots, round.floor_level)
    lower_levels_leave_more(problem, recovered, capped(raised, cap), round.from)
    a_recovered_plan_keeps_up_with_the_capped(problem, raised, cap, round.from, slots.size)
  }
}

proof fn a_recovered_plan_keeps_up_with_the_capped(
  problem: Problem,
  slots: [Slot],
  cap: Size,
  from: Int,
  count: Int,
) {
  require problem.adds_up(slots), 0 <= from <= count <= slots.size
  require problem.stored_before(slots, from) >= problem.store_under(capped(slots, cap), from)
  require every at in from..slots.size { slots[at].level <= cap }

  claim problem.stored_before(slots, count) >= problem.store_under(capped(slots, cap), count)
  claim every at in from..count {
    slots[at].flow.net()
      >= min(problem.balance_under(capped(slots, cap), at), problem.device.store.capacity)
  }

  if count > from {
    last = count - 1
    a_recovered_plan_keeps_up_with_the_capped(problem, slots, cap, from, last)
    cost = problem.device.costs[slots[last].level]
    more_stored_and_less_used_leave_more(
      problem.device.store,
      problem.incomes[last],
      problem.store_under(capped(slots, cap), last),
      problem.stored_before(slots, last),
      cost,
      cost,
    )
  }
}

// What's claimed of `solve` and `keep_hold` alike.
proof fn a_plan_is_safe(given: Inputs) {
  spec problem = given.problem()
  spec slots = given.plan().slots

  claim problem.adds_up(slots) and problem.is_safe(slots) and problem.has_best_weakest_slot(slots)
  claim if given.carry_over.spend_up_to_level >= 1 { problem.works_when_it_can(slots) }
}

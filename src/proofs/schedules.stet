// The lemmas that compare one schedule with another, or with a plan.

part of planning

// As far as a plan runs at a schedule's levels, it has the schedule's accounts.
proof fn a_run_has_its_schedules_accounts(
  problem: Problem,
  slots: [Slot],
  levels: [Size],
  count: Int,
) {
  require problem.adds_up(slots), problem.is_schedule(levels), 0 <= count <= slots.size
  require every at in 0..count { slots[at].level == levels[at] }

  claim every at in 0..=count {
    problem.stored_before(slots, at) == problem.store_under(levels, at)
  }

  claim every at in 0..count {
    slots[at].flow.net() == min(problem.balance_under(levels, at), problem.device.store.capacity)
  }

  if count > 0 {
    a_run_has_its_schedules_accounts(problem, slots, levels, count - 1)
  }
}

// So what the rules call affordable is what the planning does.
proof fn a_run_is_as_affordable_as_its_schedule(
  given: Inputs,
  run: [Slot],
  levels: [Size],
  level: Size,
) {
  require run.size > 0, given.is_a_run(run), levels.size == run.size
  require every at, slot in run { slot.level == levels[at] }

  claim given.is_affordable(run, level) == given.problem().can_afford(levels, level)

  a_run_has_its_schedules_accounts(given.problem(), run, levels, run.size)
}

proof fn lower_levels_leave_more(problem: Problem, lower: [Size], higher: [Size], count: Int) {
  require problem.is_schedule(lower), problem.is_schedule(higher), 0 <= count <= lower.size
  require every at in 0..count { lower[at] <= higher[at] }

  claim every at in 0..=count {
    problem.store_under(lower, at) >= problem.store_under(higher, at)
  }

  claim every at in 0..count {
    problem.balance_under(lower, at) >= problem.balance_under(higher, at)
  }

  if count > 0 {
    last = count - 1
    lower_levels_leave_more(problem, lower, higher, last)
    more_stored_and_less_used_leave_more(
      problem.device.store,
      problem.incomes[last],
      problem.store_under(higher, last),
      problem.store_under(lower, last),
      problem.device.costs[higher[last]],
      problem.device.costs[lower[last]],
    )
  }
}

// At the same steady cost, a store that starts at least as full stays at least as full.
proof fn fuller_stays_fuller(emptier: Problem, fuller: Problem, level: Size, count: Int) {
  spec low = emptier.steady(level)
  spec high = fuller.steady(level)

  require emptier.device.store == fuller.device.store, emptier.incomes == fuller.incomes
  require level < min(emptier.device.costs.size, fuller.device.costs.size)
  require emptier.device.costs[level] == fuller.device.costs[level]
  require emptier.stored <= fuller.stored, 0 <= count <= fuller.incomes.size

  claim emptier.store_under(low, count) <= fuller.store_under(high, count)
  claim every at in 0..count {
    emptier.balance_under(low, at) <= fuller.balance_under(high, at)
  }

  if count > 0 { fuller_stays_fuller(emptier, fuller, level, count - 1) }
}

internal proof fn more_stored_and_less_used_leave_more(
  store: Store,
  income: Amount,
  less_stored: Amount,
  more_stored: Amount,
  more_used: Amount,
  less_used: Amount,
) {
  require less_stored <= more_stored, less_used <= more_used

  claim store.balance(less_stored, income, more_used)
    <= store.balance(more_stored, income, less_used)
}

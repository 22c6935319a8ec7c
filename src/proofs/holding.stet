// The lemmas behind the claims of holding.

part of planning

proof fn a_capped_plan_is_safe(problem: Problem, slots: [Slot], lowered: [Slot], cap: Size) {
  require problem.adds_up(slots), problem.is_safe(slots), problem.adds_up(lowered)
  require every at, slot in slots { lowered[at].level == min(slot.level, cap) }

  claim problem.is_safe(lowered)

  prove problem.spares_carry_over(lowered) by {
    capping_spares_a_cap(problem, slots, lowered, cap, problem.carry_over.spend_up_to_level)
  }

  prove every level in 0..problem.device.costs.size { problem.spares_cushion(lowered, level) } by {
    capping_spares_a_cap(problem, slots, lowered, cap, level)
  }
}

// No slot ends worse for a cap. It makes no difference to what a lower cap would leave, and a
// higher cap makes no difference to it.
proof fn capping_spares_a_cap(
  problem: Problem,
  slots: [Slot],
  lowered: [Slot],
  cap: Size,
  other_cap: Size,
) {
  require problem.adds_up(slots), problem.adds_up(lowered)
  require every at, slot in slots { lowered[at].level == min(slot.level, cap) }

  claim every at in 0..slots.size { lowered[at].flow.net() >= slots[at].flow.net() }
  claim every at in 0..slots.size {
    balance = problem.balance_under(capped(lowered, other_cap), at)
    if other_cap <= cap {
      balance <= problem.balance_under(capped(slots, other_cap), at)
    } else {
      lowered[at].flow.net() == min(balance, problem.device.store.capacity)
    }
  }

  a_run_has_its_schedules_accounts(problem, slots, levels_of(slots), slots.size)
  a_run_has_its_schedules_accounts(problem, lowered, levels_of(lowered), slots.size)
  lower_levels_leave_more(problem, levels_of(lowered), levels_of(slots), slots.size)
  twice_capped = capped(lowered, other_cap)
  if other_cap <= cap {
    lower_levels_leave_more(problem, capped(slots, other_cap), twice_capped, slots.size)
  } else {
    a_run_has_its_schedules_accounts(problem, lowered, twice_capped, slots.size)
  }
}

// `held` is `base` with its first `count` slots raised to `level`.
proof fn a_kept_hold_is_safe(
  problem: Problem,
  base: [Slot],
  level: Size,
  count: Size,
  held: [Slot],
) {
  spec round = Round { level, floor_level: level, from: 0, to: count }

  require level < problem.device.costs.size, count <= base.size, none_above(base, level)
  require problem.adds_up(base), problem.is_safe(base), problem.can_hold(base, level, count)
  require problem.adds_up(held)
  require every at, slot in base {
    held[at].level == if at < count { level } else { slot.level }
  }

  claim problem.is_safe(held)

  a_run_has_its_schedules_accounts(problem, held, burst(levels_of(base), level, count), held.size)
  a_safe_raise_leaves_a_safe_plan(problem, base, held, round)
}

// So `slots_kept` needn't look past the hold's own slots.
proof fn leaving_enough_decides_a_hold(
  problem: Problem,
  base: [Slot],
  must_leave: [Amount],
  level: Size,
) {
  require problem.adds_up(base), level < problem.device.costs.size, none_above(base, level)
  require problem.are_least_to_leave(must_leave, base, level)

  claim every count in 0..=base.size {
    problem.can_hold(base, level, count) == problem.leave_enough(level, must_leave, count)
  } by {
    held = burst(levels_of(base), level, count)
    lower_levels_leave_more(problem, problem.steady(level), held, count)
    lower_levels_leave_more(problem, held, problem.steady(level), count)
    if count == 0 {
      a_run_has_its_schedules_accounts(problem, base, held, base.size)
    } else if problem.can_hold(base, level, count) {
      an_affordable_schedule_leaves_enough(problem, held, level, base, must_leave, 0)
    } else if problem.leave_enough(level, must_leave, count) {
      leaving_enough_spares_later_slots(problem, base, must_leave, held, level, count, base.size)
    }
  }
}

proof fn leaving_enough_spares_later_slots(
  problem: Problem,
  base: [Slot],
  must_leave: [Amount],
  levels: [Size],
  level: Size,
  from: Int,
  count: Int,
) {
  require problem.adds_up(base), problem.is_schedule(levels), 0 < from <= count <= base.size
  require problem.are_least_to_leave(must_leave, base, level)
  require problem.store_under(levels, from) >= must_leave[from - 1]
  require every at in from..base.size { levels[at] == base[at].level }

  claim problem.store_under(levels, count) >= must_leave[count - 1]
  claim every at in from..count {
    problem.balance_under(levels, at) >= min(problem.floor(at, level), base[at].flow.net())
  }

  if count > from {
    leaving_enough_spares_later_slots(problem, base, must_leave, levels, level, from, count - 1)
  }
}

// If level 1 may spend the carry-over, the usual plan already works in every slot that a hold could
// keep, and in any other that could work.
proof fn a_hold_adds_no_work(problem: Problem, usual: [Slot], held: [Slot], kept: Size) {
  require problem.adds_up(usual), problem.adds_up(held), problem.is_safe(held)
  require starts_at(held, 1, kept)

  claim if problem.carry_over.spend_up_to_level >= 1 and problem.works_when_it_can(usual) {
    starts_at(usual, 1, kept)
      and if keeps_levels(usual, held, 1) { problem.works_when_it_can(held) }
  }

  keeping_the_work_adds_none(problem, usual, held)
  if problem.carry_over.spend_up_to_level >= 1 and problem.works_when_it_can(usual) {
    no_safe_plan_works_sooner(problem, usual, held, kept)
  }
}

// The lemmas behind the claims of holding.

part of planning

proof fn a_capped_plan_is_safe(problem: Problem, slots: [Slot], lowered: [Slot], cap: Size) {
  require problem.adds_up(slots), problem.is_safe(slots), problem.adds_up(lowered)
  require every at, slot in slots { lowered[at].level == min(slot.level, cap) }

  claim problem.is_safe(lowered)

  prove problem.spares_carry_over(lowered) by {
    capping_spares_a_cap(problem, slots, lowered, cap, problem.carry_over.spend_up_to_level)
  }

  prove every level in 0..problem.device.costs.size { problem.spares_cushion(lowered, level) } by {
    prove problem.spares_cushion(slots, level)
    capping_spares_a_cap(problem, slots, lowered, cap, level)
  }

  capping_spares_a_cap(problem, slots, lowered, cap, cap)
}

// No slot ends worse for a cap. It makes no difference to what a lower cap would leave, and a
// higher cap makes no difference to it.
proof fn capping_spares_a_cap(
  problem: Problem,
  slots: [Slot],
  lowered: [Slot],
  cap: Size,
  other_cap: Size,
) {
  require problem.adds_up(slots), problem.adds_up(lowered)
  require every at, slot in slots { lowered[at].level == min(slot.level, cap) }

  claim every at in 0..slots.size { lowered[at].flow.net() >= slots[at].flow.net() }
  claim every at in 0..slots.size {
    balance = problem.balance_under(capped(lowered, other_cap), at)
    if other_cap <= cap {
      balance <= problem.balance_under(capped(slots, other_cap), at)
    } else {
      lowered[at].flow.net() == min(balance, problem.device.store.capacity)
    }
  }

  a_run_has_its_schedules_accounts(problem, slots, levels_of(slots), slots.size)
  a_run_has_its_schedules_accounts(problem, lowered, levels_of(lowered), slots.size)
  lower_levels_leave_more(problem, levels_of(lowered), levels_of(slots), slots.size)
  twice_capped = capped(lowered, other_cap)
  if other_cap <= cap {
    lower_levels_leave_more(problem, capped(slots, other_cap), twice_capped, slots.size)
  } else {
    a_run_has_its_schedules_accounts(problem, lowered, twice_capped, slots.size)
  }
}

// `held` is `base` with its first `count` slots raised to `level`, as `slots_kept` allows.
proof fn a_kept_hold_is_safe(
  problem: Problem,
  base: [Slot],
  level: Size,
  count: Size,
  must_leave: [Amount],
  held: [Slot],
) {
  spec round = Round { level, floor_level: level, from: 0, to: count }

  require level < problem.device.costs.size, 0 < count <= base.size, none_above(base, level)
  require problem.adds_up(base), problem.is_safe(base), problem.adds_up(held)
  require every at, slot in base {
    held[at].level == if at < count { level } else { slot.level }
  }

  require problem.are_least_to_leave(must_leave, base, level)
  require every at in 0..count { problem.can_hold(level, must_leave, at) }

  claim problem.is_safe(held)

  a_run_has_its_schedules_accounts(problem, held, problem.steady(level), count)
  leaving_enough_spares_later_slots(problem, base, must_leave, held, level, count, held.size)
  a_safe_raise_leaves_a_safe_plan(problem, base, held, round)
}

proof fn leaving_enough_spares_later_slots(
  problem: Problem,
  slots: [Slot],
  must_leave: [Amount],
  raised: [Slot],
  level: Size,
  from: Int,
  count: Int,
) {
  require problem.adds_up(slots), problem.adds_up(raised), 0 < from <= count <= slots.size
  require problem.are_least_to_leave(must_leave, slots, level)
  require raised[from - 1].flow.after >= must_leave[from - 1]
  require every at in from..slots.size { raised[at].level == slots[at].level }

  claim raised[count - 1].flow.after >= must_leave[count - 1]
  claim every at in from..count {
    raised[at].flow.net() >= min(problem.floor(at, level), slots[at].flow.net())
  }

  if count > from {
    leaving_enough_spares_later_slots(problem, slots, must_leave, raised, level, from, count - 1)
  }
}

// The lemmas behind the claims of holding.

part of planning

// A burst's first slots are a steady run at its level.
proof fn a_burst_starts_steady(problem: Problem, burst: Burst, count: Int) {
  require burst.rest <= burst.level < problem.device.costs.size
  require 0 <= count <= min(burst.slots, problem.incomes.size)

  claim every at in 0..=count {
    problem.burst_store(burst, at) == problem.steady_store(burst.level, at)
  }

  if count > 0 { a_burst_starts_steady(problem, burst, count - 1) }
}

proof fn an_affordable_burst_can_be_held(
  problem: Problem,
  burst: Burst,
  base: [Slot],
  must_leave: [Amount],
) {
  require problem.can_afford(burst), problem.adds_up(base), burst.slots <= base.size
  require every at, slot in base { slot.level == burst.rest_at(at) }
  require problem.are_least_to_leave(must_leave, base, burst.level)

  claim every at in 0..burst.slots { problem.can_hold(burst.level, must_leave, at) }

  a_burst_starts_steady(problem, burst, burst.slots)
  an_affordable_burst_leaves_enough(problem, burst, base, must_leave, 0)
}

// If level 1 may spend the carry-over, the usual plan works in every slot that a hold could keep.
proof fn slots_held_at_level_1_can_work(
  problem: Problem,
  idle: [Slot],
  must_leave: [Amount],
  count: Int,
) {
  require problem.adds_up(idle), none_above(idle, 0), 0 <= count <= idle.size
  require problem.device.costs.size > 1, problem.are_least_to_leave(must_leave, idle, 1)
  require every at in 0..count { problem.can_hold(1, must_leave, at) }

  claim problem.working_store(count) == problem.steady_store(1, count)
  claim every at in 0..count { problem.can_work(at) }

  if count > 0 {
    slots_held_at_level_1_can_work(problem, idle, must_leave, count - 1)
    leaving_enough_lets_it_idle(problem, idle, must_leave, count - 1)
  }
}

proof fn a_capped_plan_is_safe(problem: Problem, slots: [Slot], capped: [Slot], cap: Size) {
  require problem.adds_up(slots), problem.is_safe(slots), problem.adds_up(capped)
  require every at, slot in slots { capped[at].level == min(slot.level, cap) }

  claim problem.is_safe(capped)

  prove problem.spares_carry_over(capped) by {
    level = problem.carry_over.spend_up_to_level
    capping_leaves_more(problem, slots, capped, cap, level, slots.size)
    if level >= cap {
      capped_run_has_capped_accounts(problem, capped, capped, level, slots.size)
    }
  }

  prove every level in 0..problem.device.costs.size { problem.spares_cushion(capped, level) } by {
    prove problem.spares_cushion(slots, level)
    capping_leaves_more(problem, slots, capped, cap, level, slots.size)
    if level >= cap {
      capped_run_has_capped_accounts(problem, capped, capped, level, slots.size)
    }
  }
}

// It makes no difference to what a lower cap would leave.
proof fn capping_leaves_more(
  problem: Problem,
  slots: [Slot],
  capped: [Slot],
  cap: Size,
  level: Size,
  count: Int,
) {
  require problem.adds_up(slots), problem.adds_up(capped), 0 <= count <= slots.size
  require every at, slot in slots { capped[at].level == min(slot.level, cap) }

  claim every at in 0..count { capped[at].flow.net() >= slots[at].flow.net() }
  claim if level <= cap {
    every at in 0..=count {
      problem.capped_store(capped, level, at) == problem.capped_store(slots, level, at)
    }
  }

  if count > 0 {
    last = count - 1
    capping_leaves_more(problem, slots, capped, cap, level, last)
  }
}

// `held` is `base` with the burst's first slots raised, as `slots_kept` allows.
proof fn a_kept_hold_is_safe(
  problem: Problem,
  burst: Burst,
  base: [Slot],
  must_leave: [Amount],
  held: [Slot],
) {
  spec round = Round { level: burst.level, floor_level: burst.level, from: 0, to: burst.slots }

  require burst.rest <= burst.level < problem.device.costs.size, 0 < burst.slots <= base.size
  require problem.adds_up(base), problem.is_safe(base), problem.adds_up(held)
  require every at, slot in base {
    slot.level == burst.rest_at(at) and held[at].level == burst.level_at(at)
  }

  require problem.are_least_to_leave(must_leave, base, burst.level)
  require every at in 0..burst.slots { problem.can_hold(burst.level, must_leave, at) }

  claim problem.is_safe(held)

  a_burst_starts_steady(problem, burst, burst.slots)
  burst_run_has_burst_accounts(problem, burst, held, held.size)

  leaving_enough_spares_later_slots(
    problem, base, must_leave, held, burst.level, burst.slots, held.size,
  )
  a_safe_raise_leaves_a_safe_plan(problem, base, held, round)
}

proof fn leaving_enough_spares_later_slots(
  problem: Problem,
  slots: [Slot],
  must_leave: [Amount],
  raised: [Slot],
  level: Size,
  from: Int,
  count: Int,
) {
  require problem.adds_up(slots), problem.adds_up(raised), 0 < from <= count <= slots.size
  require problem.are_least_to_leave(must_leave, slots, level)
  require raised[from - 1].flow.after >= must_leave[from - 1]
  require every at in from..slots.size { raised[at].level == slots[at].level }

  claim raised[count - 1].flow.after >= must_leave[count - 1]
  claim every at in from..count {
    raised[at].flow.net() >= min(problem.floor(at, level), slots[at].flow.net())
  }

  if count > from {
    leaving_enough_spares_later_slots(problem, slots, must_leave, raised, level, from, count - 1)
  }
}

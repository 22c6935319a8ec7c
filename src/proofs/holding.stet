// The lemmas behind the claims of holding.

part of planning

// A burst's first slots are a steady run at its level.
proof fn a_burst_starts_steady(problem: Problem, burst: Burst, count: Int) {
  require burst.rest <= burst.level < problem.device.costs.size
  require 0 <= count <= min(burst.slots, problem.incomes.size)

  claim every at in 0..=count {
    problem.burst_store(burst, at) == problem.steady_store(burst.level, at)
  }

  if count > 0 { a_burst_starts_steady(problem, burst, count - 1) }
}

proof fn an_affordable_burst_can_be_held(
  problem: Problem,
  burst: Burst,
  steady: [Slot],
  must_leave: [Amount],
) {
  require problem.can_afford(burst), problem.adds_up(steady), burst.slots <= steady.size
  require every slot in steady { slot.level == burst.rest }
  require problem.are_least_to_leave(must_leave, steady, burst.level)

  claim every at in 0..burst.slots { problem.can_hold(burst.level, must_leave, at) }

  a_burst_starts_steady(problem, burst, burst.slots)
  an_affordable_burst_leaves_enough(problem, burst, steady, must_leave, 0)
}

// `held` is `steady` with the burst's first slots raised, as `slots_kept` allows.
proof fn a_kept_hold_is_safe(
  problem: Problem,
  burst: Burst,
  steady: [Slot],
  must_leave: [Amount],
  held: [Slot],
) {
  spec round = Round { level: burst.level, floor_level: burst.level, from: 0, to: burst.slots }

  require burst.rest <= burst.level < problem.device.costs.size, 0 < burst.slots <= steady.size
  require problem.adds_up(steady), problem.is_safe(steady), problem.adds_up(held)
  require every at, slot in steady {
    slot.level == burst.rest and held[at].level == burst.level_at(at)
  }

  require problem.are_least_to_leave(must_leave, steady, burst.level)
  require every at in 0..burst.slots { problem.can_hold(burst.level, must_leave, at) }

  claim problem.is_safe(held)

  a_burst_starts_steady(problem, burst, burst.slots)
  burst_run_has_burst_accounts(problem, burst, held, held.size)

  leaving_enough_spares_later_slots(
    problem, steady, must_leave, held, burst.level, burst.slots, held.size,
  )
  a_safe_raise_leaves_a_safe_plan(problem, steady, held, round)
}

proof fn leaving_enough_spares_later_slots(
  problem: Problem,
  slots: [Slot],
  must_leave: [Amount],
  raised: [Slot],
  level: Size,
  from: Int,
  count: Int,
) {
  require problem.adds_up(slots), problem.adds_up(raised), 0 < from <= count <= slots.size
  require problem.are_least_to_leave(must_leave, slots, level)
  require raised[from - 1].flow.after >= must_leave[from - 1]
  require every at in from..slots.size { raised[at].level == slots[at].level }

  claim raised[count - 1].flow.after >= must_leave[count - 1]
  claim every at in from..count {
    raised[at].flow.net() >= min(problem.floor(at, level), slots[at].flow.net())
  }

  if count > from {
    leaving_enough_spares_later_slots(problem, slots, must_leave, raised, level, from, count - 1)
  }
}

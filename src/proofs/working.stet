// The lemmas behind the claims about which slots work, and which are idle.

part of planning

// If every slot is idle, `must_leave` asks of each just what lets the later ones stay so.
proof fn leaving_enough_lets_it_idle(
  problem: Problem,
  idle: [Slot],
  must_leave: [Amount],
  from: Int,
) {
  require problem.adds_up(idle), none_above(idle, 0), 0 <= from <= idle.size
  require problem.are_least_to_leave(must_leave, idle, 1)

  claim every at in from..idle.size {
    every left: Amount {
      if left <= problem.device.store.capacity {
        problem.can_idle_from(at + 1, left) == (left >= must_leave[at])
      }
    }
  }

  decreases idle.size - from

  if from < idle.size {
    next = from + 1
    leaving_enough_lets_it_idle(problem, idle, must_leave, next)
    a_run_has_its_schedules_accounts(problem, idle, problem.steady(0), idle.size)
  }
}

proof fn a_safe_slot_leaves_enough_to_idle(problem: Problem, slots: [Slot], at: Int) {
  require problem.adds_up(slots), problem.is_safe(slots), 0 <= at < slots.size
  require problem.carry_over.spend_up_to_level >= 1

  claim slots[at].flow.net()
    >= min(problem.floor(at, 1), problem.balance_under(problem.steady(0), at))
  claim slots[at].level == 0 or slots[at].flow.net() >= problem.floor(at, 1)

  prove problem.spares_cushion(slots, 0)
}

proof fn a_safe_plan_could_idle(problem: Problem, slots: [Slot], at: Int, stored: Amount) {
  spec store = problem.device.store

  require problem.adds_up(slots), problem.is_safe(slots), 0 <= at <= slots.size
  require problem.carry_over.spend_up_to_level >= 1, stored >= problem.stored_before(slots, at)

  claim problem.can_idle_from(at, stored)

  decreases slots.size - at

  if at < slots.size {
    income = problem.incomes[at]
    costs = problem.device.costs
    a_safe_slot_leaves_enough_to_idle(problem, slots, at)
    more_stored_and_less_used_leave_more(
      store,
      income,
      slots[at].flow.before,
      stored,
      costs[slots[at].level],
      costs[0],
    )
    left = store.balance(stored, income, costs[0]).clamp(0, store.capacity)
    a_safe_plan_could_idle(problem, slots, at + 1, left)
  }
}

// A slot that can afford any optional level can afford level 1.
proof fn a_safe_slot_that_works_can_work(problem: Problem, slots: [Slot], at: Int) {
  spec store = problem.device.store

  require problem.adds_up(slots), problem.is_safe(slots), 0 <= at < slots.size
  require problem.carry_over.spend_up_to_level >= 1, slots[at].level > 0

  claim problem.can_work_from(at, problem.store_under(capped(slots, 1), at))

  a_run_has_its_schedules_accounts(problem, slots, levels_of(slots), slots.size)
  lower_levels_leave_more(problem, capped(slots, 1), levels_of(slots), slots.size)
  left = problem.balance_under(capped(slots, 1), at).clamp(0, store.capacity)
  a_safe_plan_could_idle(problem, slots, at + 1, left)
}

// While a safe plan has all the work of one that works when it can, it has no more than that.
proof fn no_safe_plan_works_sooner(problem: Problem, usual: [Slot], slots: [Slot], count: Int) {
  require problem.adds_up(usual), problem.works_when_it_can(usual)
  require problem.adds_up(slots), problem.is_safe(slots), 0 <= count <= slots.size
  require problem.carry_over.spend_up_to_level >= 1
  require every at in 0..count { usual[at].level == 0 or slots[at].level > 0 }

  claim idle_alike(usual[..count], slots[..count])
  claim every at in 0..=count {
    problem.store_under(capped(usual, 1), at) == problem.store_under(capped(slots, 1), at)
  }

  if count > 0 {
    last = count - 1
    no_safe_plan_works_sooner(problem, usual, slots, last)
    if slots[last].level > 0 { a_safe_slot_that_works_can_work(problem, slots, last) }
  }
}

proof fn keeping_the_work_adds_none(problem: Problem, usual: [Slot], slots: [Slot]) {
  spec applies = problem.carry_over.spend_up_to_level >= 1
    and problem.works_when_it_can(usual)
    and keeps_levels(usual, slots, 1)

  require problem.adds_up(usual), problem.adds_up(slots), problem.is_safe(slots)

  claim if applies { problem.works_when_it_can(slots) }

  if applies { no_safe_plan_works_sooner(problem, usual, slots, slots.size) }
}

proof fn idling_ignores_a_spendable_carry_over(
  one: Problem,
  other: Problem,
  at: Int,
  stored: Amount,
) {
  spec store = one.device.store

  require differ_only_in_spendable_carry_over(one, other), 0 <= at <= one.incomes.size

  claim one.can_idle_from(at, stored) == other.can_idle_from(at, stored)

  decreases one.incomes.size - at

  if at < one.incomes.size {
    left = store.balance(stored, one.incomes[at], one.device.costs[0]).clamp(0, store.capacity)
    idling_ignores_a_spendable_carry_over(one, other, at + 1, left)
  }
}

proof fn work_ignores_a_spendable_carry_over(
  one: Problem,
  other: Problem,
  slots: [Slot],
  other_slots: [Slot],
  count: Int,
) {
  spec store = one.device.store

  require differ_only_in_spendable_carry_over(one, other), 0 <= count <= one.incomes.size
  require one.adds_up(slots), one.works_when_it_can(slots)
  require other.adds_up(other_slots), other.works_when_it_can(other_slots)

  claim idle_alike(slots[..count], other_slots[..count])
  claim one.store_under(capped(slots, 1), count) == other.store_under(capped(other_slots, 1), count)

  if count > 0 {
    last = count - 1
    work_ignores_a_spendable_carry_over(one, other, slots, other_slots, last)
    if one.device.costs.size > 1 {
      stored = one.store_under(capped(slots, 1), last)
      balance = store.balance(stored, one.incomes[last], one.device.costs[1])
      idling_ignores_a_spendable_carry_over(one, other, count, balance.clamp(0, store.capacity))
    }
  }
}

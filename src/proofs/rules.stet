// The rules of a plan, stated only in terms of what a caller can see.

part of planning

pub proof fn every_unit_is_accounted_for(
  device: Device,
  stored: Amount,
  incomes: [Amount],
  carry_over: CarryOver,
  cushions: Cushions,
  start: Size,
  hold: RunningHold?,
) {
  require stored <= device.store.capacity, carry_over.amount <= device.store.capacity
  require cushions.fit_in(device.store), holds.fits(hold, device)

  claim if plan(device, stored, incomes, carry_over, cushions, start, hold) returns planned {
    planned.slots.size == incomes.size and every at, slot in planned.slots {
      flow = slot.flow
      previous = if at == 0 { stored } else { planned.slots[at - 1].flow.after }
      flow.after == previous + incomes[at] - flow.used - flow.lost - flow.spill
        and flow.used + flow.shortage == device.costs[slot.level]
    }
  }
}

// So all that's proved of `Store.flow`, such as its losses, holds of each planned slot.
pub proof fn a_plan_is_what_its_levels_would_do(
  device: Device,
  stored: Amount,
  incomes: [Amount],
  carry_over: CarryOver,
  cushions: Cushions,
  start: Size,
  hold: RunningHold?,
) {
  require stored <= device.store.capacity, carry_over.amount <= device.store.capacity
  require cushions.fit_in(device.store), holds.fits(hold, device)

  claim if plan(device, stored, incomes, carry_over, cushions, start, hold) returns planned {
    is_a_run(device, stored, incomes, planned.slots)
  }
}

// `frugal` is the same device without its optional levels. A slot that ends short or below the
// reserve does nothing optional, and the frugal device would have fared no better in it.
pub proof fn optional_activity_spares_the_reserve(
  device: Device,
  frugal: Device,
  stored: Amount,
  incomes: [Amount],
  carry_over: CarryOver,
  cushions: Cushions,
  start: Size,
  hold: RunningHold?,
) {
  require stored <= device.store.capacity, carry_over.amount <= device.store.capacity
  require cushions.fit_in(device.store), holds.fits(hold, device)
  require frugal.store == device.store, frugal.costs == [device.costs[0]]

  claim if plan(device, stored, incomes, carry_over, cushions, start, hold) returns planned
      and plan(frugal, stored, incomes, carry_over, cushions, start) returns essential {
    every at, slot in planned.slots {
      flow = slot.flow
      unavoidable = essential.slots[at].flow
      if flow.after < device.store.reserve or flow.shortage > 0 {
        slot.level == 0
          and flow.after >= unavoidable.after
          and flow.shortage <= unavoidable.shortage
      }
    }
  }

  frugal_problem = Problem { device: frugal, stored, incomes, carry_over, cushions, start }
  fuller_stays_fuller(
    frugal_problem,
    Problem { device, stored, incomes, carry_over, cushions, start },
    0,
    incomes.size,
  )
  if plan(frugal, stored, incomes, carry_over, cushions, start) returns essential {
    a_run_has_its_schedules_accounts(
      frugal_problem,
      essential.slots,
      frugal_problem.steady(0),
      incomes.size,
    )
  }
}

// The two may have different holds, since a fuller store may have risen where the other didn't.
pub proof fn a_fuller_store_never_lowers_the_weakest_slot(
  device: Device,
  less: Amount,
  more: Amount,
  incomes: [Amount],
  carry_over: CarryOver,
  cushions: Cushions,
  start: Size,
  hold: RunningHold?,
  fuller_hold: RunningHold?,
) {
  require less <= more <= device.store.capacity, carry_over.amount <= device.store.capacity
  require cushions.fit_in(device.store), holds.fits(hold, device), holds.fits(fuller_hold, device)

  claim if plan(device, less, incomes, carry_over, cushions, start, hold) returns emptier
      and plan(device, more, incomes, carry_over, cushions, start, fuller_hold) returns fuller
      and emptier.weakest_level() is some(weakest) {
    fuller.weakest_level() is some(level) and level >= weakest
  }

  low = Problem { device, stored: less, incomes, carry_over, cushions, start }
  high = Problem { device, stored: more, incomes, carry_over, cushions, start }
  prove every level in 1..device.costs.size {
    if low.can_keep_up(level) { high.can_keep_up(level) }
  } by {
    fuller_stays_fuller(low, high, level, incomes.size)
  }

  if plan(device, less, incomes, carry_over, cushions, start, hold) returns emptier
      and plan(device, more, incomes, carry_over, cushions, start, fuller_hold) returns fuller
      and emptier.weakest_level() is some(weakest) {
    prove low.has_best_weakest_slot(emptier.slots) and high.has_best_weakest_slot(fuller.slots)
    prove weakest < device.costs.size and all_reach(emptier.slots, weakest)
  }
}

// `steady` runs an optional level in every slot. The plan reaches that level throughout exactly
// when that run never ends short, or below the reserve or a lower level's cushion, and leaves the
// carry-over if it has to.
pub proof fn the_weakest_slot_is_the_best_that_could_be_kept_up(
  device: Device,
  stored: Amount,
  incomes: [Amount],
  carry_over: CarryOver,
  cushions: Cushions,
  start: Size,
  hold: RunningHold?,
  level: Size,
  steady: [Slot],
) {
  require stored <= device.store.capacity, carry_over.amount <= device.store.capacity
  require cushions.fit_in(device.store), holds.fits(hold, device)
  require incomes.size > 0, is_a_run(device, stored, incomes, steady)
  require level > 0, every slot in steady { slot.level == level }

  spec is_affordable = (every slot in steady {
    slot.flow.shortage == 0 and slot.flow.after >= device.store.reserve
  })
    and leaves_lower_cushions(steady, level, cushions, start)
    and (level <= carry_over.spend_up_to_level
      or steady[incomes.size - 1].flow.after >= carry_over.amount)

  claim if plan(device, stored, incomes, carry_over, cushions, start, hold) returns planned {
    planned.weakest_level() is some(weakest) and (weakest >= level) == is_affordable
  }

  problem = Problem { device, stored, incomes, carry_over, cushions, start }
  a_run_has_its_schedules_accounts(problem, steady, problem.steady(level), incomes.size)
  prove problem.can_keep_up(level) == is_affordable
}

// A device only ever runs a plan's first slot, so work that's put off may never be done. `eager`
// works in that slot and in no other. If it's affordable, the plan works in that slot too.
pub proof fn work_that_is_affordable_now_is_not_put_off(
  device: Device,
  stored: Amount,
  incomes: [Amount],
  carry_over: CarryOver,
  cushions: Cushions,
  start: Size,
  hold: RunningHold?,
  eager: [Slot],
) {
  require stored <= device.store.capacity, carry_over.amount <= device.store.capacity
  require cushions.fit_in(device.store), holds.fits(hold, device)
  require incomes.size > 0, is_a_run(device, stored, incomes, eager)
  require every at, slot in eager {
    slot.level == if at == 0 { 1 } else { 0 }
  }

  spec is_affordable = (every slot in eager {
    slot.flow.shortage == 0 and slot.flow.after >= device.store.reserve
  })
    and leaves_lower_cushions(eager, 1, cushions, start)
    and (carry_over.spend_up_to_level >= 1
      or min(eager[0].flow.after, eager[incomes.size - 1].flow.after) >= carry_over.amount)

  claim if is_affordable
      and plan(device, stored, incomes, carry_over, cushions, start, hold) returns planned {
    planned.slots[0].level > 0
  }

  problem = Problem { device, stored, incomes, carry_over, cushions, start }
  a_run_has_its_schedules_accounts(problem, eager, burst(problem.steady(0), 1, 1), incomes.size)
  prove if is_affordable { problem.can_rise_now(1) }
}

// On a store that leaks fast, the same goes for the higher levels. `eager` runs the first slot one
// level above the plan's weakest, and the others at the weakest. If that's affordable, and doesn't
// borrow a carry-over that its level mayn't spend, the plan's first slot is at least as high.
pub proof fn work_is_not_put_off_while_its_supply_leaks_away(
  device: Device,
  stored: Amount,
  incomes: [Amount],
  carry_over: CarryOver,
  cushions: Cushions,
  start: Size,
  hold: RunningHold?,
  weakest: Size,
  eager: [Slot],
) {
  spec level = weakest + 1

  require stored <= device.store.capacity, carry_over.amount <= device.store.capacity
  require cushions.fit_in(device.store), holds.fits(hold, device)
  require incomes.size > 0, is_a_run(device, stored, incomes, eager)
  require every at, slot in eager {
    slot.level == if at == 0 { level } else { weakest }
  }

  spec is_affordable = (every slot in eager {
    slot.flow.shortage == 0 and slot.flow.after >= device.store.reserve
  })
    and leaves_lower_cushions(eager, level, cushions, start)
    and (level <= carry_over.spend_up_to_level
      or min(eager[0].flow.after, eager[incomes.size - 1].flow.after) >= carry_over.amount)

  claim if is_affordable
      and device.store.losses.leak_fast(incomes.size)
      and plan(device, stored, incomes, carry_over, cushions, start, hold) returns planned
      and planned.weakest_level() == weakest {
    planned.slots[0].level >= level
  }

  problem = Problem { device, stored, incomes, carry_over, cushions, start }
  a_run_has_its_schedules_accounts(
    problem,
    eager,
    burst(problem.steady(weakest), level, 1),
    incomes.size,
  )
  if hold is some(running) {
    a_hold_does_no_harm(device, stored, incomes, carry_over, cushions, start, running)
  }

  if is_affordable
      and plan(device, stored, incomes, carry_over, cushions, start) returns usual
      and usual.weakest_level() == weakest {
    prove problem.has_best_weakest_slot(usual.slots) and all_reach(usual.slots, weakest)
    prove problem.can_rise_now(level)
  }
}

// Whatever two carry-overs save, their plans have the same idle slots if level 1 may spend both.
// They may have different holds, since one may have risen where the other didn't.
pub proof fn a_carry_over_that_level_1_may_spend_idles_no_slot(
  device: Device,
  stored: Amount,
  incomes: [Amount],
  carry_over: CarryOver,
  other: CarryOver,
  cushions: Cushions,
  start: Size,
  hold: RunningHold?,
  other_hold: RunningHold?,
) {
  require max(stored, max(carry_over.amount, other.amount)) <= device.store.capacity
  require cushions.fit_in(device.store), holds.fits(hold, device), holds.fits(other_hold, device)
  require carry_over.spend_up_to_level >= 1, other.spend_up_to_level >= 1

  claim if plan(device, stored, incomes, carry_over, cushions, start, hold) returns planned
      and plan(device, stored, incomes, other, cushions, start, other_hold) returns rival {
    idle_alike(planned.slots, rival.slots)
  }

  work_ignores_a_spendable_carry_over(
    Problem { device, stored, incomes, carry_over, cushions, start },
    Problem { device, stored, incomes, carry_over: other, cushions, start },
    plan(device, stored, incomes, carry_over, cushions, start, hold).slots,
    plan(device, stored, incomes, other, cushions, start, other_hold).slots,
    incomes.size,
  )
}

// A caller who only says how much to save has no more idle slots than one who saves nothing.
pub proof fn an_amount_alone_idles_no_slot(
  device: Device,
  stored: Amount,
  incomes: [Amount],
  amount: Amount,
  cushions: Cushions,
  start: Size,
) {
  require max(stored, amount) <= device.store.capacity, cushions.fit_in(device.store)

  claim if plan(device, stored, incomes, CarryOver { amount }, cushions, start) returns saving
      and plan(device, stored, incomes, CarryOver {}, cushions, start) returns spending {
    idle_alike(saving.slots, spending.slots)
  }

  a_carry_over_that_level_1_may_spend_idles_no_slot(
    device,
    stored,
    incomes,
    CarryOver { amount },
    CarryOver {},
    cushions,
    start,
    none,
    none,
  )
}

// `lowered` is the same plan, with each slot capped at the levels that may spend the carry-over. If
// the plan ends short of the carry-over, the higher levels had no part in that, in any slot.
pub proof fn higher_levels_spare_the_carry_over(
  device: Device,
  stored: Amount,
  incomes: [Amount],
  carry_over: CarryOver,
  cushions: Cushions,
  start: Size,
  hold: RunningHold?,
  lowered: [Slot],
) {
  spec cap = carry_over.spend_up_to_level
  spec last = incomes.size - 1

  require stored <= device.store.capacity, carry_over.amount <= device.store.capacity
  require cushions.fit_in(device.store), holds.fits(hold, device)
  require incomes.size > 0, is_a_run(device, stored, incomes, lowered)

  claim if plan(device, stored, incomes, carry_over, cushions, start, hold) returns planned
      and (every at, slot in planned.slots { lowered[at].level == min(slot.level, cap) })
      and planned.slots[last].flow.after < carry_over.amount {
    planned.slots[last].level <= cap
      and planned.slots[last].flow.after >= lowered[last].flow.after
      and planned.slots[last].flow.shortage <= lowered[last].flow.shortage
  }

  problem = Problem { device, stored, incomes, carry_over, cushions, start }
  if plan(device, stored, incomes, carry_over, cushions, start, hold) returns planned
      and (every at, slot in planned.slots { lowered[at].level == min(slot.level, cap) }) {
    a_run_has_its_schedules_accounts(problem, lowered, capped(planned.slots, cap), incomes.size)
  }
}

// Each slot leaves the cushion of every level below its own.
pub proof fn a_slot_leaves_the_cushions_below_its_level(
  device: Device,
  stored: Amount,
  incomes: [Amount],
  carry_over: CarryOver,
  cushions: Cushions,
  start: Size,
  hold: RunningHold?,
) {
  require stored <= device.store.capacity, carry_over.amount <= device.store.capacity
  require cushions.fit_in(device.store), holds.fits(hold, device)

  claim if plan(device, stored, incomes, carry_over, cushions, start, hold) returns planned {
    every at, slot in planned.slots {
      every lower in 0..slot.level { slot.flow.after >= cushions.amount(lower, start + at + 1) }
    }
  }
}

// `lowered` is the same plan, with each slot capped at `level`. Where the plan ends a slot short of
// that level's cushion, the higher levels had no part in that, in any slot.
pub proof fn higher_levels_spare_a_cushion(
  device: Device,
  stored: Amount,
  incomes: [Amount],
  carry_over: CarryOver,
  cushions: Cushions,
  start: Size,
  hold: RunningHold?,
  level: Size,
  lowered: [Slot],
) {
  require stored <= device.store.capacity, carry_over.amount <= device.store.capacity
  require cushions.fit_in(device.store), holds.fits(hold, device)
  require level < device.costs.size, is_a_run(device, stored, incomes, lowered)

  claim if plan(device, stored, incomes, carry_over, cushions, start, hold) returns planned
      and (every at, slot in planned.slots { lowered[at].level == min(slot.level, level) }) {
    every at, slot in planned.slots {
      if slot.flow.after < cushions.amount(level, start + at + 1) {
        slot.level <= level
          and slot.flow.after >= lowered[at].flow.after
          and slot.flow.shortage <= lowered[at].flow.shortage
      }
    }
  }

  problem = Problem { device, stored, incomes, carry_over, cushions, start }
  if plan(device, stored, incomes, carry_over, cushions, start, hold) returns planned
      and (every at, slot in planned.slots { lowered[at].level == min(slot.level, level) }) {
    prove problem.spares_cushion(planned.slots, level)
    a_run_has_its_schedules_accounts(problem, lowered, capped(planned.slots, level), incomes.size)
  }
}

// `held` runs the first `count` of the hold's slots at its level, and all the others at the weakest
// level of the plan with no hold. If the hold is above level 1, those that work in that plan still
// do. If the held level could afford that, the plan keeps those slots.
pub proof fn a_hold_is_kept_as_far_as_it_can_be_afforded(
  device: Device,
  stored: Amount,
  incomes: [Amount],
  carry_over: CarryOver,
  cushions: Cushions,
  start: Size,
  hold: RunningHold,
  count: Size,
  held: [Slot],
) {
  require stored <= device.store.capacity, carry_over.amount <= device.store.capacity
  require cushions.fit_in(device.store), holds.fits(hold, device)
  require 0 < count <= min(hold.slots_left, incomes.size), is_a_run(device, stored, incomes, held)

  spec is_affordable = (every slot in held {
    slot.flow.shortage == 0 and slot.flow.after >= device.store.reserve
  })
    and leaves_lower_cushions(held, hold.level, cushions, start)
    and (hold.level <= carry_over.spend_up_to_level
      or held[incomes.size - 1].flow.after >= carry_over.amount)

  claim if is_affordable
      and plan(device, stored, incomes, carry_over, cushions, start) returns usual
      and plan(device, stored, incomes, carry_over, cushions, start, hold) returns planned
      and usual.weakest_level() is some(weakest)
      and every at, slot in held {
        spared = if hold.level > 1 and usual.slots[at].level > 0 {
          max(weakest, 1)
        } else {
          weakest
        }

        slot.level == if at < count { hold.level } else { spared }
      } {
    every at in 0..count { planned.slots[at].level >= hold.level }
  }

  problem = Problem { device, stored, incomes, carry_over, cushions, start }
  if is_affordable
      and plan(device, stored, incomes, carry_over, cushions, start) returns usual
      and usual.weakest_level() is some(weakest)
      and weakest < hold.level
      and every at, slot in held {
        spared = if hold.level > 1 and usual.slots[at].level > 0 {
          max(weakest, 1)
        } else {
          weakest
        }

        slot.level == if at < count { hold.level } else { spared }
      } {
    levels = burst(capped(usual.slots, spared_level(weakest, hold.level)), hold.level, count)
    a_run_has_its_schedules_accounts(problem, held, levels, incomes.size)
    prove problem.can_afford(levels, hold.level)
  }
}

// Compared with no hold, a hold leaves the weakest slot as it is, and never leaves its level sooner
// or drops further in the coming slot. It changes nothing if its slots are at its level already.
pub proof fn a_hold_does_no_harm(
  device: Device,
  stored: Amount,
  incomes: [Amount],
  carry_over: CarryOver,
  cushions: Cushions,
  start: Size,
  hold: RunningHold,
) {
  spec held_slots = min(hold.slots_left, incomes.size)

  require stored <= device.store.capacity, carry_over.amount <= device.store.capacity
  require cushions.fit_in(device.store), holds.fits(hold, device), incomes.size > 0

  claim if plan(device, stored, incomes, carry_over, cushions, start) returns usual
      and plan(device, stored, incomes, carry_over, cushions, start, hold) returns planned {
    planned.weakest_level() == usual.weakest_level()
      and planned.slots[0].level >= min(usual.slots[0].level, hold.level)
      and (every count in 0..=held_slots {
        if starts_at(usual.slots, hold.level, count) { starts_at(planned.slots, hold.level, count) }
      })
      and if starts_at(usual.slots, hold.level, held_slots) { planned == usual }
  }

  a_fuller_store_never_lowers_the_weakest_slot(
    device, stored, stored, incomes, carry_over, cushions, start, hold, none,
  )
  a_fuller_store_never_lowers_the_weakest_slot(
    device, stored, stored, incomes, carry_over, cushions, start, none, hold,
  )
}

// A hold above level 1 takes only what slots would have spent above both level 1 and the weakest
// level. So each slot that would be working with no hold still is.
pub proof fn a_hold_above_level_1_idles_no_slot(
  device: Device,
  stored: Amount,
  incomes: [Amount],
  carry_over: CarryOver,
  cushions: Cushions,
  start: Size,
  hold: RunningHold,
) {
  require stored <= device.store.capacity, carry_over.amount <= device.store.capacity
  require cushions.fit_in(device.store), holds.fits(hold, device), hold.level > 1

  claim if plan(device, stored, incomes, carry_over, cushions, start) returns usual
      and plan(device, stored, incomes, carry_over, cushions, start, hold) returns planned
      and usual.weakest_level() is some(weakest) {
    every at, slot in usual.slots { planned.slots[at].level >= min(slot.level, max(weakest, 1)) }
  }

  if incomes.size > 0 {
    a_hold_does_no_harm(device, stored, incomes, carry_over, cushions, start, hold)
  }
}

// The end of a slot is measured against the next place's cushions.
pub spec fn leaves_lower_cushions(
  slots: [Slot],
  level: Size,
  cushions: Cushions,
  start: Size,
) -> Bool {
  every at, slot in slots {
    every lower in 0..level { slot.flow.after >= cushions.amount(lower, start + at + 1) }
  }
}

// What would happen if the device ran at these slots' levels, whether or not it can afford them.
pub spec fn is_a_run(device: Device, stored: Amount, incomes: [Amount], slots: [Slot]) -> Bool {
  slots.size == incomes.size and every at, slot in slots {
    before = if at == 0 { stored } else { slots[at - 1].flow.after }
    slot.level < device.costs.size
      and before <= device.store.capacity
      and slot.flow == device.store.flow(before, incomes[at], device.costs[slot.level])
  }
}

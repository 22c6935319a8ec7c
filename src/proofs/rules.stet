// The rules of a plan, stated only in terms of what a caller can see.
//
// Each holds for any `Inputs`, which are the arguments of a plan. A rule is its `require` and
// `claim` lines, whose terms are in terms/rules.stet. The lines after those are only its proof.

part of planning

// Accounts

pub proof fn every_unit_is_accounted_for(given: Inputs) {
  spec slots = given.plan().slots

  claim slots.size == given.incomes.size and every at, slot in slots {
    flow = slot.flow
    previous = if at == 0 { given.stored } else { slots[at - 1].flow.after }
    flow.after == previous + given.incomes[at] - flow.used - flow.lost - flow.spill
      and flow.used + flow.shortage == given.device.costs[slot.level]
  }
}

// So all that's proved of `Store.flow`, such as its losses, holds of each planned slot.
pub proof fn a_plan_is_what_its_levels_would_do(given: Inputs) {
  claim given.is_a_run(given.plan().slots)
}

// What a level must leave

// `frugal` is the same device without its optional levels. A slot that ends short or below the
// reserve does nothing optional, and the frugal device would have fared no better in it.
pub proof fn optional_activity_spares_the_reserve(given: Inputs, frugal: Device) {
  spec bare = Inputs { ..given, device: frugal, running_hold: none }

  require frugal.store == given.device.store, frugal.costs == [given.device.costs[0]]

  claim every at, slot in given.plan().slots {
    if slot.flow.after < given.device.store.reserve or slot.flow.shortage > 0 {
      slot.level == 0 and ends_no_worse(slot, bare.plan().slots[at])
    }
  }

  size = given.incomes.size
  a_plan_is_safe(given)
  fuller_stays_fuller(bare.problem(), given.problem(), 0, size)
  a_run_has_its_schedules_accounts(
    bare.problem(),
    bare.plan().slots,
    bare.problem().steady(0),
    size,
  )
}

pub proof fn a_slot_leaves_the_cushions_below_its_level(given: Inputs) {
  claim every at, slot in given.plan().slots { given.leaves_lower_cushions(slot, at, slot.level) }

  a_plan_is_safe(given)
}

// Where the plan ends a slot short of a level's cushion, the higher levels had no part in that, in
// any slot.
pub proof fn higher_levels_spare_a_cushion(given: Inputs, level: Size, run: [Slot]) {
  spec slots = given.plan().slots

  require level < given.device.costs.size, given.is_a_run(run), is_capped(run, slots, level)

  claim every at, slot in slots {
    if slot.flow.after < given.cushion_after(level, at) {
      slot.level <= level and ends_no_worse(slot, run[at])
    }
  }

  a_plan_is_safe(given)
  prove given.problem().spares_cushion(slots, level)
  a_run_has_its_schedules_accounts(given.problem(), run, capped(slots, level), run.size)
}

// If the plan ends short of the carry-over, the levels that mayn't spend it had no part in that, in
// any slot.
pub proof fn higher_levels_spare_the_carry_over(given: Inputs, run: [Slot]) {
  spec slots = given.plan().slots
  spec cap = given.carry_over.spend_up_to_level
  spec last = run.size - 1

  require run.size > 0, given.is_a_run(run), is_capped(run, slots, cap)

  claim if slots[last].flow.after < given.carry_over.amount {
    slots[last].level <= cap and ends_no_worse(slots[last], run[last])
  }

  a_plan_is_safe(given)
  a_run_has_its_schedules_accounts(given.problem(), run, capped(slots, cap), run.size)
}

// The weakest slot

// `steady` runs an optional level in every slot. The plan reaches that level throughout exactly
// when that run is affordable.
pub proof fn the_weakest_slot_is_the_best_that_could_be_kept_up(
  given: Inputs,
  level: Size,
  steady: [Slot],
) {
  require steady.size > 0, given.is_a_run(steady)
  require level > 0, every slot in steady { slot.level == level }

  claim given.plan().weakest_level() is some(weakest)
    and (weakest >= level) == given.is_affordable(steady, level)

  a_plan_is_safe(given)
  a_run_is_as_affordable_as_its_schedule(given, steady, given.problem().steady(level), level)
}

// The two may have different holds, since a fuller store may have risen where the other didn't.
pub proof fn a_fuller_store_never_lowers_the_weakest_slot(emptier: Inputs, fuller: Inputs) {
  require emptier.stored <= fuller.stored
  require fuller == Inputs { ..emptier, stored: fuller.stored, running_hold: fuller.running_hold }

  claim if emptier.plan().weakest_level() is some(weakest) {
    fuller.plan().weakest_level() is some(level) and level >= weakest
  }

  a_plan_is_safe(emptier)
  a_plan_is_safe(fuller)
  if emptier.plan().weakest_level() is some(weakest) {
    fuller_stays_fuller(emptier.problem(), fuller.problem(), weakest, fuller.incomes.size)
  }
}

// Working now

// A device only ever runs a plan's first slot, so a rise that's put off may never come. `eager`
// runs that slot at `level`, and the others one level lower. If that's affordable and borrows no
// carry-over, the plan's first slot is at least as high. This holds of level 1, and on a store that
// leaks fast, of the level just above the plan's weakest.
pub proof fn a_rise_that_is_affordable_now_is_not_put_off(
  given: Inputs,
  level: Size,
  eager: [Slot],
) {
  spec leaks_fast = given.device.store.losses.leak_fast(given.incomes.size)

  require level == 1 or (level > 1 and leaks_fast and given.plan().weakest_level() == level - 1)
  require eager.size > 0, given.is_a_run(eager)
  require every at, slot in eager {
    slot.level == if at == 0 { level } else { level - 1 }
  }

  require given.is_affordable(eager, level), given.leaves_carry_over(eager[0], level)

  claim given.plan().slots[0].level >= level

  problem = given.problem()
  levels = burst(problem.steady(level - 1), level, 1)
  a_plan_is_safe(given)
  a_hold_leaves_the_weakest_slot_as_it_is(given)
  a_run_has_its_schedules_accounts(problem, eager, levels, eager.size)
  a_run_is_as_affordable_as_its_schedule(given, eager, levels, level)
  prove problem.can_rise_now(level)
}

// Whatever two carry-overs save, their plans have the same idle slots if level 1 may spend both.
// They may have different holds, since one may have risen where the other didn't.
pub proof fn a_carry_over_that_level_1_may_spend_idles_no_slot(one: Inputs, other: Inputs) {
  require other == Inputs { ..one, carry_over: other.carry_over, running_hold: other.running_hold }
  require one.carry_over.spend_up_to_level >= 1, other.carry_over.spend_up_to_level >= 1

  claim idle_alike(one.plan().slots, other.plan().slots)

  work_ignores_a_spendable_carry_over(
    one.problem(),
    other.problem(),
    one.plan().slots,
    other.plan().slots,
    one.incomes.size,
  )
}

// A caller who only says how much to save has no more idle slots than one who saves nothing.
pub proof fn an_amount_alone_idles_no_slot(given: Inputs) {
  spec spending = Inputs { ..given, carry_over: CarryOver {} }

  require given.carry_over == CarryOver { amount: given.carry_over.amount }

  claim idle_alike(given.plan().slots, spending.plan().slots)

  a_carry_over_that_level_1_may_spend_idles_no_slot(given, spending)
}

// Holds

// `run` has the first `count` of the hold's slots at its level, and all the others at the weakest
// level of the usual plan. If the hold is above level 1, those that work in that plan still do. If
// the held level could afford that, the plan keeps those slots.
pub proof fn a_hold_is_kept_as_far_as_it_can_be_afforded(
  given: Inputs,
  level: Size,
  weakest: Size,
  count: Size,
  run: [Slot],
) {
  spec usual = given.usual_plan()

  require given.running_hold?.level == level, 0 < count <= given.held_slots()
  require usual.weakest_level() == weakest, given.is_a_run(run), given.is_affordable(run, level)
  require every at, slot in run {
    spared = if level > 1 and usual.slots[at].level > 0 { max(weakest, 1) } else { weakest }
    slot.level == if at < count { level } else { spared }
  }

  claim starts_at(given.plan().slots, level, count)

  if weakest < level {
    levels = burst(capped(usual.slots, spared_level(weakest, level)), level, count)
    a_run_is_as_affordable_as_its_schedule(given, run, levels, level)
    prove given.problem().can_afford_hold(usual.slots, level, count)
  }
}

pub proof fn a_hold_leaves_the_weakest_slot_as_it_is(given: Inputs) {
  claim given.plan().weakest_level() == given.usual_plan().weakest_level()

  a_fuller_store_never_lowers_the_weakest_slot(given, Inputs { ..given, running_hold: none })
  a_fuller_store_never_lowers_the_weakest_slot(Inputs { ..given, running_hold: none }, given)
}

pub proof fn a_hold_never_drops_below_its_level_sooner(given: Inputs, level: Size, count: Size) {
  require given.running_hold?.level == level, count <= given.held_slots()
  require starts_at(given.usual_plan().slots, level, count)

  claim starts_at(given.plan().slots, level, count)
}

pub proof fn a_hold_never_drops_further_in_the_coming_slot(given: Inputs, level: Size) {
  require given.running_hold?.level == level, given.incomes.size > 0

  claim given.plan().slots[0].level >= min(given.usual_plan().slots[0].level, level)
}

pub proof fn a_hold_that_is_not_needed_changes_nothing(given: Inputs, level: Size) {
  require given.running_hold?.level == level
  require starts_at(given.usual_plan().slots, level, given.held_slots())

  claim given.plan() == given.usual_plan()
}

// A hold above level 1 takes only what slots would have spent above both level 1 and the weakest
// level. So each slot that would be working with no hold still is.
pub proof fn a_hold_above_level_1_idles_no_slot(given: Inputs, weakest: Size) {
  require (given.running_hold?.level else 0) > 1, given.usual_plan().weakest_level() == weakest

  claim every at, slot in given.usual_plan().slots {
    given.plan().slots[at].level >= min(slot.level, max(weakest, 1))
  }

  a_hold_leaves_the_weakest_slot_as_it_is(given)
}

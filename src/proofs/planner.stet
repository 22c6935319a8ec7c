// Carries the rules of a plan over to a planner.

part of planner

// The planner's plan is the plan of these, so every rule holds of it.
spec fn Planner.inputs(self) -> planning.Inputs {
  claim result.plan() == @plan

  planning.Inputs {
    device: @device,
    stored: @stored,
    incomes: outlook(@forecaster, @cycles_ahead),
    carry_over: @carry_over,
    cushions: @autonomy.cushions,
    start: @forecaster.slot,
    running_hold: @running_hold,
  }
}

// What `Planner.level` needs to know of the plan's first slot.
proof fn the_coming_slot_is_affordable(planner: Planner) {
  spec store = planner.device.store
  spec slot = planner.plan.slots[0]

  claim slot.level < planner.device.costs.size
  claim if slot.level > 0 {
    store.balance(planner.stored, slot.flow.income, planner.device.costs[slot.level])
      >= store.reserve
  }

  prove slot.level == 0 or slot.flow.net() >= store.reserve
}

// After a slot that ran above some level, brought at least its forecast and used no more than its
// cost, the store can carry that level through its whole stretch, from where the planner then is.
pub fn report_as_planned(edit planner: Planner, income: Amount, used: Amount, lower: Size) {
  proved require lower < planner.level() and used <= planner.device.costs[planner.level()]
  proved require income >= planner.plan.slots[0].flow.income

  claim planner.autonomy.outlasts(lower, planner.forecaster.slot, planner.stored)

  proof the_coming_slot_leaves_the_cushion(planner, income, used, lower)
  planner.report(income, used)
}

proof fn the_coming_slot_leaves_the_cushion(
  planner: Planner,
  income: Amount,
  used: Amount,
  lower: Size,
) {
  spec slot = planner.plan.slots[0]

  require lower < slot.level < planner.device.costs.size
  require income >= slot.flow.income, used <= planner.device.costs[slot.level]

  claim planner.device.store.flow(planner.stored, income, used).after
    >= planner.autonomy.cushions.amount(lower, planner.forecaster.slot + 1)

  // The planned slot leaves the cushion, and the real one leaves at least as much.
  given = planner.inputs()
  planning.a_slot_leaves_the_cushions_below_its_level(given)
  prove given.leaves_lower_cushions(slot, 0, slot.level)
  prove slot.flow.after >= given.cushion_after(lower, 0)
  planning.a_plan_is_what_its_levels_would_do(given)
  prove planner.device.store.flow(planner.stored, income, used).after >= slot.flow.after
}

// A fuller store never lowers a planner's weakest slot. Two planners that start alike but for their
// stores stay so through every call, and the fuller one's weakest slot is then never the lower.
// That says nothing of their holds, which may differ.

spec fn differ_only_in_store(emptier: Planner, fuller: Planner) -> Bool {
  emptier.stored <= fuller.stored
    and emptier.device == fuller.device
    and emptier.autonomy == fuller.autonomy
    and identical(emptier.forecaster, fuller.forecaster)
    and emptier.cycles_ahead == fuller.cycles_ahead
    and emptier.carry_over == fuller.carry_over
}

pub proof fn the_fuller_planner_is_never_weaker(emptier: Planner, fuller: Planner) {
  require differ_only_in_store(emptier, fuller)

  claim emptier.plan.weakest_level() is some(weakest)
    and fuller.plan.weakest_level() is some(level)
    and level >= weakest

  planning.a_fuller_store_never_lowers_the_weakest_slot(emptier.inputs(), fuller.inputs())
}

pub proof fn a_fuller_start_changes_nothing_else(
  device: Device,
  forecaster: Forecaster,
  less: Amount,
  more: Amount,
  horizon: Horizon,
  hold: Hold,
) {
  require less <= more

  claim if Planner.new(device, forecaster, less, horizon, hold) returns emptier
      and Planner.new(device, forecaster, more, horizon, hold) returns fuller {
    differ_only_in_store(emptier, fuller)
  }
}

pub proof fn a_fuller_start_with_autonomy_changes_nothing_else(
  autonomy: Autonomy,
  forecaster: Forecaster,
  less: Amount,
  more: Amount,
  horizon: Horizon,
  hold: Hold,
) {
  require less <= more

  claim if Planner.with_autonomy(autonomy, forecaster, less, horizon, hold) returns emptier
      and Planner.with_autonomy(autonomy, forecaster, more, horizon, hold) returns fuller {
    differ_only_in_store(emptier, fuller)
  }
}

// Both get the same income. The emptier one may also have used more.
pub fn report_to_both(
  edit emptier: Planner,
  edit fuller: Planner,
  income: Amount,
  more_used: Amount,
  less_used: Amount,
) {
  proved require differ_only_in_store(emptier, fuller) and less_used <= more_used

  claim differ_only_in_store(emptier, fuller)

  // Without this, the proof takes a long search.
  proof planning.more_stored_and_less_used_leave_more(
    fuller.device.store, income, emptier.stored, fuller.stored, more_used, less_used,
  )
  emptier.report(income, more_used)
  fuller.report(income, less_used)
}

pub fn resume_both(
  edit emptier: Planner,
  edit fuller: Planner,
  missed_slots: Size,
  less: Amount,
  more: Amount,
) fails OverCapacity {
  proved require differ_only_in_store(emptier, fuller)
  proved require less <= more <= fuller.device.store.capacity

  claim succeeds and differ_only_in_store(emptier, fuller)

  emptier.resume(missed_slots, less)
  fuller.resume(missed_slots, more)
}

pub fn set_both_stores(edit emptier: Planner, edit fuller: Planner, less: Amount, more: Amount)
    fails OverCapacity {
  proved require differ_only_in_store(emptier, fuller)
  proved require less <= more <= fuller.device.store.capacity

  claim succeeds and differ_only_in_store(emptier, fuller)

  emptier.set_stored(less)
  fuller.set_stored(more)
}

// `plain` has a hold of 1, and is otherwise like `planner`. Their plans are the same if no hold is
// running, or if the plain one already has the hold's remaining slots at its level or higher.
pub proof fn only_a_hold_that_is_needed_changes_the_plan(planner: Planner, plain: Planner) {
  require differ_only_in_store(plain, planner), plain.stored == planner.stored, plain.hold == 1

  claim plain.running_hold is none
  claim if planner.running_hold is none { planner.plan == plain.plan }
  claim if planner.running_hold is some(running)
      and plain.plan.slots.first_items(running.slots_left)
        .all(slot => slot.level >= running.level) {
    planner.plan == plain.plan
  }

  if planner.running_hold is some(running)
      and planning.starts_at(plain.plan.slots, running.level, planner.inputs().held_slots()) {
    planning.a_hold_that_is_not_needed_changes_nothing(planner.inputs(), running.level)
  }
}

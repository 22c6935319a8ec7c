// Joins the forecaster to the plan: it takes each slot's report, and plans again.

part proofs/planner

import ./autonomy { Autonomy }
import ./devices { Device, OverCapacity, check_fits }
import ./forecasting { Count, Forecaster }
import ./holds { Hold, RunningHold }
import ./planning { CarryOver }
import ./plans { Plan, Prediction }
import ./storage { Amount, Flow }

// Where each plan ends, and what it leaves for the time after.
pub data Horizon {
  // A plan covers the rest of this cycle and this many more. A surplus or a deficit is spread over
  // that time, so make it about as long as the lean stretches that the store is meant to bridge.
  cycles_ahead: Count = 6,
  // By default this is halfway from the reserve to the capacity, which leaves as much room for a
  // good stretch as supply for a lean one, and level 1 may spend it.
  carry_over: CarryOver? = none,
}

// The lean incomes don't repeat a whole number of times in a cycle, so they would drift against it.
pub data CycleMismatch { lean_slots: Size, slots_per_cycle: Count }

CycleMismatch is Shown {
  fn text(self) -> Text {
    "a list of {@lean_slots} lean incomes doesn't divide a cycle of "
      + "{@slots_per_cycle.with_noun("slot", "slots")}"
  }
}

pub type Planner {
  pub readonly device: Device,
  pub readonly autonomy: Autonomy,
  pub readonly forecaster: Forecaster,
  pub readonly cycles_ahead: Count,
  pub readonly carry_over: CarryOver,
  pub readonly hold: Hold,
  pub readonly stored: Amount,
  pub readonly plan: Plan,
  // The level of the slot just before the coming one, or none if that slot wasn't reported.
  pub readonly previous_level: Size? = none,
  pub readonly running_hold: RunningHold? = none,
}
  claim @stored <= @device.store.capacity and @carry_over.amount <= @device.store.capacity
  claim @autonomy.device == @device
  claim @forecaster.slots_per_cycle() % @autonomy.lean_incomes.size == 0
  claim @plan.slots.size > 0
  // So a hold of 1 holds nothing.
  claim (@running_hold?.slots_left else 0) < @hold
  claim holds.fits(@running_hold, @device)
  // A hold only ever keeps a level. One above the last slot's would itself cause a rise.
  claim if @running_hold is some(running) {
    @previous_level is some(previous) and running.level <= previous
  }
  // The plan is never stale, so the rules that are proved of planning.plan always hold of it.
  claim @plan == planning.plan(
    @device,
    @stored,
    outlook(@forecaster, @cycles_ahead),
    @carry_over,
    @autonomy.cushions,
    @forecaster.slot,
    @running_hold,
  )
  // The settings never change. A carry-over that followed the store would let a fuller store lower
  // the weakest slot.
  claim every method {
    @device == old @device
      and @autonomy == old @autonomy
      and @cycles_ahead == old @cycles_ahead
      and @carry_over == old @carry_over
      and @hold == old @hold
  }

// The forecaster may be new, or may already have learned from past income.
pub fn Planner.new(
  take device: Device,
  take forecaster: Forecaster,
  stored: Amount,
  horizon: Horizon = Horizon {},
  hold: Hold = 1,
) -> Planner fails OverCapacity {
  claim fails == (max(stored, horizon.carry_over?.amount else 0) > (old device).store.capacity)
  claim if succeeds {
    result.device == old device
      and result.autonomy.stretches.is_empty()
      and result.starts_as_given(old forecaster, stored, horizon, hold)
  }

  Planner.start(Autonomy.without_stretches(device), forecaster, stored, horizon, hold)
}

// A planner whose plans leave the cushions. The lean incomes start at slot 0 of the cycle.
pub fn Planner.with_autonomy(
  take autonomy: Autonomy,
  take forecaster: Forecaster,
  stored: Amount,
  horizon: Horizon = Horizon {},
  hold: Hold = 1,
) -> Planner fails OverCapacity | CycleMismatch {
  claim fails
    == ((old forecaster).slots_per_cycle() % (old autonomy).lean_incomes.size != 0
      or max(stored, horizon.carry_over?.amount else 0) > (old autonomy).device.store.capacity)
  claim if succeeds {
    result.autonomy == old autonomy
      and result.starts_as_given(old forecaster, stored, horizon, hold)
  }

  lean_slots = autonomy.lean_incomes.size
  slots_per_cycle = forecaster.slots_per_cycle()
  if slots_per_cycle % lean_slots != 0 { fail CycleMismatch { lean_slots, slots_per_cycle } }
  Planner.start(autonomy, forecaster, stored, horizon, hold)
}

fn Planner.start(
  take autonomy: Autonomy,
  take forecaster: Forecaster,
  stored: Amount,
  horizon: Horizon,
  hold: Hold,
) -> Planner fails OverCapacity {
  proved require forecaster.slots_per_cycle() % autonomy.lean_incomes.size == 0

  store = autonomy.device.store
  cycles_ahead = horizon.cycles_ahead
  carry_over = horizon.carry_over else CarryOver { amount: (store.reserve + store.capacity) / 2 }
  check_fits(store, stored)
  check_fits(store, carry_over.amount)

  plan = plan_ahead(autonomy, forecaster, cycles_ahead, stored, carry_over, running_hold: none)
  device = autonomy.device
  Planner { device, autonomy, forecaster, cycles_ahead, carry_over, hold, stored, plan }
}

spec fn Planner.starts_as_given(
  self,
  forecaster: Forecaster,
  stored: Amount,
  horizon: Horizon,
  hold: Hold,
) -> Bool {
  // Halfway leaves as much room above it as supply below, to within a unit.
  room = @device.store.capacity - @carry_over.amount
  supply = @carry_over.amount - @device.store.reserve
  is_default = 0 <= room - supply <= 1 and @carry_over.spend_up_to_level == 1

  identical(@forecaster, forecaster)
    and @stored == stored
    and @cycles_ahead == horizon.cycles_ahead
    and if horizon.carry_over is some(given) { @carry_over == given } else { is_default }
    and @hold == hold
    and @previous_level is none
    and @running_hold is none
}

// The level to run in the coming slot.
pub fn Planner.level(self) -> Size {
  spec store = @device.store

  claim never panics
  claim result == @plan.slots[0].level and result < @device.costs.size

  // A device that runs an optional level can pay for it and keep its reserve, as long as the slot
  // brings at least what was forecast and uses no more than its cost.
  claim every income: Amount {
    every used: Amount {
      if result > 0 and income >= @plan.slots[0].flow.income and used <= @device.costs[result] {
        flow = store.flow(@stored, income, used)
        flow.after >= store.reserve and flow.shortage == 0
      }
    }
  }

  proof the_coming_slot_is_affordable(self)
  @plan.slots[0].level
}

// The slots of the plan that will end short of a level's cushion, and by how much, soonest first.
pub fn Planner.warnings(self, level: Size) -> List<Prediction> {
  claim @plan.lists_gaps(result, @autonomy.cushions, level, @forecaster.slot)

  @autonomy.warnings(@plan, level, start: @forecaster.slot)
}

// Ends a slot with what really came in and was used, which needn't be what was planned, and plans
// again. Returns the slot's accounts, in which any use that the store can't explain is a shortage.
pub fn Planner.report(edit self, income: Amount, used: Amount) -> ignorable Flow {
  claim result == @device.store.flow(old @stored, income, used) and @stored == result.after

  // All of the income is learned, whatever was used, lost or spilled.
  claim identical(@forecaster, after_recording(old @forecaster, income))

  // The slot's level is the one that was given for it, whatever was used.
  spec given = (old @plan).slots[0].level
  claim @previous_level == given
  claim @running_hold == holds.after_slot(old @running_hold, @hold, old @previous_level, given)

  level = @level()
  flow = @device.store.flow(@stored, income, used)
  @running_hold = holds.after_slot(@running_hold, @hold, @previous_level, level)
  @previous_level = level
  @forecaster.record(income)
  @stored = flow.after
  @plan = plan_ahead(@autonomy, @forecaster, @cycles_ahead, @stored, @carry_over, @running_hold)
  flow
}

// Replaces the amount that's thought to be in the store, as after reading a gauge or topping it up,
// and plans again.
pub fn Planner.set_stored(edit self, stored: Amount) fails OverCapacity {
  claim fails == (stored > @device.store.capacity)
  claim if succeeds {
    @stored == stored and identical(@forecaster, after_skipping(old @forecaster, 0))
  } else {
    identical(self, old self)
  }

  claim @running_hold == old @running_hold and @previous_level == old @previous_level

  @resume(0, stored)
}

// Picks up after slots that went unreported, as when the device was off, and plans again.
pub fn Planner.resume(edit self, missed_slots: Size, stored: Amount) fails OverCapacity {
  claim fails == (stored > @device.store.capacity)
  claim if succeeds {
    @stored == stored and identical(@forecaster, after_skipping(old @forecaster, missed_slots))
  } else {
    identical(self, old self)
  }

  claim if succeeds and missed_slots > 0 {
    @running_hold is none and @previous_level is none
  } else {
    @running_hold == old @running_hold and @previous_level == old @previous_level
  }

  check_fits(@device.store, stored)
  if missed_slots > 0 {
    @running_hold = none
    @previous_level = none
  }

  @forecaster.skip(missed_slots)
  @stored = stored
  @plan = plan_ahead(@autonomy, @forecaster, @cycles_ahead, stored, @carry_over, @running_hold)
}

fn plan_ahead(
  autonomy: Autonomy,
  forecaster: Forecaster,
  cycles_ahead: Count,
  stored: Amount,
  carry_over: CarryOver,
  running_hold: RunningHold?,
) -> Plan {
  require max(stored, carry_over.amount) <= autonomy.device.store.capacity
  proved require holds.fits(running_hold, autonomy.device)

  incomes = outlook(forecaster, cycles_ahead)
  Autonomy { device, cushions, .. } = autonomy
  planning.plan(device, stored, incomes, carry_over, cushions, forecaster.slot, running_hold)
}

// The incomes to plan for. They always stop at the end of a cycle, since a carry-over that was due
// now at dusk and now at dawn would make the levels swing.
fn outlook(forecaster: Forecaster, cycles_ahead: Count) -> List<Amount> {
  spec rest_of_cycle = forecaster.slots_per_cycle() - forecaster.slot

  claim result.size == rest_of_cycle + cycles_ahead * forecaster.slots_per_cycle()
  claim result == forecaster.forecast(result.size)

  forecaster.forecast((cycles_ahead + 1) * forecaster.slots_per_cycle() - forecaster.slot)
}

// A claim can't make a call that edits, so the claims above make these on a copy.

fn after_recording(take forecaster: Forecaster, income: Amount) -> Forecaster {
  forecaster.record(income)
  forecaster
}

fn after_skipping(take forecaster: Forecaster, slots: Size) -> Forecaster {
  forecaster.skip(slots)
  forecaster
}

// Joins the forecaster to the plan: it takes each slot's report, and plans again.

part proofs/planner

import ./cushions { Cushions }
import ./devices { Device, OverCapacity, check_fits }
import ./forecasting { Count, Forecaster }
import ./planning { CarryOver }
import ./plans { Plan }
import ./storage { Amount, Flow }

// Where each plan ends, and what it leaves for the time after.
pub data Horizon {
  // A plan covers the rest of this cycle and this many more. A surplus or a deficit is spread over
  // that time, so make it about as long as the lean stretches that the store is meant to bridge.
  cycles_ahead: Count = 6,
  // By default this is halfway from the reserve to the capacity, which leaves as much room for a
  // good stretch as supply for a lean one, and level 1 may spend it.
  carry_over: CarryOver? = none,
}

pub type Planner {
  pub readonly device: Device,
  pub readonly forecaster: Forecaster,
  pub readonly cycles_ahead: Count,
  pub readonly carry_over: CarryOver,
  pub readonly stored: Amount,
  pub readonly plan: Plan,
}
  claim @stored <= @device.store.capacity and @carry_over.amount <= @device.store.capacity
  claim @plan.slots.size > 0
  // The plan is never stale, so the rules that are proved of planning.plan always hold of it.
  claim @plan == planning.plan(@device, @stored, outlook(@forecaster, @cycles_ahead), @carry_over)
  // The settings never change. A carry-over that followed the store would let a fuller store lower
  // the weakest slot.
  claim every method {
    @device == old @device and @cycles_ahead == old @cycles_ahead and @carry_over == old @carry_over
  }

// The forecaster may be new, or may already have learned from past income.
pub fn Planner.new(
  take device: Device,
  take forecaster: Forecaster,
  stored: Amount,
  horizon: Horizon = Horizon {},
) -> Planner fails OverCapacity {
  claim fails == (max(stored, horizon.carry_over?.amount else 0) > (old device).store.capacity)
  claim if succeeds {
    result.device == old device
      and identical(result.forecaster, old forecaster)
      and result.stored == stored
      and result.cycles_ahead == horizon.cycles_ahead
  }

  claim if succeeds {
    if horizon.carry_over is some(given) {
      result.carry_over == given
    } else {
      // Halfway leaves as much room above it as supply below, to within a unit.
      room = result.device.store.capacity - result.carry_over.amount
      supply = result.carry_over.amount - result.device.store.reserve
      0 <= room - supply <= 1 and result.carry_over.spend_up_to_level == 1
    }
  }

  store = device.store
  cycles_ahead = horizon.cycles_ahead
  carry_over = horizon.carry_over
    else CarryOver { amount: (store.reserve + store.capacity) / 2, spend_up_to_level: 1 }
  check_fits(store, stored)
  check_fits(store, carry_over.amount)

  plan = planning.plan(device, stored, outlook(forecaster, cycles_ahead), carry_over)
  Planner { device, forecaster, cycles_ahead, carry_over, stored, plan }
}

// The level to run in the coming slot.
pub fn Planner.level(self) -> Size {
  spec store = @device.store

  claim never panics
  claim result == @plan.slots[0].level and result < @device.costs.size

  // A device that runs an optional level can pay for it and keep its reserve, as long as the slot
  // brings at least what was forecast and uses no more than its cost.
  claim every income: Amount {
    every used: Amount {
      if result > 0 and income >= @plan.slots[0].flow.income and used <= @device.costs[result] {
        flow = store.flow(@stored, income, used)
        flow.after >= store.reserve and flow.shortage == 0
      }
    }
  }

  proof the_coming_slot_is_affordable(self)
  @plan.slots[0].level
}

// Ends a slot with what really came in and was used, which needn't be what was planned, and plans
// again. Returns the slot's accounts, in which any use that the store can't explain is a shortage.
pub fn Planner.report(edit self, income: Amount, used: Amount) -> ignorable Flow {
  claim result == @device.store.flow(old @stored, income, used) and @stored == result.after

  // All of the income is learned, whatever was used, lost or spilled.
  claim identical(@forecaster, after_recording(old @forecaster, income))

  flow = @device.store.flow(@stored, income, used)
  @forecaster.record(income)
  @stored = flow.after
  @plan = planning.plan(@device, @stored, outlook(@forecaster, @cycles_ahead), @carry_over)
  flow
}

// Replaces the amount that's thought to be in the store, as after reading a gauge or topping it up,
// and plans again.
pub fn Planner.set_stored(edit self, stored: Amount) fails OverCapacity {
  claim fails == (stored > @device.store.capacity)
  claim if succeeds {
    @stored == stored and identical(@forecaster, after_skipping(old @forecaster, 0))
  } else {
    identical(self, old self)
  }

  @resume(0, stored)
}

// Picks up after slots that went unreported, as when the device was off, and plans again.
pub fn Planner.resume(edit self, missed_slots: Size, stored: Amount) fails OverCapacity {
  claim fails == (stored > @device.store.capacity)
  claim if succeeds {
    @stored == stored and identical(@forecaster, after_skipping(old @forecaster, missed_slots))
  } else {
    identical(self, old self)
  }

  check_fits(@device.store, stored)
  @forecaster.skip(missed_slots)
  @stored = stored
  @plan = planning.plan(@device, stored, outlook(@forecaster, @cycles_ahead), @carry_over)
}

// The incomes to plan for. They always stop at the end of a cycle, since a carry-over that was due
// now at dusk and now at dawn would make the levels swing.
fn outlook(forecaster: Forecaster, cycles_ahead: Count) -> List<Amount> {
  spec rest_of_cycle = forecaster.slots_per_cycle() - forecaster.slot

  claim result.size == rest_of_cycle + cycles_ahead * forecaster.slots_per_cycle()
  claim result == forecaster.forecast(result.size)

  forecaster.forecast((cycles_ahead + 1) * forecaster.slots_per_cycle() - forecaster.slot)
}

// A claim can't make a call that edits, so the claims above make these on a copy.

fn after_recording(take forecaster: Forecaster, income: Amount) -> Forecaster {
  forecaster.record(income)
  forecaster
}

fn after_skipping(take forecaster: Forecaster, slots: Size) -> Forecaster {
  forecaster.skip(slots)
  forecaster
}

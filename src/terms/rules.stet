// Terms for the rules in proofs/rules.stet. They speak only of what a caller gives and sees.

part of planning

// Any arguments that `plan` accepts.
pub spec data Inputs {
  device: Device,
  stored: Amount,
  incomes: List<Amount>,
  carry_over: CarryOver,
  cushions: Cushions,
  start: Size,
  running_hold: RunningHold?,
}
  where incomes.size <= Size.max_items()  // No program can hold a longer list.
    and max(stored, carry_over.amount) <= device.store.capacity
    and cushions.fit_in(device.store)
    and holds.fits(running_hold, device)

pub spec fn Inputs.plan(self) -> Plan {
  plan(@device, @stored, @incomes, @carry_over, @cushions, @start, @running_hold)
}

// The plan that there would be with no hold.
pub spec fn Inputs.usual_plan(self) -> Plan { Inputs { ..self, running_hold: none }.plan() }

// What would happen if the device ran at these slots' levels, whether or not it can afford them.
pub spec fn Inputs.is_a_run(self, slots: [Slot]) -> Bool {
  slots.size == @incomes.size and every at, slot in slots {
    before = if at == 0 { @stored } else { slots[at - 1].flow.after }
    slot.level < @device.costs.size
      and before <= @device.store.capacity
      and slot.flow == @device.store.flow(before, @incomes[at], @device.costs[slot.level])
  }
}

// The run leaves all that `level` has to. No slot runs short, or ends below the reserve or a lower
// level's cushion, and the last leaves a carry-over that the level mayn't spend.
pub spec fn Inputs.is_affordable(self, run: [Slot], level: Size) -> Bool {
  require run.size > 0

  (every at, slot in run {
    slot.flow.shortage == 0
      and slot.flow.after >= @device.store.reserve
      and @leaves_lower_cushions(slot, at, level)
  }) and @leaves_carry_over(run[run.size - 1], level)
}

pub spec fn Inputs.leaves_lower_cushions(self, slot: Slot, at: Int, level: Size) -> Bool {
  every lower in 0..level { slot.flow.after >= @cushion_after(lower, at) }
}

pub spec fn Inputs.leaves_carry_over(self, slot: Slot, level: Size) -> Bool {
  level <= @carry_over.spend_up_to_level or slot.flow.after >= @carry_over.amount
}

// The end of a slot is measured against the next place's cushion.
pub spec fn Inputs.cushion_after(self, level: Int, at: Int) -> Amount {
  @cushions.amount(level, @start + at + 1)
}

// How many of the plan's slots the running hold covers.
pub spec fn Inputs.held_slots(self) -> Size { min(@running_hold?.slots_left else 0, @incomes.size) }

// `run` has the levels of `slots`, with none above `cap`.
pub spec fn is_capped(run: [Slot], slots: [Slot], cap: Size) -> Bool {
  run.size == slots.size and every at, slot in slots { run[at].level == min(slot.level, cap) }
}

pub spec fn ends_no_worse(slot: Slot, other: Slot) -> Bool {
  slot.flow.after >= other.flow.after and slot.flow.shortage <= other.flow.shortage
}

pub spec fn idle_alike(one: [Slot], other: [Slot]) -> Bool {
  one.size == other.size and every at, slot in one { (slot.level == 0) == (other[at].level == 0) }
}

// The first `count` slots are at `level` or higher.
pub spec fn starts_at(slots: [Slot], level: Size, count: Int) -> Bool {
  count <= slots.size and every at in 0..count { slots[at].level >= level }
}

// Chooses a level for each slot of a forecast.
//
// Levels rise as water does: every slot that can afford level 1 gets it before any gets level 2,
// and so on. Each round takes one pass back and one forward, whatever the size of the store.

part proofs/planning, proofs/rules

import ./devices { Device }
import ./plans { Plan, Slot }
import ./storage { Amount, Store }

// What a plan saves for the time after its end.
pub data CarryOver {
  amount: Amount = 0,
  // Levels up to this one may spend it, so that the device doesn't stop work just to save.
  spend_up_to_level: Size = 0,
}

// All that a plan depends on.
type Problem { device: read Device, stored: Amount, incomes: [Amount], carry_over: CarryOver }
  where stored <= device.store.capacity and carry_over.amount <= device.store.capacity

// Plans a slot for each of `incomes`, starting with `stored` in the store.
pub fn plan(
  device: Device,
  stored: Amount,
  incomes: [Amount],
  carry_over: CarryOver = CarryOver {},
) -> Plan {
  require stored <= device.store.capacity, carry_over.amount <= device.store.capacity

  claim result.slots.size == incomes.size
  claim never panics

  Plan { slots: Problem { device, stored, incomes, carry_over }.solve() }
}

fn Problem.solve(self) -> List<Slot> {
  claim @adds_up(result)
  claim @spares_reserve(result)
  claim @optional_slots_leave_floors(result)
  claim @spares_carry_over(result)

  // The weakest slot is at the highest level that could be kept up throughout.
  claim every level in 1..@device.costs.size { all_reach(result, level) == @can_keep_up(level) }

  var slots = @run(List.filled(@incomes.size, Size(0)))
  proof lower_levels_leave_more(self, slots, 0, slots.size)
  proof capped_run_has_capped_accounts(self, slots, slots, slots.size)
  for level in 1..@device.costs.size {
    // Each round leaves a plan that's safe to run.
    invariant @adds_up(slots) and @spares_reserve(slots)
    invariant @optional_slots_leave_floors(slots) and @spares_carry_over(slots)
    invariant every lower in 1..level {
      if @can_keep_up(lower) { all_reach(slots, lower) }
    }

    spec previous = slots
    slots = @raise_to(level, slots)
    proof raising_spares_carry_over(self, previous, slots, level)
  }

  prove every level in 1..@device.costs.size {
    if all_reach(slots, level) { @can_keep_up(level) }
  } by {
    higher_levels_leave_less(self, slots, level, slots.size)
  }

  slots
}

// Raises every slot that can afford it to `level`. It works from the last slot back, so that what
// can't be shared evenly is spent late, and is still in the store if the forecast proves too
// hopeful. That order also means that a slot's `before` is still right when its turn comes.
fn Problem.raise_to(self, level: Size, slots: [Slot]) -> List<Slot> {
  proved require level < @device.costs.size and @adds_up(slots)
  proved require every slot in slots { slot.level < level }

  claim @adds_up(result)
  claim every at, slot in slots {
    (result[at].level == level and result[at].flow.net() >= @floor(at, level))
      or (result[at].level == slot.level
        and result[at].flow.net() >= min(@floor(at, level), slot.flow.net()))
  }

  claim if @can_keep_up(level) { all_reach(result, level) }

  proof lower_levels_leave_more(self, slots, level, slots.size)
  store = @device.store
  var levels = slots.map(slot => slot.level)
  var needed_later: Amount = 0  // What this slot must leave for the ones after it.
  spec var needs: [Amount] = slots.map(_ => Amount(0)) + [0]
  for at, slot in reverse slots {
    invariant needs[at] == needed_later
    invariant needed_later <= @stored_before(slots, at)
    invariant every i in at..slots.size {
      @is_safe_choice(i, slots[i], level, levels[i], needs[i], needs[i + 1])
    }

    invariant if @can_keep_up(level) {
      needed_later <= @steady_store(level, at) and every i in at..slots.size { levels[i] == level }
    }

    flow = slot.flow
    floor = @floor(at, level)
    needed_to_rise = store.least_before(flow.income, @device.costs[level], max(floor, needed_later))
    if needed_to_rise is some(least) and least <= flow.before {
      levels[at] = level
      needed_later = least
    } else {
      // A slot that already ends below its floor mustn't be made any worse.
      goal = max(min(floor, flow.after), needed_later) - flow.shortage
      needed_later = store.least_before(flow.income, @device.costs[slot.level], goal)
        else panic("a slot that isn't raised already meets its goal")
    }

    spec needs[at] = needed_later
  }

  raised = @run(levels)
  proof needs_are_met(self, raised, needs, slots.size)
  raised
}

// What activity at `level`, in this slot or an earlier one, has to leave at the end of this slot.
fn Problem.floor(self, at: Int, level: Int) -> Amount {
  // Other claims are stated with this, so a floor that was too high would excuse an idle plan.
  claim if at != @incomes.size - 1 or level <= @carry_over.spend_up_to_level {
    result == @device.store.reserve
  } else {
    result == max(@device.store.reserve, @carry_over.amount)
  }

  is_saving = at == @incomes.size - 1 and level > @carry_over.spend_up_to_level
  max(@device.store.reserve, if is_saving { @carry_over.amount } else { 0 })
}

// Works out each slot's accounts at the given levels.
fn Problem.run(self, levels: [Size]) -> List<Slot> {
  proved require levels.size == @incomes.size
  proved require every level in levels { level < @device.costs.size }

  claim @adds_up(result)
  claim every at, level in levels { result[at].level == level }

  var slots = List<Slot>(), stored = @stored
  slots.reserve(levels.size)
  for at, level in levels {
    invariant slots.size == at and stored == @stored_before(slots, at)

    flow = @device.store.flow(stored, @incomes[at], @device.costs[level])
    slots.push(Slot { level, flow })
    stored = flow.after
  }

  slots
}

// The claims above are written in these terms.

// There's a slot for each income, which starts where the last one ended and has sound accounts.
spec fn Problem.adds_up(self, slots: [Slot]) -> Bool {
  slots.size == @incomes.size and every at in 0..slots.size { @slot_adds_up(slots, at) }
}

spec fn Problem.slot_adds_up(self, slots: [Slot], at: Int) -> Bool {
  require 0 <= at < slots.size <= @incomes.size

  slot = slots[at]
  slot.level < @device.costs.size
    and slot.flow.before == @stored_before(slots, at)
    and slot.flow.income == @incomes[at]
    and @device.store.is_sound(slot.flow, @device.costs[slot.level])
}

spec fn Problem.stored_before(self, slots: [Slot], at: Int) -> Amount {
  require 0 <= at <= slots.size

  if at == 0 { @stored } else { slots[at - 1].flow.after }
}

// A slot ends short or below the reserve only if it does nothing optional, and would have ended no
// better with nothing optional before it.
spec fn Problem.spares_reserve(self, slots: [Slot]) -> Bool {
  slots.size == @incomes.size and every at, slot in slots {
    slot.flow.net() >= @device.store.reserve
      or (slot.level == 0 and slot.flow.net() >= @steady_balance(0, at))
  }
}

spec fn Problem.optional_slots_leave_floors(self, slots: [Slot]) -> Bool {
  slots.size == @incomes.size
    and every at, slot in slots { slot.level == 0 or slot.flow.net() >= @floor(at, slot.level) }
}

// The plan leaves the carry-over, or else would have ended no better with each slot capped at the
// highest level that may spend it.
spec fn Problem.spares_carry_over(self, slots: [Slot]) -> Bool {
  require @adds_up(slots)

  last = slots.size - 1
  slots.is_empty()
    or slots[last].flow.net() >= min(@carry_over.amount, @capped_balance(slots, last))
}

spec fn all_reach(slots: [Slot], level: Int) -> Bool {
  every slot in slots { slot.level >= level }
}

// Running at `level` in every slot would leave each slot's floor in the store.
spec fn Problem.can_keep_up(self, level: Int) -> Bool {
  require 0 <= level < @device.costs.size

  every at in 0..@incomes.size { @steady_balance(level, at) >= @floor(at, level) }
}

// What's in the store as a slot starts, if every slot runs at `level`.
spec fn Problem.steady_store(self, level: Int, at: Int) -> Amount {
  require 0 <= level < @device.costs.size, 0 <= at <= @incomes.size

  claim result <= @device.store.capacity

  if at == 0 { return @stored }
  store = @device.store
  store.balance(@steady_store(level, at - 1), @incomes[at - 1], @device.costs[level])
    .clamp(0, store.capacity)
}

spec fn Problem.steady_balance(self, level: Int, at: Int) -> Int {
  require 0 <= level < @device.costs.size, 0 <= at < @incomes.size

  @device.store.balance(@steady_store(level, at), @incomes[at], @device.costs[level])
}

// What's in the store as a slot starts, if no slot goes above the levels that may spend the
// carry-over.
spec fn Problem.capped_store(self, slots: [Slot], at: Int) -> Amount {
  require @adds_up(slots), 0 <= at <= slots.size

  claim result <= @device.store.capacity

  if at == 0 { return @stored }
  store = @device.store
  store.balance(@capped_store(slots, at - 1), @incomes[at - 1], @capped_cost(slots[at - 1]))
    .clamp(0, store.capacity)
}

spec fn Problem.capped_balance(self, slots: [Slot], at: Int) -> Int {
  require @adds_up(slots), 0 <= at < slots.size

  @device.store.balance(@capped_store(slots, at), @incomes[at], @capped_cost(slots[at]))
}

spec fn Problem.capped_cost(self, slot: Slot) -> Amount {
  require slot.level < @device.costs.size

  @device.costs[min(slot.level, @carry_over.spend_up_to_level)]
}

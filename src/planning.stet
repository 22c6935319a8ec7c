// Chooses a level for each slot of a forecast.
//
// Levels rise as water does: every slot that can afford level 1 gets it before any gets level 2,
// and so on. Each round takes one pass back and one forward, whatever the size of the store.

import ./devices { Device }
import ./plans { Plan, Slot }
import ./storage { Amount }

// What a plan saves for the time after its end.
pub data CarryOver {
  amount: Amount = 0,
  // Levels up to this one may spend it, so that the device doesn't stop work just to save.
  spend_up_to_level: Size = 0,
}

// All that a plan depends on.
type Problem { device: read Device, stored: Amount, incomes: [Amount], carry_over: CarryOver }
  where stored <= device.store.capacity and carry_over.amount <= device.store.capacity

// Plans a slot for each of `incomes`, starting with `stored` in the store.
pub fn plan(
  device: Device,
  stored: Amount,
  incomes: [Amount],
  carry_over: CarryOver = CarryOver {},
) -> Plan {
  require stored <= device.store.capacity, carry_over.amount <= device.store.capacity

  Plan { slots: Problem { device, stored, incomes, carry_over }.solve() }
}

fn Problem.solve(self) -> List<Slot> {
  var slots = @run(List.filled(@incomes.size, Size(0)))
  for level in 1..@device.costs.size { slots = @raise_to(level, slots) }
  slots
}

// Raises every slot that can afford it to `level`. It works from the last slot back, so that what
// can't be shared evenly is spent late, and is still in the store if the forecast proves too
// hopeful. That order also means that a slot's `before` is still right when its turn comes.
fn Problem.raise_to(self, level: Size, slots: [Slot]) -> List<Slot> {
  store = @device.store
  var levels = slots.map(slot => slot.level)
  var needed_later: Amount = 0  // What this slot must leave for the ones after it.
  for at, slot in reverse slots {
    flow = slot.flow
    floor = @floor(at, level)
    needed_to_rise = store.least_before(flow.income, @device.costs[level], max(floor, needed_later))
    if needed_to_rise is some(least) and least <= flow.before {
      levels[at] = level
      needed_later = least
    } else {
      // A slot that already ends below its floor mustn't be made any worse.
      goal = max(min(floor, flow.after), needed_later) - flow.shortage
      needed_later = store.least_before(flow.income, @device.costs[slot.level], goal)
        else panic("a slot that isn't raised already meets its goal")
    }
  }

  @run(levels)
}

// What activity at `level`, in this slot or an earlier one, has to leave at the end of this slot.
fn Problem.floor(self, at: Int, level: Int) -> Amount {
  is_saving = at == @incomes.size - 1 and level > @carry_over.spend_up_to_level
  max(@device.store.reserve, if is_saving { @carry_over.amount } else { 0 })
}

// Works out each slot's accounts at the given levels.
fn Problem.run(self, levels: [Size]) -> List<Slot> {
  var slots = List<Slot>(), stored = @stored
  slots.reserve(levels.size)
  for at, level in levels {
    flow = @device.store.flow(stored, @incomes[at], @device.costs[level])
    slots.push(Slot { level, flow })
    stored = flow.after
  }

  slots
}

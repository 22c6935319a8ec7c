// Chooses a level for each slot of a forecast.
//
// Levels rise as water does: every slot that can afford level 1 gets it before any gets level 2,
// and so on. Each round takes one pass back and one forward, whatever the size of the store.

import ./devices { Device }
import ./plans { Plan, Slot }
import ./storage { Amount }

// All that a plan depends on.
type Problem { device: read Device, stored: Amount, incomes: [Amount], carry_over: Amount }
  where stored <= device.store.capacity and carry_over <= device.store.capacity

// Plans a slot for each of `incomes`, starting with `stored` in the store. Optional activity leaves
// the reserve in the store throughout, and `carry_over` at the end.
pub fn plan(device: Device, stored: Amount, incomes: [Amount], carry_over: Amount = 0) -> Plan {
  require stored <= device.store.capacity, carry_over <= device.store.capacity

  Plan { slots: Problem { device, stored, incomes, carry_over }.solve() }
}

fn Problem.solve(self) -> List<Slot> {
  var slots = @run(List.filled(@incomes.size, Size(0)))
  for level in 1..@device.costs.size { slots = @raise_to(level, slots) }
  slots
}

// Raises every slot that can afford it to `level`. It works from the last slot back, so that what
// can't be shared evenly is spent late, and is still in the store if the forecast proves too
// hopeful. That order also means that a slot's `before` is still right when its turn comes.
fn Problem.raise_to(self, level: Size, slots: [Slot]) -> List<Slot> {
  store = @device.store
  var levels = slots.map(slot => slot.level)
  var needed_later: Amount = 0  // What this slot must leave for the ones after it.
  for at, slot in reverse slots {
    flow = slot.flow
    floor = @floor(at)
    needed_to_rise = store.least_before(flow.income, @device.costs[level], max(floor, needed_later))
    if needed_to_rise is some(least) and least <= flow.before {
      levels[at] = level
      needed_later = least
    } else {
      // A slot that essential use already takes below its floor mustn't be made any worse.
      goal = max(min(floor, flow.after), needed_later) - flow.shortage
      needed_later = store.least_before(flow.income, @device.costs[slot.level], goal)
        else panic("a slot that isn't raised already meets its goal")
    }
  }

  @run(levels)
}

// What optional activity has to leave in the store at the end of a slot.
fn Problem.floor(self, at: Int) -> Amount {
  reserve = @device.store.reserve
  if at == @incomes.size - 1 { max(reserve, @carry_over) } else { reserve }
}

// Works out each slot's accounts at the given levels.
fn Problem.run(self, levels: [Size]) -> List<Slot> {
  var slots = List<Slot>(), stored = @stored
  slots.reserve(levels.size)
  for at, level in levels {
    flow = @device.store.flow(stored, @incomes[at], @device.costs[level])
    slots.push(Slot { level, flow })
    stored = flow.after
  }

  slots
}

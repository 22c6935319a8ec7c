// Chooses a level for each slot of a forecast.

import ./devices { Device, OverCapacity, check_fits }
import ./plans { Plan, Slot }
import ./storage { Amount }

// All that a plan depends on.
type Problem { device: read Device, stored: Amount, incomes: [Amount] }
  where stored <= device.store.capacity

// Plans a slot for each of `incomes`, starting with `stored` in the store.
pub fn plan(device: Device, stored: Amount, incomes: [Amount]) -> Plan fails OverCapacity {
  check_fits(device.store, stored)
  problem = Problem { device, stored, incomes }
  Plan { slots: problem.run(List.filled(incomes.size, Size(0))) }
}

// Works out each slot's accounts at the given levels.
fn Problem.run(self, levels: [Size]) -> List<Slot> {
  var slots = List<Slot>(), stored = @stored
  slots.reserve(levels.size)
  for at, level in levels {
    flow = @device.store.flow(stored, @incomes[at], @device.costs[level])
    slots.push(Slot { level, flow })
    stored = flow.after
  }

  slots
}

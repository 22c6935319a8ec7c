// When a hold begins, and how long it runs.

must only panic explicitly

import ./devices { Device }

// How many slots a planner aims to stay at a level that it has risen to. The slot that rose counts
// as the first, so 1 holds nothing.
pub type Hold = Int where 1 <= it <= 1_000_000

// `slots_left` includes the coming slot.
pub data RunningHold { level: Size, slots_left: Hold }

// The hold that's running once a slot at `level` has been reported.
pub fn after_slot(
  running: RunningHold?,
  hold: Hold,
  previous_level: Size?,
  level: Size,
) -> RunningHold? {
  claim if previous_level is some(previous) and level > previous {
    (result?.slots_left else 0) == hold - 1 and (result is none or result?.level == level)
  } else if level < (running?.level else 0) {
    result is none
  } else {
    (result?.slots_left else 0) == (running?.slots_left else 1) - 1
      and (result is none or result?.level == running?.level)
  }

  has_risen = previous_level is some(previous) and level > previous
  held = if has_risen { RunningHold { level, slots_left: hold } } else { try running }
  if level < held.level { return none }
  RunningHold { ..held, slots_left: try Hold.of(held.slots_left - 1) }
}

// The held level, if there is one, is a level of the device.
pub spec fn fits(running: RunningHold?, device: Device) -> Bool {
  (running?.level else 0) < device.costs.size
}

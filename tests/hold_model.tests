// A slow model of holds, which calls nothing of the package. It tries each raise by running the
// whole plan again.

import harvest { RunningHold }
import ./plan_model { World }

// The hold that's running after these slots, which were reported in a row.
pub fn running_after(levels: [Size], hold: Int) -> RunningHold? {
  for at in reverse 1..levels.size {
    if levels[at] > levels[at - 1] {
      slots_left = hold - (levels.size - at)
      has_ended = slots_left <= 0 or levels[at..].any(level => level < levels[at])
      return if has_ended { none } else { RunningHold { level: levels[at], slots_left } }
    }
  }

  none
}

pub fn slow_held_levels(world: World, running: RunningHold) -> List<Size> {
  levels_around(world, running, (levels, at, previous) => {
    world.is_affordable(levels) and spares_held_floors(world, running, levels, at, previous)
  })
}

// `allows` judges each raise, as it does for `World.share_out`.
pub fn levels_around(
  world: World,
  running: RunningHold,
  allows: fn([Size], Size, Size) -> Bool,
) -> List<Size> {
  usual = world.slow_levels()
  weakest = usual.sorted()[0]
  if weakest >= running.level { return usual }

  // A hold above level 1 takes only what's spent above both level 1 and the weakest level.
  var levels: List<Size> =
    usual.map(level => if running.level > 1 and level > 0 { max(weakest, 1) } else { weakest })
  var is_better = false
  for at in 0..min(running.slots_left, usual.size) {
    previous = replace(edit levels[at], running.level)
    if not allows(levels, at, previous) {
      levels[at] = previous
      break
    }

    if usual[at] < running.level { is_better = true }
  }

  if is_better { world.share_out(levels, allows) } else { usual }
}

// A raise to the held level mayn't leave any slot further short of what that level must leave. Nor
// may a lower raise, while the hold still has the store lower than it would be.
fn spares_held_floors(
  world: World,
  running: RunningHold,
  levels: [Size],
  at: Size,
  previous: Size,
) -> Bool {
  outcomes = world.outcomes(levels)
  capped = world.outcomes(levels.map(level => Size(min(level, levels[at]))))
  is_lower = at > 0 and outcomes[at - 1].after < capped[at - 1].after
  if levels[at] != running.level and not is_lower { return true }

  unraised = world.outcomes(levels[..at] + [previous] + levels[at + 1..])
  for later in at..levels.size {
    is_exempt = later > at and outcomes[later].after == unraised[later].after
    if outcomes[later].after < floor(world, running.level, later) and not is_exempt { return false }
  }

  true
}

// The reserve is the same for every level, so `is_affordable` covers that.
fn floor(world: World, level: Size, at: Int) -> Int {
  is_saving = at == world.incomes.size - 1 and level > world.carry_over.spend_up_to_level
  var largest: Int = if is_saving { world.carry_over.amount } else { 0 }
  for lower in 0..min(level, world.cushions.size) {
    largest = max(largest, world.cushion_after(lower, at))
  }

  largest
}

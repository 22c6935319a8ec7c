// The lemmas behind the claims of autonomy.

part of autonomy

// After a slot of a single plan that ran above some level, brought at least its forecast and used
// no more than its cost, the store can carry that level through its whole stretch.
pub proof fn a_higher_slot_leaves_enough_for_a_stretch(
  autonomy: Autonomy,
  stored: Amount,
  incomes: [Amount],
  carry_over: CarryOver,
  at: Size,
  income: Amount,
  used: Amount,
  lower: Size,
) {
  spec device = autonomy.device

  require at < incomes.size, income >= incomes[at]

  claim if autonomy.plan(stored, incomes, carry_over) returns planned {
    slot = planned.slots[at]
    if lower < slot.level and used <= device.costs[slot.level] {
      autonomy.outlasts(lower, at + 1, device.store.flow(slot.flow.before, income, used).after)
    }
  }

  if autonomy.plan(stored, incomes, carry_over) returns planned {
    slot = planned.slots[at]
    cushions = autonomy.cushions
    planning.a_slot_leaves_the_cushions_below_its_level(planning.Inputs {
      device,
      stored,
      incomes,
      carry_over,
      cushions,
      start: 0,
      running_hold: none,
    })

    if lower < slot.level and used <= device.costs[slot.level] {
      prove slot.flow.after >= autonomy.cushion(lower, at + 1)
      prove device.store.flow(slot.flow.before, income, used).after >= slot.flow.after
    }
  }
}

proof fn adding_a_level_keeps_cushions_least(
  device: Device,
  stretches: [Stretch],
  lean_incomes: [Amount],
  lower: Cushions,
  cushions: Cushions,
) {
  spec top = lower.rows.size

  require are_least(device, stretches, lean_incomes, lower), top < stretches.size
  require cushions.places == lower.places, cushions.rows.size == top + 1
  require every level in 0..top { cushions.rows[level] == lower.rows[level] }
  require LeanSpell { device, lean_incomes, cushions: lower, level: top }.are_needs(
    cushions.rows[top],
    stretches[top],
  )

  claim are_least(device, stretches, lean_incomes, cushions)

  prove every level, row in cushions.rows {
    LeanSpell { device, lean_incomes, cushions, level }.are_needs(row, stretches[level])
  } by {
    without_top = LeanSpell { device, lean_incomes, cushions: lower, level }
    with_top = LeanSpell { device, lean_incomes, cushions, level }
    same_floors_outlast_alike(without_top, with_top, stretches[level])
  }
}

proof fn same_floors_outlast_alike(one: LeanSpell, other: LeanSpell, slots: Size) {
  require one.device == other.device,
    one.lean_incomes == other.lean_incomes,
    one.level == other.level
  require every place in 0..one.lean_incomes.size { one.floor(place) == other.floor(place) }

  claim every place in 0..one.lean_incomes.size {
    every stored: Amount {
      if stored <= one.device.store.capacity {
        one.outlasts(place, stored, slots) == other.outlasts(place, stored, slots)
      }
    }
  }

  if slots > 0 { same_floors_outlast_alike(one, other, slots - 1) }
}

// Works out what a store must hold for each level to outlast a lean stretch that nobody forecast.

must only panic explicitly

import ./cushions { Cushions }
import ./devices { Device, OverCapacity, check_fits }
import ./planning { CarryOver }
import ./plans { Plan, Prediction }
import ./storage { Amount, Store }

// How many lean slots a level must be able to outlast.
pub type Stretch = Int where 0 <= it <= 1_000_000

// A device, with the cushions that carry its levels through their lean stretches.
pub type Autonomy {
  pub readonly device: Device,
  pub readonly stretches: List<Stretch>,
  pub readonly lean_incomes: List<Amount>,
  internal readonly cushions: Cushions,
}
  claim @cushions.fit_in(@device.store)

pub type AutonomyError =
  | no_lean_incomes
  | too_many_stretches(stretches: Size, levels: Size)
  // This is the lowest level whose stretch is too long, and the longest that it could have.
  | stretch_too_long(level: Size, longest: Stretch)

AutonomyError is Shown {
  fn text(self) -> Text {
    match self {
      :no_lean_incomes => "the list of lean incomes needs at least one, even if that's 0"
      :too_many_stretches(stretches, levels) =>
        "there are {stretches} stretches, but the device has only "
          + "{levels.with_noun("level", "levels")}"
      :stretch_too_long(level, longest) =>
        "even a full store can't outlast level {level}'s stretch, which can be "
          + "{longest.with_noun("slot", "slots")} at most"
    }
  }
}

// Takes a stretch for each level from 0 up, and what each slot brings at worst, which repeats.
// Levels left off the end have a stretch of 0.
pub fn Autonomy.new(device: Device, stretches: [Stretch], lean_incomes: [Amount] = [0]) -> Autonomy
    fails AutonomyError {
  if lean_incomes.is_empty() { fail :no_lean_incomes }
  if stretches.size > device.costs.size {
    fail :too_many_stretches(stretches: stretches.size, levels: device.costs.size)
  }

  var cushions = Cushions.new(lean_incomes.size)
  for level, stretch in stretches {
    floors: List<Amount> = List.filled_by(lean_incomes.size, place => {
      if level == 0 {
        0
      } else {
        max(device.store.reserve, cushions.look_up_below(level, place))
      }
    })

    spell = LeanSpell { store: device.store, cost: device.costs[level], lean_incomes, floors }
    var needs = List.filled(lean_incomes.size, Amount(0))
    for longest in 0..stretch {
      needs = spell.needs_for_one_more(needs) else fail :stretch_too_long(level, longest)
    }

    cushions.add_level(needs)
  }

  Autonomy { device, stretches, lean_incomes, cushions }
}

// Every level has a stretch of 0.
internal fn Autonomy.without_stretches(take device: Device) -> Autonomy {
  Autonomy { device, stretches: [], lean_incomes: [0], cushions: Cushions.new() }
}

// The least that the store can hold, as a slot at `place` in the lean incomes starts, for `level`
// to run through its whole stretch. The list repeats, so any slot of a planner's cycle is a place.
pub fn Autonomy.cushion(self, level: Size, place: Size) -> Amount {
  @cushions.look_up(level, place)
}

// Plans once as `harvest.plan` does, and leaves the cushions. The first slot is at place 0.
pub fn Autonomy.plan(
  self,
  stored: Amount,
  incomes: [Amount],
  carry_over: CarryOver = CarryOver {},
) -> Plan fails OverCapacity {
  claim fails == (max(stored, carry_over.amount) > @device.store.capacity)
  claim if succeeds {
    result == planning.plan(@device, stored, incomes, carry_over, @cushions, 0)
  }

  check_fits(@device.store, stored)
  check_fits(@device.store, carry_over.amount)
  planning.plan(@device, stored, incomes, carry_over, @cushions, start: 0)
}

// The slots of a plan that will end short of a level's cushion, and by how much, soonest first.
// `start` is the place of the plan's first slot, which is 0 for a single plan.
pub fn Autonomy.warnings(self, planned: Plan, level: Size, start: Size) -> List<Prediction> {
  planned.warnings(@cushions, level, start)
}

// One level, run on the lean incomes. A slot must leave the floor of the place that follows it.
type LeanSpell { store: Store, cost: Amount, lean_incomes: [Amount], floors: [Amount] }
  where floors.size == lean_incomes.size

// Given the least that outlasts some number of slots from each place, returns the least that
// outlasts one more, or none if a full store isn't enough at some place. Losses are rounded in
// every slot, so there's no exact formula for many slots at once.
fn LeanSpell.needs_for_one_more(self, needs: [Amount]) -> List<Amount>? {
  require needs.size == @lean_incomes.size

  var longer = List.filled(needs.size, Amount(0))
  for place, income in @lean_incomes {
    next = if place + 1 < needs.size { place + 1 } else { 0 }
    longer[place] = try @store.least_before(income, @cost, max(@floors[next], needs[next]))
  }

  longer
}

// Works out what a store must hold for each level to outlast a lean stretch that nobody forecast.

must only panic explicitly

part proofs/autonomy

import ./cushions { Cushions }
import ./devices { Device, OverCapacity, check_fits }
import ./planning { CarryOver }
import ./plans { Plan, Prediction }
import ./storage { Amount }

// How many lean slots a level must be able to outlast.
pub type Stretch = Int where 0 <= it <= 1_000_000

// A device, with the cushions that carry its levels through their lean stretches.
pub type Autonomy {
  pub readonly device: Device,
  pub readonly stretches: List<Stretch>,
  pub readonly lean_incomes: List<Amount>,
  internal readonly cushions: Cushions,
}
  claim @cushions.fit_in(@device.store)
  claim @cushions.places == @lean_incomes.size and @cushions.rows.size == @stretches.size
  claim are_least(@device, @stretches, @lean_incomes, @cushions)

pub type AutonomyError =
  | no_lean_incomes
  | too_many_stretches(stretches: Size, levels: Size)
  // This is the lowest level whose stretch is too long, and the longest that it could have.
  | stretch_too_long(level: Size, longest: Stretch)

AutonomyError is Shown {
  fn text(self) -> Text {
    match self {
      :no_lean_incomes => "the list of lean incomes needs at least one, even if that's 0"
      :too_many_stretches(stretches, levels) =>
        "there are {stretches} stretches, but the device has only "
          + "{levels.with_noun("level", "levels")}"
      :stretch_too_long(level, longest) =>
        "even a full store can't outlast level {level}'s stretch, which can be "
          + "{longest.with_noun("slot", "slots")} at most"
    }
  }
}

// Takes a stretch for each level from 0 up, and what each slot brings at worst, which repeats.
// Levels left off the end have a stretch of 0.
pub fn Autonomy.new(device: Device, stretches: [Stretch], lean_incomes: [Amount] = [0]) -> Autonomy
    fails AutonomyError {
  claim if succeeds {
    result.device == device
      and result.stretches == stretches
      and result.lean_incomes == lean_incomes
  }

  claim (fails :no_lean_incomes) == lean_incomes.is_empty()
  claim if fails :too_many_stretches(given, levels) {
    given == stretches.size > device.costs.size == levels
  }

  // The levels below the one that's refused all have their cushions.
  claim if fails :stretch_too_long(level, longest) {
    level < stretches.size <= device.costs.size
      and longest < stretches[level]
      and any cushions: Cushions {
        cushions.rows.size == level
          and are_least(device, stretches, lean_incomes, cushions)
          and LeanSpell { device, lean_incomes, cushions, level }.is_longest(longest)
      }
  }

  if lean_incomes.is_empty() { fail :no_lean_incomes }
  if stretches.size > device.costs.size {
    fail :too_many_stretches(stretches: stretches.size, levels: device.costs.size)
  }

  var cushions = Cushions.new(lean_incomes.size)
  for level, stretch in stretches {
    spec lower = cushions
    row = LeanSpell { device, lean_incomes, cushions, level }.needs(stretch)
    cushions.add_level(row)
    proof adding_a_level_keeps_cushions_least(device, stretches, lean_incomes, lower, cushions)
  }

  Autonomy { device, stretches, lean_incomes, cushions }
}

// Every level has a stretch of 0.
internal fn Autonomy.without_stretches(take device: Device) -> Autonomy {
  Autonomy { device, stretches: [], lean_incomes: [0], cushions: Cushions.new() }
}

// The least that the store can hold, as a slot at `place` in the lean incomes starts, for `level`
// to run through its whole stretch. The list repeats, so any slot of a planner's cycle is a place.
pub fn Autonomy.cushion(self, level: Size, place: Size) -> Amount {
  claim result == @cushions.amount(level, place) and result <= @device.store.capacity
  claim every stored: Amount {
    if level < @device.costs.size and stored <= @device.store.capacity {
      @outlasts(level, place, stored) == (stored >= result)
    }
  }

  @cushions.look_up(level, place)
}

// Plans once as `harvest.plan` does, and leaves the cushions. The first slot is at place 0.
pub fn Autonomy.plan(
  self,
  stored: Amount,
  incomes: [Amount],
  carry_over: CarryOver = CarryOver {},
) -> Plan fails OverCapacity {
  claim fails == (max(stored, carry_over.amount) > @device.store.capacity)
  claim if succeeds {
    result == planning.plan(@device, stored, incomes, carry_over, @cushions, 0)
  }

  check_fits(@device.store, stored)
  check_fits(@device.store, carry_over.amount)
  planning.plan(@device, stored, incomes, carry_over, @cushions, start: 0)
}

// The slots of a plan that will end short of a level's cushion, and by how much, soonest first.
// `start` is the place of the plan's first slot, which is 0 for a single plan.
pub fn Autonomy.warnings(self, planned: Plan, level: Size, start: Size) -> List<Prediction> {
  claim planned.lists_gaps(result, @cushions, level, start)

  planned.warnings(@cushions, level, start)
}

// One level, run on the lean incomes above the lower levels' cushions.
type LeanSpell { device: read Device, lean_incomes: [Amount], cushions: read Cushions, level: Size }
  where level < device.costs.size and lean_incomes.size > 0

// The least that outlasts the stretch from each place.
fn LeanSpell.needs(self, stretch: Stretch) -> List<Amount> fails AutonomyError {
  proved require @cushions.fit_in(@device.store)

  claim if succeeds { @are_needs(result, stretch) }
  claim if fails {
    fails :stretch_too_long(level, longest)
      and level == @level
      and longest < stretch
      and @is_longest(longest)
  }

  // What a slot must leave, by the place that follows it.
  floors: List<Amount> = List.filled_by(@lean_incomes.size, place => {
    reserve = if @level > 0 { @device.store.reserve } else { 0 }
    max(reserve, @cushions.look_up_below(@level, place))
  })

  // Losses are rounded in every slot, so there's no exact formula for many slots at once.
  var needs = List.filled(@lean_incomes.size, Amount(0))
  for slots in 0..stretch {
    // Each pass makes the stretch one slot longer, from every place.
    invariant @are_needs(needs, slots)

    needs = @needs_for_one_more(floors, needs, proof_only(slots))
      else fail :stretch_too_long(@level, longest: slots)
  }

  needs
}

// Given the least that outlasts `slots` from each place, returns the least that outlasts one slot
// more, or none if a full store isn't enough at some place.
fn LeanSpell.needs_for_one_more(
  self,
  floors: [Amount],
  needs: [Amount],
  slots: ProofOnly<Int>,
) -> List<Amount>? {
  proved require slots >= 0 and @are_needs(needs, slots)
  proved require floors.size == needs.size
    and every place, floor in floors { floor == @floor(place) and floor <= @device.store.capacity }

  claim if result is some(longer) {
    @are_needs(longer, slots + 1)
  } else {
    not @full_store_outlasts(slots + 1)
  }

  store = @device.store
  cost = @device.costs[@level]
  var longer = List.filled(needs.size, Amount(0))
  for place, income in @lean_incomes {
    next = if place + 1 < needs.size { place + 1 } else { 0 }
    longer[place] = try store.least_before(income, cost, max(floors[next], needs[next]))
  }

  longer
}

// The claims above are written in these terms.

// The store can carry the level through its whole stretch, from `place` in the lean incomes.
pub spec fn Autonomy.outlasts(self, level: Size, place: Int, stored: Amount) -> Bool {
  require level < @device.costs.size, place >= 0, stored <= @device.store.capacity

  spell = LeanSpell { device: @device, lean_incomes: @lean_incomes, cushions: @cushions, level }
  spell.outlasts(place % @lean_incomes.size, stored, @stretches.get(level) else 0)
}

// From `stored`, the level runs through this many lean slots with no shortage. Above level 0, each
// of them also leaves the reserve and the next place's lower cushions.
spec fn LeanSpell.outlasts(self, place: Int, stored: Amount, slots: Int) -> Bool {
  require 0 <= place < @lean_incomes.size, stored <= @device.store.capacity
  decreases slots

  if slots <= 0 { return true }
  flow = @device.store.flow(stored, @lean_incomes[place], @device.costs[@level])
  next = (place + 1) % @lean_incomes.size
  flow.shortage == 0 and flow.after >= @floor(next) and @outlasts(next, flow.after, slots - 1)
}

spec fn LeanSpell.floor(self, place: Int) -> Amount {
  if @level == 0 {
    0
  } else {
    max(@device.store.reserve, @cushions.largest_below(@level, place))
  }
}

// This much is enough, and so is anything more, but nothing less.
spec fn LeanSpell.is_need(self, place: Int, need: Amount, slots: Int) -> Bool {
  require 0 <= place < @lean_incomes.size

  need <= @device.store.capacity and every stored: Amount {
    if stored <= @device.store.capacity { @outlasts(place, stored, slots) == (stored >= need) }
  }
}

spec fn LeanSpell.are_needs(self, needs: [Amount], slots: Int) -> Bool {
  needs.size == @lean_incomes.size and every place, need in needs { @is_need(place, need, slots) }
}

spec fn LeanSpell.full_store_outlasts(self, slots: Int) -> Bool {
  every place in 0..@lean_incomes.size { @outlasts(place, @device.store.capacity, slots) }
}

spec fn LeanSpell.is_longest(self, slots: Int) -> Bool {
  @full_store_outlasts(slots) and not @full_store_outlasts(slots + 1)
}

// Each row of cushions holds the least that outlasts its level's stretch.
spec fn are_least(
  device: Device,
  stretches: [Stretch],
  lean_incomes: [Amount],
  cushions: Cushions,
) -> Bool {
  opaque

  cushions.rows.size <= stretches.size <= device.costs.size
    and cushions.places == lean_incomes.size
    and every level, row in cushions.rows {
      LeanSpell { device, lean_incomes, cushions, level }.are_needs(row, stretches[level])
    }
}

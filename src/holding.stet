// Reshapes a plan around a running hold.
//
// Every slot starts at the usual plan's weakest level, which a hold never lowers. The hold's slots
// rise next, and then the usual rounds share out what's left.

part of planning

// `usual` is the plan that there would be with no hold.
fn Problem.keep_hold(self, hold: RunningHold, take usual: List<Slot>) -> List<Slot> {
  proved require hold.level < @device.costs.size and @adds_up(usual)

  weakest = usual.min_by(slot => slot.level)?.level else return usual
  if weakest >= hold.level { return usual }

  kept = @slots_kept(hold, steady: @run(List.filled(usual.size, weakest)))
  if usual[..kept].all(slot => slot.level >= hold.level) { return usual }

  var slots = @run(List.filled_by(usual.size, at => if at < kept { hold.level } else { weakest }))
  if weakest == 0 { slots = @work_early_after_hold(hold.level, slots) }
  for level in weakest + 1..@device.costs.size {
    slots = if level < hold.level {
      @raise_late_after_hold(level, hold.level, slots)
    } else {
      @raise_late(@whole_round(level), slots)
    }
  }

  slots
}

// How many of the hold's slots can rise to its level, in a row from the first, if the rest stay as
// they are in `steady`. One after a gap would be a new rise, paid for by an earlier slot.
fn Problem.slots_kept(self, hold: RunningHold, steady: [Slot]) -> Size {
  proved require hold.level < @device.costs.size and @adds_up(steady)

  must_leave = @must_leave(steady, hold.level)
  store = @device.store
  cost = @device.costs[hold.level]
  incomes = @incomes.first_items(hold.slots_left)
  var stored = @stored
  for at, income in incomes {
    floor = @find_floor(at, hold.level)
    if store.balance(stored, income, cost) < max(floor, must_leave[at]) { return at }
    stored = store.flow(stored, income, cost).after
  }

  incomes.size
}

// A level below the held one may spend a cushion or a carry-over that the held one mayn't. But
// until the store has recovered from the hold, the hold would have a part in that. So such a level
// gets two rounds: one with the held level's floors up to the recovery, and one with its own after
// it.

fn Problem.work_early_after_hold(self, held_level: Size, slots: [Slot]) -> List<Slot> {
  round = @whole_round(1)
  careful = Round { ..round, floor_level: held_level }

  // Work puts off the recovery, so it takes a trial to find where that will be.
  to = @recovery(@work_early(careful, slots), 1)
  raised = @work_early(Round { ..careful, to }, slots)
  @work_early(Round { ..round, from: @recovery(raised, 1) }, raised)
}

fn Problem.raise_late_after_hold(self, level: Size, held_level: Size, slots: [Slot]) -> List<Slot> {
  round = @whole_round(level)
  raised = @raise_late(Round { ..round, from: @recovery(slots, level) }, slots)
  @raise_late(Round { ..round, floor_level: held_level }, raised)
}

// The first slot from which the plan is as it would be if no slot went above `level`, as after a
// spill. It's the plan's size if there's no such slot.
fn Problem.recovery(self, slots: [Slot], level: Size) -> Size {
  capped = @run(slots.map(slot => Size(min(slot.level, level))))
  for at, slot in reverse slots {
    if slot != capped[at] { return at + 1 }
  }

  0
}

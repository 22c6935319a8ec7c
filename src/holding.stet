// Reshapes a plan around a running hold.
//
// Every slot keeps its usual level, up to the highest one that the hold spares. The hold's slots
// rise next, and then the usual rounds share out what's left.

part of planning

// `usual` is the plan that there would be with no hold.
fn Problem.keep_hold(self, running: RunningHold, take usual: List<Slot>) -> List<Slot> {
  proved require running.level < @device.costs.size
  proved require @adds_up(usual) and @is_safe(usual) and @has_best_weakest_slot(usual)
  proved require @carry_over.spend_up_to_level == 0 or @works_when_it_can(usual)

  spec held_slots = min(running.slots_left, @incomes.size)

  claim @adds_up(result) and @is_safe(result)
  claim @has_best_weakest_slot(result)
  claim if @carry_over.spend_up_to_level >= 1 { @works_when_it_can(result) }
  claim if running.level > 1 { keeps_levels(old usual, result, 1) }
  claim if starts_at(old usual, running.level, held_slots) { result == old usual }
  claim if result.size > 0 { result[0].level >= min((old usual)[0].level, running.level) }
  claim every count in 0..=held_slots {
    if starts_at(old usual, running.level, count)
        or @can_afford_hold(old usual, running.level, count) {
      starts_at(result, running.level, count)
    }
  }

  weakest = usual.min_by(slot => slot.level)?.level else return usual
  if weakest >= running.level { return usual }

  spared = spared_level(weakest, running.level)
  base = @run_capped(usual, spared)
  kept = @slots_kept(running, base)
  if usual[..kept].all(slot => slot.level >= running.level) { return usual }

  var slots = @raise_first(base, running.level, kept)
  for level in spared + 1..@device.costs.size {
    // Each level leaves a plan that's safe to run, with all that the hold spared and kept.
    invariant @adds_up(slots) and @is_safe(slots) and none_above(slots, max(level, running.level))
    invariant keeps_levels(usual, slots, spared) and starts_at(slots, running.level, kept)

    @share_out(edit slots, level, held_level: running.level)
  }

  proof a_safe_weakest_slot_can_be_kept_up(self, slots)
  proof a_hold_adds_no_work(self, usual, slots, kept)
  slots
}

// A hold only takes what slots would have spent above this level. One of level 1 has nothing to
// take but other slots' work.
fn spared_level(weakest: Size, held_level: Size) -> Size {
  if held_level > 1 { max(weakest, 1) } else { weakest }
}

// How many of the hold's slots can rise from `base` to its level, in a row from the first, and
// leave enough for the rest. One after a gap would be a new rise, paid for by an earlier slot.
fn Problem.slots_kept(self, running: RunningHold, base: [Slot]) -> Size {
  proved require running.level < @device.costs.size
  proved require @adds_up(base) and none_above(base, running.level)

  spec held_slots = min(running.slots_left, @incomes.size)

  claim result <= held_slots
  claim every count in 0..=held_slots { @can_hold(base, running.level, count) == (count <= result) }

  must_leave = @must_leave(base, running.level)
  proof leaving_enough_decides_a_hold(self, base, must_leave, running.level)

  store = @device.store
  cost = @device.costs[running.level]
  incomes = @incomes.first_items(running.slots_left)
  var stored = @stored
  for at, income in incomes {
    invariant stored == @store_under(@steady(running.level), at)
    invariant @leave_enough(running.level, must_leave, at)

    floor = @find_floor(at, running.level)
    if store.balance(stored, income, cost) < max(floor, must_leave[at]) { return at }
    stored = store.flow(stored, income, cost).after
  }

  incomes.size
}

// The same plan, with its first `count` slots at `level`.
fn Problem.raise_first(self, base: [Slot], level: Size, count: Size) -> List<Slot> {
  proved require level < @device.costs.size and count <= base.size and none_above(base, level)
  proved require @adds_up(base) and @is_safe(base) and @can_hold(base, level, count)

  claim @adds_up(result) and @is_safe(result)
  claim every at, slot in base {
    result[at].level == if at < count { level } else { slot.level }
  }

  raised = @run(List.filled_by(base.size, at => if at < count { level } else { base[at].level }))
  proof a_kept_hold_is_safe(self, base, level, count, raised)
  raised
}

// A level below the held one may spend a cushion or a carry-over that the held one mayn't. But
// until the store has recovered from the hold, the hold would have a part in that. So such a level
// gets two rounds: with the held level's floors up to the recovery, and with its own from there on.
// The two come in the order in which the slots are raised, since whichever is first has first call
// on the supply.

// The earliest slots are before the recovery, so that round is first.
fn Problem.raise_early_below_hold(
  self,
  level: Size,
  held_level: Size,
  slots: [Slot],
) -> List<Slot> {
  proved require level < held_level < @device.costs.size and none_above(slots, held_level)
  proved require @adds_up(slots) and @is_safe(slots)

  claim @adds_up(result) and @is_safe(result) and @whole_round(level).only_raises(slots, result)

  round = @whole_round(level)
  careful = Round { ..round, floor_level: held_level }

  // Each rise puts off the recovery, so it takes a trial to find where that will be.
  to = @recovery(@raise_early(careful, slots), level)
  raised = @raise_early(Round { ..careful, to }, slots)
  @raise_early(Round { ..round, from: @recovery(raised, level) }, raised)
}

// The latest slots are after the recovery, so that round is first. The second needn't stop at the
// recovery, since a slot that couldn't leave the lower floors can't leave the higher ones.
fn Problem.raise_late_below_hold(self, level: Size, held_level: Size, slots: [Slot]) -> List<Slot> {
  proved require level < held_level < @device.costs.size and none_above(slots, held_level)
  proved require @adds_up(slots) and @is_safe(slots)

  claim @adds_up(result) and @is_safe(result) and @whole_round(level).only_raises(slots, result)

  round = @whole_round(level)
  raised = @raise_late(Round { ..round, from: @recovery(slots, level) }, slots)
  @raise_late(Round { ..round, floor_level: held_level }, raised)
}

// The first slot from which the plan is as it would be if no slot went above `level`, as after a
// spill. It's the plan's size if there's no such slot.
fn Problem.recovery(self, slots: [Slot], level: Size) -> Size {
  proved require @adds_up(slots) and @is_safe(slots)

  claim @has_recovered(slots, level, result)

  lowered = @run_capped(slots, level)
  proof a_run_has_its_schedules_accounts(self, lowered, capped(slots, level), slots.size)
  for at, slot in reverse slots {
    if slot != lowered[at] { return at + 1 }
  }

  0
}

// The same plan, with no slot above the level `cap`.
fn Problem.run_capped(self, slots: [Slot], cap: Size) -> List<Slot> {
  proved require @adds_up(slots) and @is_safe(slots)

  claim @adds_up(result) and @is_safe(result)
  claim every at, slot in slots { result[at].level == min(slot.level, cap) }
  claim levels_of(result) == capped(slots, cap)

  lowered = @run(slots.map(slot => Size(min(slot.level, cap))))
  proof a_capped_plan_is_safe(self, slots, lowered, cap)
  lowered
}

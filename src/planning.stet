// Chooses a level for each slot of a forecast.
//
// Levels rise as water does: every slot that can afford level 1 gets it before any gets level 2,
// and so on. Level 1 goes first to the earliest slots. The higher levels go to the latest, unless
// the store leaks fast. Each round takes one pass back and one forward, whatever the size of the
// store.
//
// The words that the claims use are defined in terms/, and their lemmas are in proofs/.

part holding
part terms/plans, terms/rounds, terms/rules, terms/schedules, terms/work
part proofs/holding, proofs/planning, proofs/rules, proofs/schedules, proofs/working

import ./cushions { Cushions }
import ./devices { Device }
import ./holds { RunningHold }
import ./plans { Plan, Slot }
import ./storage { Amount, Store }

// What a plan saves for the time after its end.
pub data CarryOver {
  amount: Amount = 0,
  // Levels up to this one may spend it, so that the device doesn't stop work just to save.
  spend_up_to_level: Size = 1,
}

// All that a plan depends on, apart from a hold.
type Problem {
  device: read Device,
  stored: Amount,
  incomes: [Amount],
  carry_over: CarryOver,
  cushions: read Cushions,
  start: Size,
} where stored <= device.store.capacity and carry_over.amount <= device.store.capacity
  claim @cushions.fit_in(@device.store)

// A pass over the plan, which raises those of the slots in `from..to` that can afford it to
// `level`. They and the slots after them must leave the floors of `floor_level`.
data Round { level: Size, floor_level: Size, from: Size, to: Size }

// Plans a slot for each of `incomes`, starting with `stored` in the store. The first slot is at the
// place `start` among the cushions.
pub fn plan(
  device: Device,
  stored: Amount,
  incomes: [Amount],
  carry_over: CarryOver = CarryOver {},
  cushions: Cushions = Cushions.new(),
  start: Size = 0,
  running_hold: RunningHold? = none,
) -> Plan {
  require stored <= device.store.capacity, carry_over.amount <= device.store.capacity
  proved require cushions.fit_in(device.store) and holds.fits(running_hold, device)

  claim result.slots.size == incomes.size
  claim never panics

  problem = Problem { device, stored, incomes, carry_over, cushions, start }
  usual = problem.solve()
  running = running_hold else return Plan { slots: usual }
  Plan { slots: problem.keep_hold(running, usual) }
}

// The plan with no hold.
fn Problem.solve(self) -> List<Slot> {
  claim @adds_up(result) and @is_safe(result)
  claim @has_best_weakest_slot(result)
  claim every level in 1..@device.costs.size { @rises_now_if_it_can(result, level) }
  claim if @carry_over.spend_up_to_level >= 1 { @works_when_it_can(result) }

  var slots = @run(List.filled(@incomes.size, Size(0)))
  proof an_idle_run_is_safe(self, slots)
  for level in 1..@device.costs.size {
    // Each level leaves a plan that's safe to run.
    invariant @adds_up(slots) and @is_safe(slots) and none_above(slots, level - 1)
    invariant every lower in 1..level {
      @rises_now_if_it_can(slots, lower) and if @can_keep_up(lower) { all_reach(slots, lower) }
    }

    invariant if level > 1 and @carry_over.spend_up_to_level >= 1 { @works_when_it_can(slots) }

    @share_out(edit slots, level, held_level: 0)
  }

  proof a_safe_weakest_slot_can_be_kept_up(self, slots)
  slots
}

// Gives `level` to each slot that can afford it. The first slots may have been raised to
// `held_level` already, which is 0 if there's no hold. It's inline, since a call for each level
// adds a little to a small plan's time.
inline fn Problem.share_out(self, edit slots: List<Slot>, level: Size, held_level: Size) {
  proved require 0 < level < @device.costs.size and held_level < @device.costs.size
  proved require @adds_up(slots) and @is_safe(slots) and none_above(slots, max(level, held_level))

  spec starts_even = held_level == 0 and all_at(old slots, level - 1)

  claim @adds_up(slots) and @is_safe(slots) and @whole_round(level).only_raises(old slots, slots)
  claim if held_level == 0 and @can_keep_up(level) { all_reach(slots, level) }
  claim if starts_even { @rises_now_if_it_can(slots, level) }
  claim if @carry_over.spend_up_to_level >= 1
      and (starts_even and level == 1 or @works_when_it_can(old slots)) {
    @works_when_it_can(slots)
  }

  is_below_hold = level < held_level
  if @goes_early(level) {
    slots = if is_below_hold {
      @raise_early_below_hold(level, held_level, slots)
    } else {
      @raise_early(@whole_round(level), slots)
    }
  }

  // After an early round, this one is for the slots that have to borrow the carry-over.
  spec early = slots
  slots = if is_below_hold {
    @raise_late_below_hold(level, held_level, slots)
  } else {
    @raise_late(@whole_round(level), slots)
  }

  proof keeping_the_work_adds_none(self, old slots, early)
  proof keeping_the_work_adds_none(self, early, slots)
}

// A rise that's left to the last slots is put off again by each new plan, until the store has piled
// up enough for all of them. Level 1 mustn't wait for that, and with a fast leak it may never come.
fn Problem.goes_early(self, level: Size) -> Bool {
  level == 1 or @device.store.losses.leak_fast(@incomes.size)
}

fn Problem.whole_round(self, level: Size) -> Round {
  Round { level, floor_level: level, from: 0, to: @incomes.size }
}

// Runs a round from the first slot on.
fn Problem.raise_early(self, round: Round, slots: [Slot]) -> List<Slot> {
  proved require @adds_up(slots) and @is_safe(slots) and @suits(round, slots)

  spec is_first = round == @whole_round(round.level) and all_at(slots, round.level - 1)
  spec rises_now = is_first and @can_rise_now(round.level)
  spec works_freely = is_first and round.level == 1 and @carry_over.spend_up_to_level >= 1

  claim @adds_up(result) and @is_safe(result) and round.only_raises(slots, result)
  claim if rises_now { result[0].level == round.level }
  claim if works_freely { @works_when_it_can(result) }

  must_leave = @must_leave(slots, round.floor_level)
  proof if rises_now {
    eager = burst(@steady(round.level - 1), round.level, 1)
    an_affordable_schedule_leaves_enough(self, eager, round.level, slots, must_leave, 0)
  }

  proof if works_freely { leaving_enough_lets_it_idle(self, slots, must_leave, 0) }

  store = @device.store
  cost = @device.costs[round.level]
  var raised = List<Slot>(), stored = @stored
  raised.reserve(slots.size)
  for at, income in @incomes {
    invariant raised.size == at and stored == @stored_before(raised, at)
    invariant at == 0 or stored >= must_leave[at - 1]
    invariant every i in 0..at {
      @slot_adds_up(raised, i) and @is_safe_raise_at(slots[i], raised[i], i, round)
    }

    invariant if at > 0 and rises_now { raised[0].level == round.level }
    invariant if works_freely {
      every i in 0..at {
        (raised[i].level > 0) == @can_work_from(i, raised[i].flow.before)
      }
    }

    // A carry-over that the level mayn't spend isn't borrowed here, since each new plan would put
    // off paying it back.
    floor = max(@find_floor(at, round.floor_level), @must_carry_over(round.level))
    can_rise = store.balance(stored, income, cost) >= max(floor, must_leave[at])
    level = if can_rise and round.covers(at, slots[at]) { round.level } else { slots[at].level }
    flow = store.flow(stored, income, @device.costs[level])
    raised.push(Slot { level, flow })
    stored = flow.after
  }

  proof a_safe_raise_leaves_a_safe_plan(self, slots, raised, round)
  proof if works_freely {
    a_run_has_its_schedules_accounts(self, raised, capped(raised, 1), raised.size)
  }

  raised
}

// Runs a round from the last slot back, so that what can't be shared evenly is spent late, and is
// still in the store if the forecast proves too hopeful. That order also means that a slot's
// `before` is still right when its turn comes.
fn Problem.raise_late(self, round: Round, slots: [Slot]) -> List<Slot> {
  proved require @adds_up(slots) and @is_safe(slots) and @suits(round, slots)

  spec is_whole = round == @whole_round(round.level) and none_above(slots, round.level)

  claim @adds_up(result) and @is_safe(result) and round.only_raises(slots, result)
  claim if is_whole and @can_keep_up(round.level) { all_reach(result, round.level) }

  proof if is_whole {
    a_run_has_its_schedules_accounts(self, slots, levels_of(slots), slots.size)
    lower_levels_leave_more(self, levels_of(slots), @steady(round.level), slots.size)
  }

  store = @device.store
  cost = @device.costs[round.level]
  var levels = slots.map(slot => slot.level)
  var needed_later: Amount = 0  // What this slot must leave for the ones after it.
  spec var needs: [Amount] = slots.map(_ => Amount(0)) + [0]
  for at, slot in reverse slots {
    invariant needs[at] == needed_later
    invariant needed_later <= @stored_before(slots, at)
    invariant every i in at..slots.size {
      @is_safe_choice(i, slots[i], round, levels[i], needs[i], needs[i + 1])
    }

    invariant if is_whole and @can_keep_up(round.level) {
      needed_later <= @store_under(@steady(round.level), at)
        and every i in at..slots.size { levels[i] == round.level }
    }

    flow = slot.flow
    floor = @find_floor(at, round.floor_level)
    needed_to_rise = store.least_before(flow.income, cost, max(floor, needed_later))
    if needed_to_rise is some(least) and least <= flow.before and round.covers(at, slot) {
      levels[at] = round.level
      needed_later = least
    } else {
      needed_later = @needed_to_stay(at, slot, round.floor_level, needed_later)
    }

    spec needs[at] = needed_later
  }

  raised = @run(levels)
  proof needs_are_met(self, raised, needs, slots.size)
  proof a_safe_raise_leaves_a_safe_plan(self, slots, raised, round)
  raised
}

// A held slot may already be above the round's level.
fn Round.covers(self, at: Size, slot: Slot) -> Bool { @from <= at < @to and slot.level <= @level }

// What each slot must leave for the ones after it, if they keep their levels and it rises to
// `level`.
fn Problem.must_leave(self, slots: [Slot], level: Size) -> List<Amount> {
  proved require @adds_up(slots)

  claim @are_least_to_leave(result, slots, level)

  var amounts = List.filled(slots.size, Amount(0)), needed_later: Amount = 0
  for at, slot in reverse slots {
    invariant needed_later <= @stored_before(slots, at)
    invariant if at == slots.size {
      needed_later == 0
    } else {
      @is_least_to_stay(at, slots[at], level, needed_later, amounts[at])
    }

    invariant every i in at..slots.size { @is_least_to_leave(amounts, slots, level, i) }

    amounts[at] = needed_later
    needed_later = @needed_to_stay(at, slot, level, needed_later)
  }

  amounts
}

// The least that a slot which keeps its level can start with, if earlier ones rise to `level`.
fn Problem.needed_to_stay(self, at: Size, slot: Slot, level: Size, needed_later: Amount) -> Amount {
  // A slot that already ends below its floor mustn't be made any worse.
  flow = slot.flow
  goal = max(min(@find_floor(at, level), flow.after), needed_later) - flow.shortage
  @device.store.least_before(flow.income, @device.costs[slot.level], goal)
    else panic("a slot that isn't raised already meets its goal")
}

// What activity at `level`, in this slot or an earlier one, has to leave at the end of this slot.
fn Problem.find_floor(self, at: Size, level: Size) -> Amount {
  claim result == @floor(at, level)

  cushion = @cushions.look_up_below(level, @start + at + 1)
  carry_over = if at == @incomes.size - 1 { @must_carry_over(level) } else { 0 }
  max(@device.store.reserve, max(cushion, carry_over))
}

fn Problem.must_carry_over(self, level: Int) -> Amount {
  if level > @carry_over.spend_up_to_level { @carry_over.amount } else { 0 }
}

// Works out each slot's accounts at the given levels.
fn Problem.run(self, levels: [Size]) -> List<Slot> {
  proved require levels.size == @incomes.size
  proved require every level in levels { level < @device.costs.size }

  claim @adds_up(result)
  claim every at, level in levels { result[at].level == level }

  var slots = List<Slot>(), stored = @stored
  slots.reserve(levels.size)
  for at, level in levels {
    invariant slots.size == at and stored == @stored_before(slots, at)

    flow = @device.store.flow(stored, @incomes[at], @device.costs[level])
    slots.push(Slot { level, flow })
    stored = flow.after
  }

  slots
}

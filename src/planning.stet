// Chooses a level for each slot of a forecast.
//
// Levels rise as water does: every slot that can afford level 1 gets it before any gets level 2,
// and so on. Level 1 goes first to the earliest slots. The higher levels go to the latest, unless
// the store leaks fast. Each round takes one pass back and one forward, whatever the size of the
// store.

part holding, proofs/holding, proofs/planning, proofs/rules, proofs/working

import ./cushions { Cushions }
import ./devices { Device }
import ./holds { RunningHold }
import ./plans { Plan, Slot }
import ./storage { Amount, Store }

// What a plan saves for the time after its end.
pub data CarryOver {
  amount: Amount = 0,
  // Levels up to this one may spend it, so that the device doesn't stop work just to save.
  spend_up_to_level: Size = 1,
}

// All that a plan depends on, apart from a hold.
type Problem {
  device: read Device,
  stored: Amount,
  incomes: [Amount],
  carry_over: CarryOver,
  cushions: read Cushions,
  start: Size,
} where stored <= device.store.capacity and carry_over.amount <= device.store.capacity
  claim @cushions.fit_in(@device.store)

// A pass over the plan, which raises those of the slots in `from..to` that can afford it to
// `level`. They and the slots after them must leave the floors of `floor_level`.
data Round { level: Size, floor_level: Size, from: Size, to: Size }

// Plans a slot for each of `incomes`, starting with `stored` in the store. The first slot is at the
// place `start` among the cushions.
pub fn plan(
  device: Device,
  stored: Amount,
  incomes: [Amount],
  carry_over: CarryOver = CarryOver {},
  cushions: Cushions = Cushions.new(),
  start: Size = 0,
  running_hold: RunningHold? = none,
) -> Plan {
  require stored <= device.store.capacity, carry_over.amount <= device.store.capacity
  proved require cushions.fit_in(device.store) and holds.fits(running_hold, device)

  claim result.slots.size == incomes.size
  claim never panics

  problem = Problem { device, stored, incomes, carry_over, cushions, start }
  usual = problem.solve()
  running = running_hold else return Plan { slots: usual }
  Plan { slots: problem.keep_hold(running, usual) }
}

fn Problem.solve(self) -> List<Slot> {
  claim @adds_up(result) and @is_safe(result)
  claim @has_best_weakest_slot(result)
  claim every level in 1..@device.costs.size {
    if @goes_early(level) and @can_rise_now(level) { result[0].level >= level }
  }

  claim if @carry_over.spend_up_to_level >= 1 { @works_when_it_can(result) }

  var slots = @run(List.filled(@incomes.size, Size(0)))
  proof an_idle_run_is_safe(self, slots)
  for level in 1..@device.costs.size {
    // Each round leaves a plan that's safe to run.
    invariant @adds_up(slots) and @is_safe(slots) and none_above(slots, level - 1)
    invariant every lower in 1..level {
      if @can_keep_up(lower) { all_reach(slots, lower) }
    }

    invariant every lower in 1..level {
      if @goes_early(lower) and @can_rise_now(lower) { slots[0].level >= lower }
    }

    invariant if level > 1 and @carry_over.spend_up_to_level >= 1 { @misses_no_work(slots) }

    if @goes_early(level) { slots = @raise_early(@whole_round(level), slots) }
    slots = @raise_late(@whole_round(level), slots)
  }

  proof a_safe_weakest_slot_can_be_kept_up(self, slots)
  proof if @carry_over.spend_up_to_level >= 1 {
    a_safe_plan_has_no_more_work(self, slots, slots.size)
  }

  slots
}

// Work that's left to the last slots is put off again by each new plan, until the store has piled
// up enough for all of them. Level 1 mustn't wait for that, and with a fast leak it may never come.
fn Problem.goes_early(self, level: Size) -> Bool {
  level == 1 or @device.store.losses.leak_fast(@incomes.size)
}

fn Problem.whole_round(self, level: Size) -> Round {
  Round { level, floor_level: level, from: 0, to: @incomes.size }
}

// Runs a round from the first slot on.
fn Problem.raise_early(self, round: Round, slots: [Slot]) -> List<Slot> {
  proved require @adds_up(slots) and @is_safe(slots) and @suits(round, slots)

  spec is_first = round == @whole_round(round.level) and all_at(slots, round.level - 1)
  spec rises_now = is_first and @can_rise_now(round.level)
  spec works_freely = is_first and round.level == 1 and @carry_over.spend_up_to_level >= 1

  claim @adds_up(result) and @is_safe(result) and round.only_raises(slots, result)
  claim if rises_now { result[0].level == round.level }
  claim if works_freely { @misses_no_work(result) }

  must_leave = @must_leave(slots, round.floor_level)
  proof if rises_now {
    eager = Burst { level: round.level, slots: 1, rest: round.level - 1 }
    an_affordable_burst_leaves_enough(self, eager, slots, must_leave, 0)
  }

  proof if works_freely { leaving_enough_lets_it_idle(self, slots, must_leave, 0) }

  store = @device.store
  cost = @device.costs[round.level]
  var raised = List<Slot>(), stored = @stored
  raised.reserve(slots.size)
  for at, income in @incomes {
    invariant raised.size == at and stored == @stored_before(raised, at)
    invariant at == 0 or stored >= must_leave[at - 1]
    invariant every i in 0..at {
      @slot_adds_up(raised, i) and @is_safe_raise_at(slots[i], raised[i], i, round)
    }

    invariant if at > 0 and rises_now { raised[0].level == round.level }
    invariant if works_freely {
      stored == @working_store(at) and every i in 0..at { raised[i].level > 0 or not @can_work(i) }
    }

    // A carry-over that the level mayn't spend isn't borrowed here, since each new plan would put
    // off paying it back.
    floor = max(@find_floor(at, round.floor_level), @must_carry_over(round.level))
    can_rise = store.balance(stored, income, cost) >= max(floor, must_leave[at])
    level = if can_rise and round.covers(at, slots[at]) { round.level } else { slots[at].level }
    flow = store.flow(stored, income, @device.costs[level])
    raised.push(Slot { level, flow })
    stored = flow.after
  }

  proof a_safe_raise_leaves_a_safe_plan(self, slots, raised, round)
  raised
}

// Runs a round from the last slot back, so that what can't be shared evenly is spent late, and is
// still in the store if the forecast proves too hopeful. That order also means that a slot's
// `before` is still right when its turn comes.
fn Problem.raise_late(self, round: Round, slots: [Slot]) -> List<Slot> {
  proved require @adds_up(slots) and @is_safe(slots) and @suits(round, slots)

  spec is_whole = round == @whole_round(round.level) and none_above(slots, round.level)

  claim @adds_up(result) and @is_safe(result) and round.only_raises(slots, result)
  claim if is_whole and @can_keep_up(round.level) { all_reach(result, round.level) }

  proof if is_whole {
    lower_levels_leave_more(self, slots, round.level, slots.size)
  }

  store = @device.store
  cost = @device.costs[round.level]
  var levels = slots.map(slot => slot.level)
  var needed_later: Amount = 0  // What this slot must leave for the ones after it.
  spec var needs: [Amount] = slots.map(_ => Amount(0)) + [0]
  for at, slot in reverse slots {
    invariant needs[at] == needed_later
    invariant needed_later <= @stored_before(slots, at)
    invariant every i in at..slots.size {
      @is_safe_choice(i, slots[i], round, levels[i], needs[i], needs[i + 1])
    }

    invariant if is_whole and @can_keep_up(round.level) {
      needed_later <= @steady_store(round.level, at)
        and every i in at..slots.size { levels[i] == round.level }
    }

    flow = slot.flow
    floor = @find_floor(at, round.floor_level)
    needed_to_rise = store.least_before(flow.income, cost, max(floor, needed_later))
    if needed_to_rise is some(least) and least <= flow.before and round.covers(at, slot) {
      levels[at] = round.level
      needed_later = least
    } else {
      needed_later = @needed_to_stay(at, slot, round.floor_level, needed_later)
    }

    spec needs[at] = needed_later
  }

  raised = @run(levels)
  proof needs_are_met(self, raised, needs, slots.size)
  proof a_safe_raise_leaves_a_safe_plan(self, slots, raised, round)
  raised
}

// A held slot may already be above the round's level.
fn Round.covers(self, at: Size, slot: Slot) -> Bool { @from <= at < @to and slot.level <= @level }

// What each slot must leave for the ones after it, if they keep their levels and it rises to
// `level`.
fn Problem.must_leave(self, slots: [Slot], level: Size) -> List<Amount> {
  proved require @adds_up(slots)

  claim @are_least_to_leave(result, slots, level)

  var amounts = List.filled(slots.size, Amount(0)), needed_later: Amount = 0
  for at, slot in reverse slots {
    invariant needed_later <= @stored_before(slots, at)
    invariant if at == slots.size {
      needed_later == 0
    } else {
      @is_least_to_stay(at, slots[at], level, needed_later, amounts[at])
    }

    invariant every i in at..slots.size { @is_least_to_leave(amounts, slots, level, i) }

    amounts[at] = needed_later
    needed_later = @needed_to_stay(at, slot, level, needed_later)
  }

  amounts
}

// The least that a slot which keeps its level can start with, if earlier ones rise to `level`.
fn Problem.needed_to_stay(self, at: Size, slot: Slot, level: Size, needed_later: Amount) -> Amount {
  // A slot that already ends below its floor mustn't be made any worse.
  flow = slot.flow
  goal = max(min(@find_floor(at, level), flow.after), needed_later) - flow.shortage
  @device.store.least_before(flow.income, @device.costs[slot.level], goal)
    else panic("a slot that isn't raised already meets its goal")
}

// What activity at `level`, in this slot or an earlier one, has to leave at the end of this slot.
fn Problem.find_floor(self, at: Size, level: Size) -> Amount {
  claim result == @floor(at, level)

  cushion = @cushions.look_up_below(level, @start + at + 1)
  carry_over = if at == @incomes.size - 1 { @must_carry_over(level) } else { 0 }
  max(@device.store.reserve, max(cushion, carry_over))
}

fn Problem.must_carry_over(self, level: Int) -> Amount {
  if level > @carry_over.spend_up_to_level { @carry_over.amount } else { 0 }
}

// Works out each slot's accounts at the given levels.
fn Problem.run(self, levels: [Size]) -> List<Slot> {
  proved require levels.size == @incomes.size
  proved require every level in levels { level < @device.costs.size }

  claim @adds_up(result)
  claim every at, level in levels { result[at].level == level }

  var slots = List<Slot>(), stored = @stored
  slots.reserve(levels.size)
  for at, level in levels {
    invariant slots.size == at and stored == @stored_before(slots, at)

    flow = @device.store.flow(stored, @incomes[at], @device.costs[level])
    slots.push(Slot { level, flow })
    stored = flow.after
  }

  slots
}

// The claims above are written in these terms.

// The largest of the reserve, the lower levels' cushions and, at the end of the plan, a carry-over
// that the level mayn't spend. A floor that was too high would excuse an idle plan.
spec fn Problem.floor(self, at: Int, level: Int) -> Amount {
  always = max(@device.store.reserve, @cushions.largest_below(level, @start + at + 1))
  is_saving = at == @incomes.size - 1 and level > @carry_over.spend_up_to_level
  if is_saving { max(always, @carry_over.amount) } else { always }
}

// There's a slot for each income, which starts where the last one ended and has sound accounts.
spec fn Problem.adds_up(self, slots: [Slot]) -> Bool {
  slots.size == @incomes.size and every at in 0..slots.size { @slot_adds_up(slots, at) }
}

spec fn Problem.slot_adds_up(self, slots: [Slot], at: Int) -> Bool {
  require 0 <= at < slots.size <= @incomes.size

  slot = slots[at]
  slot.level < @device.costs.size
    and slot.flow.before == @stored_before(slots, at)
    and slot.flow.income == @incomes[at]
    and @device.store.is_sound(slot.flow, @device.costs[slot.level])
}

spec fn Problem.stored_before(self, slots: [Slot], at: Int) -> Amount {
  require 0 <= at <= slots.size

  if at == 0 { @stored } else { slots[at - 1].flow.after }
}

// No level spends what it mayn't, in its own slot or a later one.
spec fn Problem.is_safe(self, slots: [Slot]) -> Bool {
  opaque

  require @adds_up(slots)

  @spares_reserve(slots)
    and @optional_slots_leave_floors(slots)
    and @spares_carry_over(slots)
    and @spares_cushions(slots)
}

// The weakest slot is at the highest level that could be kept up throughout.
spec fn Problem.has_best_weakest_slot(self, slots: [Slot]) -> Bool {
  every level in 1..@device.costs.size { all_reach(slots, level) == @can_keep_up(level) }
}

// A slot ends short or below the reserve only if it does nothing optional, and would have ended no
// better with nothing optional before it.
spec fn Problem.spares_reserve(self, slots: [Slot]) -> Bool {
  slots.size == @incomes.size and every at, slot in slots {
    slot.flow.net() >= @device.store.reserve
      or (slot.level == 0 and slot.flow.net() >= @steady_balance(0, at))
  }
}

spec fn Problem.optional_slots_leave_floors(self, slots: [Slot]) -> Bool {
  slots.size == @incomes.size
    and every at, slot in slots { slot.level == 0 or slot.flow.net() >= @floor(at, slot.level) }
}

// The plan leaves the carry-over, or else would have ended no better with each slot capped at the
// highest level that may spend it.
spec fn Problem.spares_carry_over(self, slots: [Slot]) -> Bool {
  require @adds_up(slots)

  last = slots.size - 1
  slots.is_empty()
    or slots[last].flow.net()
      >= min(@carry_over.amount, @capped_balance(slots, @carry_over.spend_up_to_level, last))
}

spec fn Problem.spares_cushions(self, slots: [Slot]) -> Bool {
  opaque

  require @adds_up(slots)

  every level in 0..@device.costs.size { @spares_cushion(slots, level) }
}

// Each slot leaves the level's cushion, or else would have ended no better with every slot capped
// at that level.
spec fn Problem.spares_cushion(self, slots: [Slot], level: Int) -> Bool {
  require @adds_up(slots), level >= 0

  every at, slot in slots {
    slot.flow.net()
      >= min(@cushions.amount(level, @start + at + 1), @capped_balance(slots, level, at))
  }
}

// From the round's first slot on, the plan owes nothing to levels above its `floor_level`.
spec fn Problem.suits(self, round: Round, slots: [Slot]) -> Bool {
  require @adds_up(slots)

  round.level <= round.floor_level < @device.costs.size
    and @has_recovered(slots, round.floor_level, round.from)
}

spec fn Problem.has_recovered(self, slots: [Slot], level: Size, from: Size) -> Bool {
  require @adds_up(slots)

  from <= slots.size
    and (from == slots.size or @stored_before(slots, from) == @capped_store(slots, level, from))
    and every at in from..slots.size { slots[at].level <= level }
}

spec fn Round.only_raises(self, slots: [Slot], raised: [Slot]) -> Bool {
  raised.size == slots.size
    and every at, slot in slots { slot.level <= raised[at].level <= max(slot.level, @level) }
}

// The level below could be kept up throughout. Raising just the first slot from there would leave
// each slot's floor in the store, and wouldn't borrow a carry-over that `level` mayn't spend.
spec fn Problem.can_rise_now(self, level: Size) -> Bool {
  if not (1 <= level < @device.costs.size) or @incomes.is_empty() { return false }
  eager = Burst { level, slots: 1, rest: level - 1 }
  (level == 1 or @can_keep_up(level - 1))
    and (@carry_over.spend_up_to_level >= level or @burst_balance(eager, 0) >= @carry_over.amount)
    and @can_afford(eager)
}

// Each slot works exactly if it can afford to, after the work that comes before it.
spec fn Problem.works_when_it_can(self, slots: [Slot]) -> Bool {
  slots.size == @incomes.size and every at, slot in slots { (slot.level > 0) == @can_work(at) }
}

spec fn Problem.misses_no_work(self, slots: [Slot]) -> Bool {
  slots.size == @incomes.size and every at, slot in slots { slot.level > 0 or not @can_work(at) }
}

spec fn Problem.can_work(self, at: Int) -> Bool {
  require 0 <= at < @incomes.size

  @can_work_from(at, @working_store(at))
}

// What's in the store as a slot starts, if each earlier one that can afford level 1 runs at it.
spec fn Problem.working_store(self, at: Int) -> Amount {
  require 0 <= at <= @incomes.size

  claim result <= @device.store.capacity

  if at == 0 { return @stored }
  store = @device.store
  before = @working_store(at - 1)
  cost = @device.costs[if @can_work_from(at - 1, before) { 1 } else { 0 }]
  store.balance(before, @incomes[at - 1], cost).clamp(0, store.capacity)
}

// At level 1 the slot would leave its floor, and enough for the later ones to run at level 0.
spec fn Problem.can_work_from(self, at: Int, stored: Amount) -> Bool {
  require 0 <= at < @incomes.size

  if @device.costs.size == 1 { return false }
  balance = @device.store.balance(stored, @incomes[at], @device.costs[1])
  balance >= @floor(at, 1) and @can_idle_from(at + 1, balance.clamp(0, @device.store.capacity))
}

// At level 0, each slot from here on would leave level 1's floor, or end no worse than if no slot
// had worked.
spec fn Problem.can_idle_from(self, at: Int, stored: Amount) -> Bool {
  require 0 <= at <= @incomes.size
  decreases @incomes.size - at

  if at == @incomes.size { return true }
  balance = @device.store.balance(stored, @incomes[at], @device.costs[0])
  balance >= min(@floor(at, 1), @steady_balance(0, at))
    and @can_idle_from(at + 1, balance.clamp(0, @device.store.capacity))
}

// A schedule that runs its first `slots` at `level`. The others run at `rest`, or at their level in
// `usual` if that's lower.
spec data Burst { level: Size, slots: Size, rest: Size, usual: [Slot] = [] }

spec fn Burst.level_at(self, at: Int) -> Size {
  if at < @slots { @level } else { @rest_at(at) }
}

spec fn Burst.rest_at(self, at: Int) -> Size {
  if 0 <= at < @usual.size { min(@usual[at].level, @rest) } else { @rest }
}

// Every slot would leave the floor of the burst's higher level.
spec fn Problem.can_afford(self, burst: Burst) -> Bool {
  burst.rest <= burst.level < @device.costs.size
    and every at in 0..@incomes.size { @burst_balance(burst, at) >= @floor(at, burst.level) }
}

// What's in the store as a slot of the burst starts.
spec fn Problem.burst_store(self, burst: Burst, at: Int) -> Amount {
  require burst.rest <= burst.level < @device.costs.size, 0 <= at <= @incomes.size

  claim result <= @device.store.capacity

  if at == 0 { return @stored }
  store = @device.store
  cost = @device.costs[burst.level_at(at - 1)]
  store.balance(@burst_store(burst, at - 1), @incomes[at - 1], cost).clamp(0, store.capacity)
}

spec fn Problem.burst_balance(self, burst: Burst, at: Int) -> Int {
  require burst.rest <= burst.level < @device.costs.size, 0 <= at < @incomes.size

  @device.store.balance(@burst_store(burst, at), @incomes[at], @device.costs[burst.level_at(at)])
}

spec fn all_reach(slots: [Slot], level: Int) -> Bool {
  every slot in slots { slot.level >= level }
}

spec fn all_at(slots: [Slot], level: Int) -> Bool {
  every slot in slots { slot.level == level }
}

spec fn none_above(slots: [Slot], level: Int) -> Bool {
  every slot in slots { slot.level <= level }
}

// Running at `level` in every slot would leave each slot's floor in the store.
spec fn Problem.can_keep_up(self, level: Int) -> Bool {
  require 0 <= level < @device.costs.size

  every at in 0..@incomes.size { @steady_balance(level, at) >= @floor(at, level) }
}

// What's in the store as a slot starts, if every slot runs at `level`.
spec fn Problem.steady_store(self, level: Int, at: Int) -> Amount {
  require 0 <= level < @device.costs.size, 0 <= at <= @incomes.size

  claim result <= @device.store.capacity

  if at == 0 { return @stored }
  store = @device.store
  store.balance(@steady_store(level, at - 1), @incomes[at - 1], @device.costs[level])
    .clamp(0, store.capacity)
}

spec fn Problem.steady_balance(self, level: Int, at: Int) -> Int {
  require 0 <= level < @device.costs.size, 0 <= at < @incomes.size

  @device.store.balance(@steady_store(level, at), @incomes[at], @device.costs[level])
}

// What's in the store as a slot starts, if no slot goes above the level `cap`.
spec fn Problem.capped_store(self, slots: [Slot], cap: Int, at: Int) -> Amount {
  require @adds_up(slots), cap >= 0, 0 <= at <= slots.size

  claim result <= @device.store.capacity

  if at == 0 { return @stored }
  store = @device.store
  store.balance(
    @capped_store(slots, cap, at - 1),
    @incomes[at - 1],
    @capped_cost(slots[at - 1], cap),
  ).clamp(0, store.capacity)
}

spec fn Problem.capped_balance(self, slots: [Slot], cap: Int, at: Int) -> Int {
  require @adds_up(slots), cap >= 0, 0 <= at < slots.size

  @device.store.balance(@capped_store(slots, cap, at), @incomes[at], @capped_cost(slots[at], cap))
}

spec fn Problem.capped_cost(self, slot: Slot, cap: Int) -> Amount {
  require slot.level < @device.costs.size, cap >= 0

  @device.costs[min(slot.level, cap)]
}

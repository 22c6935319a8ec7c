// The lemmas behind the claims of planning.

part of planning

// What `raise_to` knows of a slot once it has chosen its level: if the slot starts with `need`, it
// ends well enough, and leaves `next_need` for the next.
spec fn Problem.is_safe_choice(
  self,
  at: Int,
  slot: Slot,
  level: Int,
  chosen: Int,
  need: Amount,
  next_need: Amount,
) -> Bool {
  require 0 <= at < @incomes.size

  if not (0 <= chosen < @device.costs.size) { return false }
  balance = @device.store.balance(need, @incomes[at], @device.costs[chosen])
  floor = @floor(at, level)
  next_need <= balance.clamp(0, @device.store.capacity)
    and ((chosen == level and balance >= floor)
      or (chosen == slot.level and balance >= min(floor, slot.flow.net())))
}

// If each slot that starts with its need leaves the next one's, then they all start with theirs.
proof fn needs_are_met(problem: Problem, slots: [Slot], needs: [Amount], count: Int) {
  spec store = problem.device.store
  spec costs = problem.device.costs

  require problem.adds_up(slots), needs.size == slots.size + 1, 0 <= count <= slots.size
  require needs[0] <= problem.stored
  require every at, slot in slots {
    needs[at + 1]
      <= store.balance(needs[at], problem.incomes[at], costs[slot.level]).clamp(0, store.capacity)
  }

  claim needs[count] <= problem.stored_before(slots, count)
  claim every at in 0..count {
    slots[at].flow.net()
      >= min(store.balance(needs[at], problem.incomes[at], costs[slots[at].level]), store.capacity)
  }

  if count > 0 { needs_are_met(problem, slots, needs, count - 1) }
}

// Slots that are all at `level` or below leave at least what running steadily at `level` would.
proof fn lower_levels_leave_more(problem: Problem, slots: [Slot], level: Int, count: Int) {
  require problem.adds_up(slots), 0 <= level < problem.device.costs.size, 0 <= count <= slots.size
  require every slot in slots { slot.level <= level }

  claim every at in 0..=count {
    problem.stored_before(slots, at) >= problem.steady_store(level, at)
  }

  claim every at in 0..count {
    slots[at].flow.net() >= min(problem.steady_balance(level, at), problem.device.store.capacity)
  }

  if count > 0 { lower_levels_leave_more(problem, slots, level, count - 1) }
}

// Slots that are all at `level` or above leave at most what running steadily at `level` would.
proof fn higher_levels_leave_less(problem: Problem, slots: [Slot], level: Int, count: Int) {
  require problem.adds_up(slots), 0 <= level < problem.device.costs.size, 0 <= count <= slots.size
  require all_reach(slots, level)

  claim problem.stored_before(slots, count) <= problem.steady_store(level, count)
  claim every at in 0..count { slots[at].flow.net() <= problem.steady_balance(level, at) }

  if count > 0 { higher_levels_leave_less(problem, slots, level, count - 1) }
}

// At the same steady cost, a store that starts at least as full stays at least as full.
proof fn fuller_stays_fuller(emptier: Problem, fuller: Problem, level: Int, count: Int) {
  require emptier.device.store == fuller.device.store, emptier.incomes == fuller.incomes
  require 0 <= level < min(emptier.device.costs.size, fuller.device.costs.size)
  require emptier.device.costs[level] == fuller.device.costs[level]
  require emptier.stored <= fuller.stored, 0 <= count <= fuller.incomes.size

  claim emptier.steady_store(level, count) <= fuller.steady_store(level, count)
  claim every at in 0..count {
    emptier.steady_balance(level, at) <= fuller.steady_balance(level, at)
  }

  if count > 0 { fuller_stays_fuller(emptier, fuller, level, count - 1) }
}

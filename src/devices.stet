// A store and the activity levels that draw on it, checked once when they're put together.

must only panic explicitly

import ./storage { Amount, Store }

// `costs[level]` is what a slot at that level uses. Level 0 is essential, and the rest are
// optional.
pub type Device { pub readonly store: Store, pub readonly costs: List<Amount> }
  where costs.size > 0 and store.reserve <= store.capacity
  claim @costs.is_sorted()

pub type DeviceError = no_levels | costs_out_of_order | reserve_over_capacity

table DeviceError.message(self) -> Str {
  :no_levels             => "a device needs a cost for level 0, even if that's 0"
  :costs_out_of_order    => "a level can't cost less than the one below it"
  :reserve_over_capacity => "the reserve is more than the store's capacity"
}

DeviceError is Shown {
  fn text(self) -> Text { @message() }
}

// An amount that's said to be in the store, or is to be left there, doesn't fit in it.
pub data OverCapacity { amount: Amount, capacity: Amount }

OverCapacity is Shown {
  fn text(self) -> Text { "{@amount} is more than the store's capacity of {@capacity}" }
}

// Takes the whole cost of one slot at each level, from the essential level up.
pub fn Device.new(store: Store, costs: [Amount]) -> Device fails DeviceError {
  claim succeeds == (costs.size > 0 and costs.is_sorted() and store.reserve <= store.capacity)
  claim if succeeds { result.store == store and result.costs == costs }

  if costs.is_empty() { fail :no_levels }
  if not costs.is_sorted() { fail :costs_out_of_order }
  if store.reserve > store.capacity { fail :reserve_over_capacity }
  Device { store, costs }
}

pub fn check_fits(store: Store, amount: Amount) fails OverCapacity {
  if amount > store.capacity { fail OverCapacity { amount, capacity: store.capacity } }
}

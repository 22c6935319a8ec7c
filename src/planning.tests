import ./plans { Prediction }
import ./storage { Store }

test "spills and shortages are predicted with their slots and amounts" {
  device = Device.new(Store { capacity: 10 }, [4])
  planned = plan(device, 8, [0, 15, 0, 0, 0, 0])
  expect planned.slots.map(slot => slot.flow.after) == [4, 10, 6, 2, 0, 0]
  expect planned.spills() == [Prediction { slots_ahead: 1, amount: 5 }]
  expect planned.shortages()
    == [Prediction { slots_ahead: 4, amount: 2 }, Prediction { slots_ahead: 5, amount: 4 }]
}

test "an empty forecast has an empty plan" {
  planned = plan(Device.new(Store { capacity: 10 }, [1, 2]), 5, [])
  expect planned.levels() == [] and planned.weakest_level() is none
}

test "a day's income is spread evenly through the night" {
  device = Device.new(Store { capacity: 100, reserve: 10 }, [1, 5, 10, 20])
  expect plan(device, 10, [30, 30, 0, 0, 0, 0]).levels() == [2, 2, 2, 2, 2, 2]
}

test "above level 1, what can't be shared evenly is spent last" {
  device = Device.new(Store { capacity: 100 }, [0, 1, 2, 3])
  expect plan(device, 6, [0, 0, 0, 0]).levels() == [1, 1, 2, 2]
}

test "level 1 goes to the earliest slots, but borrows the carry-over only in the latest" {
  device = Device.new(Store { capacity: 100 }, [0, 10])
  expect plan(device, 20, [0, 0, 0, 0, 15]).levels() == [1, 1, 0, 0, 1]
  expect plan(device, 60, [0, 0, 0, 0, 20], CarryOver { amount: 50, spend_up_to_level: 0 }).levels()
    == [1, 0, 0, 1, 1]
}

test "income that would spill is used" {
  device = Device.new(Store { capacity: 10 }, [1, 5, 10, 20])
  planned = plan(device, 10, [22, 10, 0, 0])
  expect planned.levels() == [3, 2, 1, 1]
  expect planned.spills() == [Prediction { slots_ahead: 0, amount: 2 }]
}

test "income isn't spent before it arrives" {
  device = Device.new(Store { capacity: 100 }, [1, 5, 10])
  expect plan(device, 10, [0, 0, 50, 0]).levels() == [1, 1, 2, 2]
}

test "nothing optional runs now if essential use will need the reserve later" {
  device = Device.new(Store { capacity: 100, reserve: 10 }, [4, 5])
  planned = plan(device, 20, [0, 0, 0, 30])
  expect planned.levels() == [0, 0, 0, 1]
  expect planned.slots.map(slot => slot.flow.after) == [16, 12, 8, 33]
}

test "a spill is still used when a shortage will follow, since saving it wouldn't help" {
  device = Device.new(Store { capacity: 10, reserve: 2 }, [4, 8])
  planned = plan(device, 10, [8, 0, 0, 0])
  expect planned.levels() == [1, 0, 0, 0]
  expect planned.shortages() == [Prediction { slots_ahead: 3, amount: 2 }]
}

test "a store that's below its reserve is refilled first" {
  device = Device.new(Store { capacity: 100, reserve: 10 }, [1, 2])
  expect plan(device, 0, [5, 5, 5, 5]).levels() == [0, 0, 1, 1]
}

test "a slot that ends below the reserve is idle, even if level 1 costs no more" {
  device = Device.new(Store { capacity: 100, reserve: 10 }, [5, 5])
  expect plan(device, 22, [0, 0, 0, 20]).levels() == [1, 1, 0, 1]
}

test "the carry-over can be borrowed from, as long as it's back by the end" {
  device = Device.new(Store { capacity: 100 }, [0, 10, 20])
  planned = plan(device, 50, [0, 0, 0, 40], CarryOver { amount: 50, spend_up_to_level: 0 })
  expect planned.slots.map(slot => slot.flow.after) == [40, 30, 20, 50]
  expect plan(device, 50, [0, 0, 0, 40], CarryOver { amount: 100, spend_up_to_level: 0 }).levels()
    == [0, 0, 0, 0]
}

test "the levels that may spend the carry-over still leave the reserve" {
  device = Device.new(Store { capacity: 100, reserve: 10 }, [0, 10, 20])
  carry_over = CarryOver { amount: 50, spend_up_to_level: 1 }
  expect plan(device, 100, [0, 0, 0, 0], carry_over).levels() == [1, 1, 1, 2]
  expect plan(device, 70, [0, 0, 0, 0], carry_over).levels() == [1, 1, 1, 1]
  expect plan(device, 40, [0, 0, 0, 0], carry_over).levels() == [1, 1, 1, 0]
}

fn held_levels(
  device: Device,
  stored: Amount,
  incomes: [Amount],
  level: Size,
  carry_over: CarryOver = CarryOver {},
) -> List<Size> {
  running_hold = RunningHold { level, slots_left: 2 }
  plan(device, stored, incomes, carry_over, running_hold: running_hold).levels()
}

test "a hold leaves level 1 to later slots, even if one of them would be idle anyway" {
  device = Device.new(Store { capacity: 100 }, [0, 10, 20])
  expect held_levels(device, 50, [0, 0, 0, 0, 0, 0], level: 2) == [1, 1, 1, 1, 1, 0]
  expect held_levels(device, 50, [0, 0, 0, 0, 0], level: 2) == [1, 1, 1, 1, 1]
}

test "a hold still takes what's spent above level 1, in a plan with an idle slot" {
  device = Device.new(Store { capacity: 50 }, [0, 10, 20])
  incomes: List<Amount> = [0, 0, 40, 40, 0, 0, 0, 0, 0, 0]
  expect plan(device, 40, incomes).levels() == [1, 2, 2, 2, 1, 1, 1, 1, 1, 0]
  expect held_levels(device, 40, incomes, level: 2) == [2, 2, 1, 2, 1, 1, 1, 1, 1, 0]
}

test "a hold of level 1 moves work from later slots to its own" {
  device = Device.new(Store { capacity: 100 }, [0, 10])
  carry_over = CarryOver { amount: 50, spend_up_to_level: 0 }
  expect plan(device, 60, [0, 0, 0, 0, 20], carry_over).levels() == [1, 0, 0, 1, 1]
  expect held_levels(device, 60, [0, 0, 0, 0, 20], level: 1, carry_over) == [1, 1, 0, 0, 1]
}

test "a hold that can't be kept in the coming slot changes nothing" {
  device = Device.new(Store { capacity: 100 }, [0, 10, 20])
  expect held_levels(device, 10, [0, 10, 0, 0], level: 2) == [1, 1, 0, 0]
}

test "a held slot leaves a carry-over that its level mayn't spend" {
  device = Device.new(Store { capacity: 100 }, [0, 10, 20])
  carry_over = CarryOver { amount: 50, spend_up_to_level: 1 }
  expect held_levels(device, 100, [0, 0, 0, 0], level: 2, carry_over) == [2, 1, 1, 1]
  expect held_levels(device, 90, [0, 0, 0, 0], level: 2, carry_over) == [1, 1, 1, 1]
}

test "a hold is kept only as far as it leaves level 1 the carry-over that it would spend" {
  device = Device.new(Store { capacity: 50 }, [0, 20, 30])
  carry_over = CarryOver { amount: 25, spend_up_to_level: 1 }
  expect held_levels(device, 25, [30, 30, 40, 0, 0, 0], 2, carry_over) == [2, 1, 1, 1, 1, 0]
  expect held_levels(device, 25, [30, 30, 45, 0, 0, 0], 2, carry_over) == [2, 2, 1, 1, 1, 0]
}

test "a lower level spends the carry-over only once the store has recovered from the hold" {
  device = Device.new(Store { capacity: 50 }, [0, 0, 20, 30])
  carry_over = CarryOver { amount: 25, spend_up_to_level: 2 }
  expect held_levels(device, 25, [30, 30, 40, 0, 0, 0], 3, carry_over) == [3, 3, 1, 1, 2, 2]
  expect held_levels(device, 25, [30, 30, 45, 0, 0, 0], 3, carry_over) == [3, 3, 2, 1, 2, 2]
}

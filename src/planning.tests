import ./plans { Prediction }
import ./storage { Store }

test "spills and shortages are predicted with their slots and amounts" {
  device = Device.new(Store { capacity: 10 }, [4])
  planned = plan(device, 8, [0, 15, 0, 0, 0, 0])
  expect planned.slots.map(slot => slot.flow.after) == [4, 10, 6, 2, 0, 0]
  expect planned.spills() == [Prediction { slots_ahead: 1, amount: 5 }]
  expect planned.shortages()
    == [Prediction { slots_ahead: 4, amount: 2 }, Prediction { slots_ahead: 5, amount: 4 }]
}

test "an empty forecast has an empty plan" {
  planned = plan(Device.new(Store { capacity: 10 }, [1, 2]), 5, [])
  expect planned.levels() == [] and planned.weakest_level() is none
}

test "a day's income is spread evenly through the night" {
  device = Device.new(Store { capacity: 100, reserve: 10 }, [1, 5, 10, 20])
  expect plan(device, 10, [30, 30, 0, 0, 0, 0]).levels() == [2, 2, 2, 2, 2, 2]
}

test "above level 1, what can't be shared evenly is spent last" {
  device = Device.new(Store { capacity: 100 }, [0, 1, 2, 3])
  expect plan(device, 6, [0, 0, 0, 0]).levels() == [1, 1, 2, 2]
}

test "income that would spill is used" {
  device = Device.new(Store { capacity: 10 }, [1, 5, 10, 20])
  planned = plan(device, 10, [22, 10, 0, 0])
  expect planned.levels() == [3, 2, 1, 1]
  expect planned.spills() == [Prediction { slots_ahead: 0, amount: 2 }]
}

test "income isn't spent before it arrives" {
  device = Device.new(Store { capacity: 100 }, [1, 5, 10])
  expect plan(device, 10, [0, 0, 50, 0]).levels() == [1, 1, 2, 2]
}

test "nothing optional runs now if essential use will need the reserve later" {
  device = Device.new(Store { capacity: 100, reserve: 10 }, [4, 5])
  planned = plan(device, 20, [0, 0, 0, 30])
  expect planned.levels() == [0, 0, 0, 1]
  expect planned.slots.map(slot => slot.flow.after) == [16, 12, 8, 33]
}

test "a spill is still used when a shortage will follow, since saving it wouldn't help" {
  device = Device.new(Store { capacity: 10, reserve: 2 }, [4, 8])
  planned = plan(device, 10, [8, 0, 0, 0])
  expect planned.levels() == [1, 0, 0, 0]
  expect planned.shortages() == [Prediction { slots_ahead: 3, amount: 2 }]
}

test "a store that's below its reserve is refilled first" {
  device = Device.new(Store { capacity: 100, reserve: 10 }, [1, 2])
  expect plan(device, 0, [5, 5, 5, 5]).levels() == [0, 0, 1, 1]
}

test "a slot that ends below the reserve is idle, even if level 1 costs no more" {
  device = Device.new(Store { capacity: 100, reserve: 10 }, [5, 5])
  expect plan(device, 22, [0, 0, 0, 20]).levels() == [1, 1, 0, 1]
}

import ./plans { Prediction }
import ./storage { Store }

test "spills and shortages are predicted with their slots and amounts" {
  device = Device.new(Store { capacity: 10 }, [4])
  planned = plan(device, 8, [0, 15, 0, 0, 0, 0])
  expect planned.slots.map(slot => slot.flow.after) == [4, 10, 6, 2, 0, 0]
  expect planned.spills() == [Prediction { slots_ahead: 1, amount: 5 }]
  expect planned.shortages()
    == [Prediction { slots_ahead: 4, amount: 2 }, Prediction { slots_ahead: 5, amount: 4 }]
}

test "an empty forecast has an empty plan" {
  planned = plan(Device.new(Store { capacity: 10 }, [1, 2]), 5, [])
  expect planned.levels() == [] and planned.weakest_level() is none
}

test "a store can't start with more than it holds" {
  device = Device.new(Store { capacity: 10 }, [1])
  expect plan(device, 11, [0]) fails OverCapacity { amount: 11, capacity: 10 }
}

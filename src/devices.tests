const tank = Store { capacity: 100, reserve: 100 }

expect Device.new(tank, [0, 3, 3, 200]).costs == [0, 3, 3, 200]
expect Device.new(tank, []) fails :no_levels
expect Device.new(tank, [1, 5, 4]) fails :costs_out_of_order
expect Device.new(Store { capacity: 100, reserve: 101 }, [1]) fails :reserve_over_capacity

expect "{DeviceError.costs_out_of_order}" == "a level can't cost less than the one below it"
expect "{OverCapacity { amount: 7, capacity: 5 }}" == "7 is more than the store's capacity of 5"

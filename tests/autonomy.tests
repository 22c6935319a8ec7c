import harvest { Amount, Autonomy, AutonomyError, Device, Losses, Store, Stretch }

fn small_device() -> Device { Device.new(Store { capacity: 100, reserve: 10 }, [1, 5, 9]) }

// The small device's cushion for each level, with no lean income.
fn small_cushions(stretches: [Stretch]) -> List<Amount> {
  autonomy = Autonomy.new(small_device(), stretches)
  List.filled_by(3, level => autonomy.cushion(level, place: 0))
}

test "a cushion sits on the largest of the reserve and the lower levels' cushions" {
  expect small_cushions([4, 6]) == [4, 40, 0]
  expect small_cushions([20, 6]) == [20, 50, 0]
  expect small_cushions([20, 0, 3]) == [20, 0, 47]
  expect small_cushions([]) == [0, 0, 0]
}

test "a cushion allows for the store's losses, and for its place in the lean incomes" {
  losses = Losses { charging_ppm: 500_000, leak_ppm: 100_000, drain: 2 }
  device = Device.new(Store { capacity: 1000, reserve: 100, losses }, [1, 20, 40])
  autonomy = Autonomy.new(device, [0, 3], lean_incomes: [0, 60])
  expect List.filled_by(4, place => autonomy.cushion(1, place)) == [172, 132, 172, 132]
}

test "a stretch that a full store couldn't outlast is refused, with the longest that it could" {
  expect small_cushions([20, 16]) == [20, 100, 0]
  expect small_cushions([20, 17]) fails AutonomyError.stretch_too_long(level: 1, longest: 16)
  expect small_cushions([101, 50]) fails AutonomyError.stretch_too_long(level: 0, longest: 100)
}

test "lean income that would spill doesn't lengthen a stretch" {
  night = List.filled(19, Amount(0))
  expect Autonomy.new(small_device(), [0, 19], [1000] + night) fails :stretch_too_long(
    level: 1,
    longest: 18,
  )
}

test "too many stretches, or no lean incomes, are refused" {
  device = small_device()
  expect Autonomy.new(device, [0, 0, 0, 0]) fails :too_many_stretches(stretches: 4, levels: 3)
  expect Autonomy.new(device, [1], lean_incomes: []) fails :no_lean_incomes
  expect Autonomy.new(device, [], lean_incomes: []) fails :no_lean_incomes
}

test "each refusal says what's wrong" {
  expect "{AutonomyError.no_lean_incomes}"
    == "the list of lean incomes needs at least one, even if that's 0"
  expect "{AutonomyError.too_many_stretches(stretches: 4, levels: 3)}"
    == "there are 4 stretches, but the device has only 3 levels"
  expect "{AutonomyError.stretch_too_long(level: 1, longest: 16)}"
    == "even a full store can't outlast level 1's stretch, which can be 16 slots at most"
}

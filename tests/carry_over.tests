import harvest { CarryOver, Horizon }
import ./helpers { day_with_sun, follow, leaky_planner, small_device }

test "a leaky sensor that's asked to save less still works in every hour of a year" {
  day = day_with_sun(30)
  var planner = leaky_planner(day, Horizon { carry_over: CarryOver { amount: each(3000, 2000) } })
  expect follow(edit planner, day, times: 365).count(level => level == 0) == 0
}

test "level 1 may spend a single plan's carry-over, unless it's told not to" {
  (carry_over, levels) = each(
    (CarryOver { amount: 30 }, [1, 1, 1, 1]),
    (CarryOver { amount: 30, spend_up_to_level: 0 }, [0, 0, 0, 0]),
  )
  expect harvest.plan(small_device(), 30, [0, 0, 0, 0], carry_over).levels() == levels
}

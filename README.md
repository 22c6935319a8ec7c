# harvest

harvest is a Stet package for a device that must live on what its surroundings provide, such as a solar sensor or a rain-fed watering system. It learns what usually comes in and when, and tells the device how hard to work so that it keeps going through lean times. It uses no clock, file or other port.

## Running a device

Time is divided into *slots*, such as hours, which make up a repeating *cycle*, such as a day. In each slot some *income* arrives, and the device runs at one *level* of activity. Level 0 is essential, and a device at that level is *idle*. Higher levels are optional, and cost more. What isn't used goes into a *store*, whose *reserve* is kept for level 0.

A *planner* gives you the level for each slot, and you report what came in and what was used. Add the package to your project with `stet add PATH_TO_THIS_FOLDER local/harvest`, put this in src/main.stet, and run `stet run src/main.stet`:

```stet
import local/harvest { Device, Forecaster, Losses, Planner, Store }

fn main() {
  losses = Losses { charging_ppm: 100_000, leak_ppm: 200 }  // 10%, and 0.02% a slot
  battery = Store { capacity: 6000, reserve: 300, losses }
  sensor = Device.new(battery, [2, 22, 42, 82])  // What a slot costs at each level
  var planner = Planner.new(sensor, Forecaster.new(slots_per_cycle: 24), stored: 1500)

  for day in 1..=3 {
    var levels = ""
    for hour in 0..24 {
      level = planner.level()
      levels.add("{level}")

      // Run at that level for an hour, and then report what really happened.
      income = if 8 <= hour < 16 { 350 } else { 0 }
      planner.report(income, used: sensor.costs[level])
    }

    Console.print("day {day}: {levels}, with {planner.stored} stored")
  }
}
```

It prints each hour's level, which rises as the planner learns that the sun comes back:

```text
day 1: 111111111111222333333333, with 2896 stored
day 2: 333333333333333333333333, with 3488 stored
day 3: 333333333333333333333333, with 4080 stored
```

For a longer run through a five-day storm, try `stet run demo/main.stet` in this folder.

## Plans

After each report, the planner's *forecaster* updates the usual income of that slot, and scales its forecast by recent conditions. The planner then makes a new *plan*, which has a level for each slot of the coming cycles. The plan predicts each *spill*, which is income that a full store has no room for, and each *shortage*, which is use that an empty one can't pay for. It also aims to end with some supply in the store, which is its *carry-over*.

Every slot that can afford level 1 gets it before any gets level 2, and so on. That makes the plan's lowest level, its *weakest*, as high as it can be. If only some slots can have level 1, the earliest do, so that work isn't put off. Higher levels go to the latest slots, in case the forecast was too hopeful. They too go to the earliest if the store *leaks fast*, which means that its leak alone would take at least a quarter of its contents over the plan.

| Call | What it does |
|-|-|
| `planner.plan` | Gives the plan, which has `levels()`, `weakest_level()`, `spills()` and `shortages()`. Each of its `slots` has a `level`, and its accounts in `flow`. |
| `planner.set_stored(amount)` | Takes a gauge's reading of the store, and plans again. |
| `planner.resume(missed_slots, stored)` | Picks up after the device was off, and plans again. |
| `forecaster.record(income)` | Learns one slot of past income, before the forecaster is given to a planner. |
| `forecaster.skip(slots)` | Moves on without learning, as when starting in the middle of a cycle. |
| `forecaster.usual_incomes()`, `conditions()` | Show what has been learned. |
| `bytes.encode(planner.forecaster)` | Saves the forecaster. Give `bytes.try_decode<Forecaster>`'s result to a new planner, and `resume` with the slots since it was saved. |
| `harvest.plan(device, stored, incomes)` | Plans once from a forecast of your own. It saves nothing unless you also pass a `CarryOver`. |

## Settings

You choose the unit. An `Amount` is a whole number of units from 0 to 10^12, and passing any other panics. `Amount.of(n)` returns none for a number that's out of range.

| Setting | Meaning |
|-|-|
| `Store.reserve` | This is 0 by default. Make it enough to run level 0 through the worst time that the forecast could miss. |
| `Losses` | Each slot loses `charging_ppm` of the income that it doesn't use at once, `leak_ppm` of what's stored, and a fixed `drain`. Shares are in parts per million and are rounded up, so choose a small unit. |
| `Horizon.cycles_ahead` | A plan covers the rest of this cycle and this many more, 6 by default. Make it about as long as the lean times that the store should bridge. |
| `Horizon.carry_over` | By default this is halfway from the reserve to the capacity. Levels above 1 wait until it's in reach, so if the store can't get that full, give less, as in `CarryOver { amount: 1000 }`. |
| `CarryOver.spend_up_to_level` | Levels up to this one may spend the carry-over. It's 1 by default. With 0, a carry-over that's out of reach can idle a device for ever. |
| `Learning` | This sets how many cycles are remembered (10), how many slots count as recent (a quarter of a cycle), how long conditions last (a cycle), and how far they may lift a forecast (100%). |

Pass a `Horizon` to `Planner.new` after `stored`, and a `Learning` to `Forecaster.new`. `Device.new` fails with a `DeviceError` if there are no costs, a level costs less than the one below, or the reserve is over the capacity. A stored amount or a carry-over that's too large fails with `OverCapacity`.

## Outlasting a dark spell

A plan trusts its forecast, so a dark spell that nobody forecast can stop the work. To guard against that, give a level a *stretch*, which is the number of lean slots that it must be able to outlast. Its *cushion* is the least that the store must hold for that, without touching what's kept for lower levels. A level may spend its own cushion, but higher levels leave it, and the store may start with less.

These lines replace the example's planner, and add `Autonomy` to what it imports. They give level 0 no stretch, and level 1 five days:

```stet
  autonomy = Autonomy.new(sensor, stretches: [0, 5 * 24])
  Console.print("{autonomy.cushion(level: 1, place: 0)}")  // This prints 3060.
  var planner = Planner.with_autonomy(autonomy, Forecaster.new(slots_per_cycle: 24), stored: 1500)
```

Lean slots bring nothing, unless you also pass `lean_incomes`, a repeating list of what each slot brings at worst. Its length must divide the cycle, and a level has a cushion for each *place* in it. A stretch that even a full store couldn't outlast is refused, with the longest that it could.

`planner.warnings(level)` lists the slots that will end short of that level's cushion. For a single plan, use `autonomy.plan(stored, incomes)` and `autonomy.warnings(plan, level, start: 0)`.

## Staying at a level

A planner often rises for a slot and drops straight back. If each rise costs something, such as priming a pump, give the planner a *hold*, as in `Planner.new(pump, forecaster, stored: 1500, hold: 6)`. It then aims to stay at each level that it rises to for that many slots, by taking supply from later ones. The default of 1 holds nothing.

A hold begins when you report a slot whose level is higher than the one before, and that slot counts as its first. It ends early if you report a slot below its level, or miss slots. It's only an aim, so if supply is short, the plan keeps as many of its slots in a row as it can. `planner.running_hold` gives its `level` and `slots_left`.

## Limits

- **Take a gauge's reading just after a report.** One taken just before it counts that slot twice, and can begin a hold at a level that never ran.
- **With a long cycle, record typical income first.** A slot that has never been recorded is expected to bring nothing. With a cycle of 365 days, a device can idle for the first 129 beside a full store.
- **Check a reported income against what the source could really bring.** One wild reading can cost hundreds of idle hours.
- **Damaged saved bytes can give wild forecasts.** They have no checksum, so most damage goes unnoticed.
- **Ask for a longer stretch than you need.** One slot whose forecast income fails can take its whole cost out of a cushion. A level may also stop long before its stretch ends, to leave what lower levels are forecast to need.
- **A long hold or a fast leak spends supply sooner,** which leaves less for a dark spell. Give level 1 a stretch to guard against that.
- **With the default carry-over, a hold changes nothing for a device that's only on or off.**
- **A plan's time grows with its slots times its levels.** It's about 15 µs for a week of hours at 6 levels, and 3 ms for a week of minutes at 16. A fast leak doubles that, and a hold can make it three or four times as long. An enormous horizon panics or runs out of memory.
- **Leave stretches of 0 off the end of the list.** If they're written out, each slows a report as a real stretch does. `Autonomy.new` takes about 0.2 s for each level that has a month of minutes on 1,440 lean incomes.

## What's proved

An optional level's *floor* is what it must leave in the store, without running short. That's the largest of the reserve, the lower levels' cushions and, at the end of the plan, a carry-over that it mayn't spend.

**These hold of every plan,** as far as its last slot, though real income may differ from the forecast. src/proofs/rules.stet states the main ones exactly.

- Each slot's store equals the previous one plus income, minus use, your losses and spill. It spills only when full, and runs short only when empty. A slot's use and shortage add up to its level's cost.
- A slot that ends short or below the reserve is idle, and would have ended no better if every earlier slot had been. Likewise, the levels that must leave a cushion or the carry-over have no part in its being missed.
- The weakest level is the highest that could run in every slot and leave its floor, or else 0. A fuller store never lowers it.
- The first slot works if, with level 1 there and level 0 afterward, every slot would leave level 1's floor, and the first wouldn't dip into a carry-over that it mayn't spend. On a store that leaks fast, the same goes for a rise of one level above the weakest.
- If level 1 may spend the carry-over, its amount never changes which slots are idle.
- The lists of spills, shortages and warnings have each one in the plan, soonest first, and nothing else.
- Planning from a forecast never panics, given enough memory.

**These hold of cushions.**

- A store can carry a level through its whole stretch exactly when it holds at least the cushion.
- It does hold that much after a slot that started as planned, ran above that level, brought at least its forecast and used no more than its cost.
- Stretches are refused only if there are more than levels, there are no lean incomes, or a full store couldn't outlast one.

**These hold of holds.** The *usual plan* is the one with no hold, from the same store and forecast.

- A hold begins, counts down and ends as described above, and never runs above the level last reported.
- The plan is the usual one if no hold is running, or if that already keeps the hold.
- A hold never changes the weakest level. The plan never drops below the held level sooner than the usual one, or further in the coming slot.
- A hold idles no slot that usually works, unless it's of level 1 and that level mayn't spend the carry-over.
- A hold keeps its next slots if every slot would then leave the held level's floor, with the others cut to the weakest level. For a hold above level 1, those that usually work are cut no lower than level 1.

**These hold of a planner,** after any calls that return.

- It keeps the settings that you gave, or the default carry-over. Its plan covers the horizon, and always comes from its present store, forecaster and hold.
- `level()` is the coming slot's. An optional level leaves the reserve and causes no shortage in that slot, if the forecast income arrives and no more than its cost is used.
- A report moves the store by the same accounts as a planned slot, and records all of the income, even what spilled. `resume` and `set_stored` change no usual income, and move on in the cycle only by the missed slots.
- Of two planners with the same settings, forecaster, incomes and missed slots, the fuller never has the lower weakest level.
- Creating one, `resume` and `set_stored` fail exactly when an amount is over the capacity, or the lean incomes don't divide the cycle. They then change nothing.

## What's only tested

- Learning and forecasting are in floats, so they're compared with a *slow model*, which is a plain version that's written for the tests. It's proved only that the forecaster keeps its place in the cycle, and that recording a slot changes no other's usual income.
- Which slots rise above the weakest level is compared with a slow model, beyond the rules above. Small plans with no hold are also compared with every other choice of levels.
- Examples show how much work a device gets done over time, and that a hold can steady it. Neither is promised.
- Tests also cover which stores leak fast, saving a forecaster, the defaults of `cycles_ahead`, `hold` and `Learning`, and the time that long stretches and holds take.

To check all of this, run `stet prove --thorough` and `stet test --thorough --scripts`. NOTES.md has the finer rules.

# harvest

A Stet package for a device that must live on what its surroundings provide, such as a solar sensor or a rain-fed watering system. It learns the usual income for each slot of a cycle, scales that by recent conditions, and plans the steadiest activity levels that the store can pay for. It plans again after every slot, and predicts spills and shortages. It uses no clock, file or other port.

## Start here

Add it to your project with `stet add PATH_TO_THIS_FOLDER local/harvest`. Then:

```stet
import local/harvest { Device, Forecaster, Losses, Planner, Store }

fn main() {
  losses = Losses { charging_ppm: 100_000, leak_ppm: 200 }  // 10%, and 0.02% a slot
  battery = Store { capacity: 6000, reserve: 300, losses }
  sensor = Device.new(battery, [2, 22, 42, 82])  // What a slot costs at each level
  var planner = Planner.new(sensor, Forecaster.new(slots_per_cycle: 24), stored: 1500)

  for hour in 0..72 {
    level = planner.level()

    // Run at that level for a slot, and then report what really happened.
    income = if 8 <= hour % 24 < 16 { 350 } else { 0 }
    planner.report(income, used: sensor.costs[level])
  }

  Console.print("level {planner.level()}, with {planner.stored} stored")
  if planner.plan.spills().first() is some(spill) {
    Console.print("{spill.amount} will spill in {spill.slots_ahead} hours")
  }

  if planner.plan.shortages().first() is some(shortage) {
    Console.print("{shortage.amount} short in {shortage.slots_ahead} hours")
  }
}
```

The demo takes such a sensor through a five-day storm. Build it with `stet build demo/main.stet -o tmp/demo`, and run `tmp/demo`. This is part of what it prints:

```text
day   sun  level in each hour        stored  predicted at midnight
  9   85%  444444444444444444444444    3685  -
 10   15%  444444443333333333322222    2477  -
 11   10%  333222222222222222222222    1629  -
 12    5%  222222222222211111111111     937  -
 13   10%  111111111111111111111111     621  -
 14   20%  111111111111111111111111     527  -
 15   70%  111111111111112222222222    1337  -
```

## Days of autonomy

A plan trusts its forecast, so a dark spell that nobody forecast can stop the work. To guard against that, say how many lean slots each level must be able to outlast. This asks that one reading an hour outlast five dark days:

```stet
import local/harvest { Autonomy, Device, Forecaster, Losses, Planner, Store }

fn main() {
  losses = Losses { charging_ppm: 100_000, leak_ppm: 200 }
  sensor = Device.new(Store { capacity: 6000, reserve: 300, losses }, [2, 22, 42, 82])

  // A stretch for each level from 0 up, in slots: none for level 0, and five days for level 1.
  autonomy = Autonomy.new(sensor, stretches: [0, 5 * 24])
  Console.print("level 1 needs {autonomy.cushion(level: 1, place: 0)}")  // 3060

  // Use it like any other planner.
  planner = Planner.with_autonomy(autonomy, Forecaster.new(slots_per_cycle: 24), stored: 1500)
  if planner.warnings(level: 1).first() is some(warning) {
    Console.print("{warning.amount} short of that in {warning.slots_ahead} hours")
  }
}
```

That amount is level 1's *cushion*: the least that the store can hold for the level to run through its whole stretch, with the usual losses and no shortage. Above level 0, each slot of the stretch must also leave the reserve and the lower levels' cushions. A level may spend its own cushion, and higher levels never take the store below it. It's fine to start with less.

- **Dark days bring nothing by default.** If they bring something, also pass `lean_incomes`, a list of what each slot brings at worst, such as 24 hours at 5% sun. It repeats from slot 0 of a planner's cycle, so its length must divide the cycle, or from a single plan's first slot. It's never learned or scaled. A level has a cushion for each *place* in that list.
- **Too long a stretch is refused,** with the longest that would do: "even a full store can't outlast level 1's stretch, which can be 246 slots at most".
- **Ask for a little more than you need.** A slot at a higher level that brings less than its forecast can dip into the cushion. And level 1 stops early if level 0 is expected to need what's left.

## Staying at a level

A planner often rises for a slot and drops straight back. If each rise costs something, such as priming a pump, give the planner a *hold*: the number of slots for which it should aim to stay at a level that it has risen to.

```stet
import local/harvest { Device, Forecaster, Planner, Store }

fn main() {
  pump = Device.new(Store { capacity: 6000, reserve: 300 }, [2, 22, 42, 82])

  // Planner.with_autonomy takes a hold too.
  var planner = Planner.new(pump, Forecaster.new(slots_per_cycle: 24), stored: 1500, hold: 6)

  for hour in 0..72 {
    income = if 8 <= hour % 24 < 16 { 150 } else { 0 }
    planner.report(income, used: pump.costs[planner.level()])
    if planner.running_hold is some(running) {
      Console.print("holding level {running.level}, with {running.slots_left} slots left")
    }
  }
}
```

A hold begins when you report a slot whose level was higher than that of the slot just before it, and that slot counts as its first. A slot's level is the one that the planner gave, whatever use you report. While the hold lasts, the plan moves supply from later slots to keep its remaining ones at that level. A held slot may go higher, and any further rise begins a new hold. A rise that's only planned isn't lengthened or put off.

- **It's an aim, and not a promise.** A hold never lowers the plan's weakest slot, or spends the reserve, a lower level's cushion or a carry-over that its level mayn't spend. A hold above level 1 takes only what later slots would have spent above both level 1 and the weakest level, so it idles none of them. If that leaves too little, it keeps as many slots in a row as it can.
- **It ends early if you report a slot below its level, or miss slots.** A drop that's only planned doesn't end it, and a gauge's reading doesn't end or restart it. The first slot after missed ones begins none, and nor does a new planner's first. A hold isn't saved with the forecaster.
- **A long hold spends sooner,** which leaves less for a lean stretch that nobody forecast. Give level 1 a stretch to guard against that.

## What you give it

You choose the unit, the slot and the cycle: joules in each hour of a day, say, or liters in each week of a year. An `Amount` is a whole number from 0 to 10^12. Passing any other panics, so check a sensor's reading with `Amount.of(n)`, which returns none for one that's out of range.

| Setting | Meaning |
|-|-|
| costs | The whole cost of a slot at each level, cheapest first. Level 0 is essential, and may cost 0. The rest are optional. To run something half the time, give that a level of its own. |
| `Store.reserve` | What's kept for level 0 alone, 0 by default. In a lean stretch level 1 spends the rest, so make it enough to run level 0 through the worst stretch that the forecast could miss, or give level 0 a stretch. A larger reserve doesn't keep level 1 running, which takes a stretch for level 1. |
| `Losses` | `charging_ppm` of the income that a slot doesn't use at once, and in each slot `leak_ppm` of what's stored and a fixed `drain`. Shares are parts per million, and losses are rounded up, so choose a small unit. |
| `Horizon.cycles_ahead` | A plan covers the rest of this cycle and this many more, 6 by default. Make it about as long as the lean stretches that the store should bridge. |
| `Horizon.carry_over` | What a plan saves for the time after its end. By default that's halfway from the reserve to the capacity. Levels above 1 wait until it's in reach, so give a smaller one if the store is too large or too leaky to get halfway full, as in `Horizon { carry_over: CarryOver { amount: 1000 } }`. |
| `CarryOver.spend_up_to_level` | The highest level that may spend the carry-over. By default that's 1, in single plans too, so the device doesn't stop work just to save. To put saving before all optional work, write `CarryOver { amount: 1000, spend_up_to_level: 0 }`. That can idle a device for ever if the amount is out of reach. |
| stretches | How many lean slots each level must be able to outlast, from 0 to 1,000,000. Levels left off the end have 0, and so a cushion of 0. |
| `hold` | How many slots to aim to stay at a level after rising to it, from 1 to 1,000,000. The default of 1 holds nothing. |
| `Learning` | How many cycles the pattern remembers (10), how many slots count as recent (a quarter of a cycle), how long conditions last (a cycle), and how far they may lift a forecast (100%). |

`Horizon` and `hold` are optional last arguments of `Planner.new` and `Planner.with_autonomy`, and `Learning` is one of `Forecaster.new`.

## Calls

| Call | What it does |
|-|-|
| `planner.level()` | Gives the level for the coming slot. |
| `planner.report(income, used)` | Ends a slot, learns from it, plans again, and returns the slot's accounts. |
| `planner.set_stored(amount)` | Takes a gauge's reading, and plans again. |
| `planner.resume(missed_slots, stored)` | Picks up after the device was off, and plans again. |
| `planner.plan.slots` | Each coming slot's `level`, and its `flow`: before, income, used, lost, spill, after and shortage. |
| `planner.plan.spills()`, `shortages()` | Say when, and how much. There are also `levels()` and `weakest_level()`. |
| `planner.running_hold` | The held `level` and its `slots_left`, which include the coming slot, or none if no hold is running. |
| `planner.warnings(level)` | Lists the slots that will end short of that level's cushion, and by how much, soonest first. |
| `autonomy.cushion(level, place)` | Gives a cushion, as a slot at that place starts. The end of a slot is measured against the next place's. A planner keeps its own as `planner.autonomy`. |
| `forecaster.record(income)` | Learns one slot of past income, before the forecaster is given to a planner. |
| `forecaster.skip(slots)` | Moves on without learning, as when starting in the middle of a cycle. |
| `planner.forecaster.usual_incomes()`, `conditions()` | Show what has been learned. |
| `bytes.encode(planner.forecaster)` | Saves it. Give `bytes.try_decode<Forecaster>`'s result to a new planner, and then `resume` with the slots since it was saved. The bytes have no checksum, so most damage to them goes unnoticed. |
| `harvest.plan(device, stored, incomes)` | Plans once from a forecast of your own. It saves nothing for afterward, unless you also pass a `CarryOver`. |
| `autonomy.plan(stored, incomes)` | Does the same, and leaves the cushions. Its warnings are `autonomy.warnings(plan, level, start: 0)`. |

A slot that has never been recorded is expected to bring nothing. So unless you record some past or typical income first, the first cycle is cautious, and may predict shortages that don't come.

Forecasts are in whole units, and parts of a unit add up from slot to slot. An income that repeats is forecast exactly once any odd slot has faded to a millionth of a unit, which by default takes about 120 cycles for one that was a unit off. Until then, that slot can leave the forecast a unit low.

## How levels are chosen

Every slot that can afford level 1 gets it before any gets level 2, and so on. To be affordable, a level must leave the largest of the reserve, the lower levels' cushions and, at the end of the plan, a carry-over that it mayn't spend. When only some can have level 1, the earliest do, so that the device works now and not in a future that each new plan puts off. It borrows a carry-over that it mayn't spend only in the latest slots. When only some can rise above level 1, the latest do, so that the supply is still there if the forecast was too hopeful.

**On a store that leaks fast, the higher levels go to the earliest slots too,** since the supply wouldn't be there later. A store *leaks fast* if `leak_ppm` alone would take at least a quarter of what's stored over the plan's length. At 1% a slot, that's any plan of 29 slots or more. The rule has limits:

- It doesn't find the most work possible. It still keeps what the plan's lower levels need, however much of that leaks, and below a quarter nothing changes. A planner's plan shortens through each cycle, so one that's near the line may switch back and forth.
- It leaves less in the store for a lean stretch that the plan doesn't see, so a device may idle sooner in one. To guard against that, give level 1 a stretch, or keep a carry-over. As with level 1, a carry-over that a level mayn't spend is borrowed only in the latest slots.

A running hold changes that order, if its slots would otherwise fall below its level. Every slot gets the weakest level that the plan would have had. If the hold is above level 1, every slot that would have worked gets level 1 too. Then the hold's slots get theirs, and the rest is shared out as above. Until the store has recovered from the hold, as it does when it fills up, later slots at lower levels must also leave what the held level has to.

The time that a plan takes grows with its slots times its levels: about 15 µs for a week of hours at 6 levels, and 3 ms for a week of minutes at 16. Each level that has a stretch adds a little, however long the stretch is. A store that leaks fast makes it take about twice as long. A plan that a hold reshapes takes three or four times as long, however long the hold is. Cushions are worked out once, by `Autonomy.new`, in a time that grows with the stretches times the lean incomes: about 0.2 s for each level that has a month of minutes on 1,440 lean incomes.

## What's proved

**Of every plan,** whatever the device, starting amount, forecast, cushions and hold. Each rule is about one plan, as far as its last slot. Real income may fall short of the forecast, and a planner runs only the first slot before it plans again. src/proofs/rules.stet states these rules as a caller would see them.

- Each planned slot's store equals the previous one plus income, minus use, losses and spill. Its use and its shortage add up to its level's cost.
- The losses are the ones that you gave. The store stays between empty and full, spills only when full, and runs short only when empty.
- A slot that ends short or below the reserve has no optional activity, and would have ended no better with none before it.
- A plan that ends short of its carry-over would have ended no better if every slot had kept to the levels that may spend it.
- A slot that ends short of a level's cushion is at that level or lower, and would have ended no better if every earlier slot had been capped at that level.
- A fuller store never lowers the plan's weakest slot.
- The weakest slot is at the highest level that could run in every slot and still leave the reserve and the lower levels' cushions, and the carry-over if that level mayn't spend it.
- Work that's affordable now isn't put off. The first slot is above level 0 if, with level 1 there and level 0 afterward, no slot of the plan would run short or end below the reserve or level 0's cushion. If level 1 mayn't spend the carry-over, the first and last slots have to leave that too.
- On a store that leaks fast, the same goes for the level just above the plan's weakest. The first slot reaches it if, with that level there and the weakest afterward, no slot would run short or end below the reserve or a lower level's cushion. If that level mayn't spend the carry-over, the first and last slots have to leave that too.
- If level 1 may spend the carry-over, as it may when only an amount is given, that amount never changes which of the plan's slots are idle.
- `spills()`, `shortages()` and `warnings` list each one in the plan, with its amount, soonest first, and nothing else.
- Planning from a forecast never overflows or otherwise panics, given enough memory.

**Of cushions.** These rules say what the store could pay for, and not that a planner will keep a level running that long. It may drop the level well before its stretch ends, to leave what the lower levels are forecast to need. They're in src/autonomy.stet, src/proofs/autonomy.stet and src/proofs/planner.stet.

- A store can carry a level through its whole stretch exactly when it holds at least the cushion. So a cushion is enough, and never larger than it needs to be.
- After a slot that ran above some level, brought at least its forecast and used no more than its cost, the store can carry that level through its whole stretch. That's true of each of a planner's reports, and of any slot of a single plan if the store held the planned amount as that slot began.
- Stretches are refused only if there are more than levels, there are no lean incomes, or a full store couldn't outlast one from some place. That error gives the lowest such level, and the longest stretch that a full store could outlast from every place.

**Of holds.** Here the *usual plan* is the one that a planner with a hold of 1 would give from the same store and forecaster. It isn't proved that a hold means fewer rises or no more idle slots over time, since what it spends now may be missed in a later plan. These rules are in src/holds.stet, src/planner.stet, src/proofs/rules.stet and src/proofs/planner.stet.

- A hold begins, counts down and ends as described above, and a hold of 1 never runs.
- No hold is running at a level above that of the slot last reported.
- A planner gives the usual plan when no hold is running, or when that plan already has the hold's remaining slots at the held level or higher.
- A plan with a hold has the same weakest level as the usual plan, but may spend more slots at it.
- A hold above level 1 never idles a slot that works in the usual plan. Nor does a hold of level 1, if that level may spend the carry-over.
- It never drops below the held level sooner than the usual plan does, or further below it in the coming slot.
- A hold keeps at least as many of its next slots as it can afford. It can afford them if, with those at the held level and the rest at the weakest, no slot of the plan would run short or end below what the held level must leave. For a hold above level 1, the rest are at level 1 or higher wherever the usual plan works.

**Of a planner,** after any calls that return. These are in src/planner.stet and src/proofs/planner.stet.

- Its plan always comes from its present store, forecaster and running hold, so the rules above hold of it. The plan covers the rest of this cycle and `cycles_ahead` more.
- `level()` is the coming slot's level. An optional level leaves the reserve and causes no shortage in that slot, if at least the forecast income arrives and no more than the level's cost is used.
- It keeps the device, autonomy, horizon, carry-over and hold that you gave. With no carry-over given, it has the default that's stated above, whatever is stored.
- A report moves the store by the same accounts as a planned slot, and has the forecaster record all of the income, even what spilled.
- `resume` moves on in the cycle by the slots that were missed, and `set_stored` by none. Neither changes the usual incomes.
- A fuller store never lowers its weakest slot, whether it started fuller, used less or was given a higher reading. That compares planners with the same settings and forecaster, which then get the same incomes and miss the same slots. They may be holding different levels.
- `new`, `resume` and `set_stored` fail exactly when an amount is over the capacity, and then change nothing. `with_autonomy` fails just then too, or when the lean incomes don't divide the cycle.

**The proofs stop at the forecaster's arithmetic,** which is in floats. They show that it keeps its place in the cycle, and that recording a slot changes no other slot's usual income. They don't show that a forecast is right, or that learning and forecasting never panic.

**Only tested:**

- Learning and forecasting. They're compared with a slow model, to within a float's rounding, after each step of drawn runs: of a forecaster's records and skips, and of a planner's reports, readings and resumes. Drawn cycles that repeat are forecast exactly, once what came before has faded.
- The defaults of `cycles_ahead`, `hold` and `Learning`.
- How long cushions take to work out, that a longer stretch doesn't slow a report, and what a hold adds to a plan's time.
- Saving a forecaster and carrying on from it.
- Which stores count as leaking fast, which is worked out in floats, and how much work such a device gets done over time.
- Which slots rise above the weakest level, apart from the rules above on putting off work and on holds. That includes working now, or keeping a hold, in a plan where some slot will end too low anyway. The levels are compared with a slow model, in single plans and in a planner's runs. Plans with no hold are also compared with every schedule of small cases, to show that no slot could be raised without lowering another to its level or below.

**Checked at run time:** the ranges of amounts, stretches, holds and settings, and of the forecaster's averages. A horizon has no limit of its own, so an enormous one panics or runs out of memory. `Device.new` fails with a `DeviceError` for missing or falling costs, or a reserve above the capacity. A stored amount or a carry-over above the capacity fails with `OverCapacity`. `Autonomy.new` fails with an `AutonomyError`, and lean incomes that don't divide a planner's cycle with `CycleMismatch`.

# Reviews

The four bugs below have since been fixed, and so has the first review's first item for the owner. The other items are open.

## 2027-01-09: after holds (edada7c)

**Tried,** from a separate project that adds the package:
- README.md's three examples, and the demo.
- Two years of a solar sensor in seven climates, with holds from 1 to 1,000,000, with and without stretches. Some 20,000 small planners on exact forecasts, each with a hold and without.
- Dark spells that start from exactly a cushion, at every hour.
- Drawn runs with the least and greatest amounts, losses, settings and gaps, and a saved forecaster cut at every byte or with any one bit flipped. Nothing panicked, and no cut one was read.
- The times of plans with up to 256 levels, and of cushions on up to 86,400 lean incomes.

Where a case lists incomes, the forecaster has recorded them once, and each report brings the next of them. Every report uses its level's cost, and settings that aren't named have their defaults.

### Bug: a hold can make the level flicker for ever, with several times as many rises as no hold

**Input.** The ticket's device: a capacity of 100, a reserve of 10, no losses, and costs of 1, 5, 9 and 13. A cycle of two slots that bring 15 and 2, `Horizon { cycles_ahead: 1 }`, 100 stored, and `hold: 6`. Report 10,000 slots. The coming slot's forecast is always exact.

**Right answer.** About as many rises as with a hold of 1, or fewer. The ticket asks for holds because a planner "rises for a slot and drops straight back", and "each rise costs something". NOTES.md doesn't promise the fewest changes, but no owner would want a hold to cause the very thing that it's for.

**What it did.** It rose 3.5 times as often, by two levels at a time, and dropped straight back, for the same total use. From slot 8 on, a hold was always running.

| Hold | Rises | The last 24 slots |
|-|-|-|
| 1 | 1,248 | 222212222222122222221222 |
| 6 | 4,371 | 313111313131313131311131 |

It takes particular incomes: 30 of the 20,000 small planners had over 40 more rises in 600 slots. But it happens with the default horizon too, and it can cost work:

| Input | With a hold of 1 | With the hold |
|-|-|-|
| The same device, incomes of 12, 12, 7, 7, 100 stored, a hold of 24, 10,000 slots | 1 rise, and then level 2 throughout | 1,248 rises: 3222222232222222 |
| A capacity of 1,000, a reserve of 300, costs of 2, 22, 42, 82, 24 incomes of 45, 1,000 stored, a hold of 24, 2,400 slots | 101 rises | 180 rises |
| A capacity of 200, a reserve of 10, a charging loss of 10%, costs of 1, 5, 9, 13, 17, incomes of 9 and 1, one cycle ahead, a carry-over of 0, 168 stored, a hold of 12, 10,000 slots | 1,247 rises and 1,246 idle slots: 1111111011111110 | 4,991 rises and 4,991 idle slots: 2020202020202020 |

### For the owner to decide

README.md or NOTES.md names each of these gaps, so they aren't counted as bugs. They could hurt a user, worst first.

1. **A short hold can multiply the hours that are really idle** (NOTES.md's second question). Take a capacity of 600, a reserve of 300, costs of 2, 22, 42, 82, 300 stored, and 90 in each of hours 8 to 15 of 24. With no hold, a day runs 111110002222223311111111. With a hold of 6, it runs 000000002222223333310000: 12 idle hours a day and not 3, with no fewer rises. README.md's advice on holds warns only of long ones, and of lean stretches that nobody forecast.
2. **A level can stop long before its stretch ends,** where NOTES.md says "a little". Take README.md's sensor with stretches of 0 and 120, start at the cushion of 3,060, and report no income. After twenty of the demo's clear days, level 1 lasts 116 to 119 hours. With a new forecaster it lasts 98. If level 0 also costs 10 and not 2, it lasts 48, and at 16 it never starts. With stretches of 0, 0 and 72, level 2 lasts 54 to 58 hours from its cushion, even after the clear days and with no carry-over.
3. **A long hold idles a device through a storm, even with a short stretch.** The demo's sensor had two years at 60% to 100% sun, with five days at 10% in every thirty. It never idled with holds up to 24. With a hold of 168 it idled for 1,040 hours, or for 456 with a stretch of 24 for level 1. A stretch of 120 cured it.
4. **A gauge's reading in the middle of a slot can begin a hold at a level that never ran.** In the ticket's case 3, ask for the second slot's level (1) before the reading of 66, run at it, and report. Level 3 is then held.
5. **Damaged saved bytes are mostly accepted.** 1,733 of 2,328 one-bit flips were read back. One made a sensor that had never seen over 350 expect 773,094,113,280 in a slot.
6. **Cushions are slow to set up on a cycle of seconds.** Half a day's stretch on 86,400 lean incomes took 10 s for one level. At that rate, five days would take over a minute and a half.

## 2027-01-09: a second look, away from holds (470ee74)

**Tried,** from separate projects that add the package:
- A year's running with leaks of up to 5% a slot, under several carry-overs and horizons.
- 20,000 small planners on exact forecasts, against the best level that each could keep up for ever. None idled, ran short or dipped into its reserve where it could have avoided that for ever. 199 kept falling below their best level, all but one of them with a leak.
- The forecaster in a planner's runs: a first year, twenty years of drawn rain, a wild reading, months switched off, and a steady income after one odd slot.
- 3,000 drawn runs with no stretches or hold. They give the same plans now as before cushions (9c17279) and before holds (95e0fd9), and a planner rebuilt from saved bytes has the same plan. A program that uses the package passes `stet release`.
- The times of reports on cycles of up to 86,400 slots. They're as README.md says, apart from the last item below.

The conventions are the last review's, and there's no hold. *The leaky sensor* is the demo's with a leak of 1% an hour: a capacity of 6,000, a reserve of 300, a charging loss of 10%, `leak_ppm: 10_000`, costs of 2, 22, 42, 62, 82 and 122, and 1,500 stored. Its incomes are a share of the demo's clear day, each rounded down. A year is 8,760 reports.

### Bug 1: giving a smaller carry-over, as README.md advises, can stop all work for ever

**Input.** The leaky sensor at 30% sun, for a year. It can't get halfway full, and README.md says to "give a smaller one if the store is too large or too leaky to get halfway full". So pass `Horizon { carry_over: CarryOver { amount: 3000 } }`, where the default is 3,150.

**Right answer.** Level 1 in every hour, as with the default. The user asked it to save less. The same entry of README.md says that level 1 may spend the carry-over "so the device doesn't stop work just to save", and doesn't say that giving an amount ends that.

**What it did.** It worked for one hour of the year, and lost 93% of its income, with no error or shortage.

| Carry-over | Idle hours |
|-|-|
| The default, of 3,150 | 0 |
| `CarryOver { amount: 3000 }` | 8,759 |
| `CarryOver { amount: 2000 }` | 6,220 |
| `CarryOver { amount: 2000, spend_up_to_level: 1 }` | 0 |

It doesn't take a large leak. The demo never idles in its storm, but idles for 12 hours if it's given its own default amount, as `CarryOver { amount: 3150 }`. The proved rules allow all this, and a test expects it of `spend_up_to_level: 0`, but neither README.md nor NOTES.md names that field.

### Bug 2: on a leaky store, the levels above 1 are planned and then put off for ever

**Input.** The leaky sensor at 40% sun, for a year, with `Horizon { carry_over: CarryOver {} }`, so that nothing has to be saved. Every forecast is exact.

**Right answer.** Level 2 for a good part of the time. With `cycles_ahead: 1`, the same device runs above level 1 for 3,616 hours, never idles, and never has less than 445 stored. README.md does give the higher levels to the latest slots, but "so that the supply is still there", and here it leaks away. The same putting off was mended for level 1 (4b6e605).

**What it did.** Every one of the year's plans had at least 82 slots at level 2 or higher, and the device ran one such hour. It lost 46% of its income, against 26% with the shorter horizon. No carry-over could be smaller, so README.md's advice for a leaky store doesn't help.

A larger store can therefore do far less work. Take costs of 2, 22 and 42, a leak of 2%, no reserve or carry-over, nothing stored, and 24 incomes of 41, which is one unit short of level 2. In a year, a capacity of 200 runs level 2 for 6,561 hours, and a capacity of 1,000 runs it for 358.

### Bug 3: after one high slot, a steady income is forecast a unit too low for ever

**Input.** A cycle of 24 slots that has recorded 101 and then 23 of 100. The device runs straight off its supply, with a capacity of 0 and costs of 0 and 100. Report 240,000 incomes of 100.

**Right answer.** A forecast of 100, and level 1 throughout, as it gives if that first slot was 100. No slot ever brought less than 100.

**What it did.** It forecast 99 for the coming slot 239,728 times, and idled in each of those while all of the income spilled. After 10,000 cycles, `forecast(3)` is still 99, 100, 100. With a capacity of 1,000, a drain of 5, nothing stored, and costs of 100 and 150, 239,755 plans predicted a shortage, and none came. This only matters where the income exactly meets a cost and there's no spare unit in the store.

### For the owner to decide

These follow from what README.md or NOTES.md says, so they aren't counted as bugs. They could hurt a user, worst first.

1. **One slot can spend a whole cushion,** where README.md says that it can "dip into" it. Take a capacity of 5,000, a reserve of 200, costs of 10, 100, 200, 400 and 800, stretches of 0 and 8, and incomes of 6,000, 0, 0, 0. Start at the cushion of 1,000, with no warnings, and let the rain fail. The eight dry slots that level 1 should have outlasted run 40003000. The first leaves only the reserve, the fifth spends the rest, and the last four run short.
2. **A "cautious" first cycle can be months of idling beside a full, spilling tank.** Take a capacity of 5,000, a reserve of 200, costs of 20, 100, 200 and 400, 5,000 stored, and a new forecaster of 365 slots. Report 300 a day. It idles for the first 129 days, and spills 74% of the year's income.
3. **A gauge's reading in the middle of a slot counts that slot's income and use twice.** NOTES.md allows such a reading, and README.md doesn't say when to take one. Take the ticket's device, incomes of 20, 0, 0, 0, and 10 stored. As the first slot ends, give the true reading of 25, and then report an income of 20 and a use of 5. The planner believes that 40 is stored.
4. **One wild income spoils months.** `Amount.of` is README.md's only check on a reading. README.md's sensor never idles at 40% sun. After 21 such days, and one report of 4,294,967,295 for hour 2 of the next, it idles for 646 hours of the following 100 days, and is still doing so at their end. A report of 65,535 costs 43 hours.
5. **Stretches of 0 slow a report if they're written out.** On a week of minutes with 100 levels, a report took 14 ms with no stretches, and 176 ms with a list of 100 in which only level 1's wasn't 0. With 16 levels, it took 2.4 ms and 6.7 ms.

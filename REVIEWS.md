# Reviews

## 2027-01-09: after holds (edada7c)

**Tried,** from a separate project that adds the package:
- README.md's three examples, and the demo.
- Two years of a solar sensor in seven climates, with holds from 1 to 1,000,000, with and without stretches. Some 20,000 small planners on exact forecasts, each with a hold and without.
- Dark spells that start from exactly a cushion, at every hour.
- Drawn runs with the least and greatest amounts, losses, settings and gaps, and a saved forecaster cut at every byte or with any one bit flipped. Nothing panicked, and no cut one was read.
- The times of plans with up to 256 levels, and of cushions on up to 86,400 lean incomes.

Where a case lists incomes, the forecaster has recorded them once, and each report brings the next of them. Every report uses its level's cost, and settings that aren't named have their defaults.

### Bug: a hold can make the level flicker for ever, with several times as many rises as no hold

**Input.** The ticket's device: a capacity of 100, a reserve of 10, no losses, and costs of 1, 5, 9 and 13. A cycle of two slots that bring 15 and 2, `Horizon { cycles_ahead: 1 }`, 100 stored, and `hold: 6`. Report 10,000 slots. The coming slot's forecast is always exact.

**Right answer.** About as many rises as with a hold of 1, or fewer. The ticket asks for holds because a planner "rises for a slot and drops straight back", and "each rise costs something". NOTES.md doesn't promise the fewest changes, but no owner would want a hold to cause the very thing that it's for.

**What it did.** It rose 3.5 times as often, by two levels at a time, and dropped straight back, for the same total use. From slot 8 on, a hold was always running.

| Hold | Rises | The last 24 slots |
|-|-|-|
| 1 | 1,248 | 222212222222122222221222 |
| 6 | 4,371 | 313111313131313131311131 |

It takes particular incomes: 30 of the 20,000 small planners had over 40 more rises in 600 slots. But it happens with the default horizon too, and it can cost work:

| Input | With a hold of 1 | With the hold |
|-|-|-|
| The same device, incomes of 12, 12, 7, 7, 100 stored, a hold of 24, 10,000 slots | 1 rise, and then level 2 throughout | 1,248 rises: 3222222232222222 |
| A capacity of 1,000, a reserve of 300, costs of 2, 22, 42, 82, 24 incomes of 45, 1,000 stored, a hold of 24, 2,400 slots | 101 rises | 180 rises |
| A capacity of 200, a reserve of 10, a charging loss of 10%, costs of 1, 5, 9, 13, 17, incomes of 9 and 1, one cycle ahead, a carry-over of 0, 168 stored, a hold of 12, 10,000 slots | 1,247 rises and 1,246 idle slots: 1111111011111110 | 4,991 rises and 4,991 idle slots: 2020202020202020 |

### For the owner to decide

README.md or NOTES.md names each of these gaps, so they aren't counted as bugs. They could hurt a user, worst first.

1. **A short hold can multiply the hours that are really idle** (NOTES.md's second question). Take a capacity of 600, a reserve of 300, costs of 2, 22, 42, 82, 300 stored, and 90 in each of hours 8 to 15 of 24. With no hold, a day runs 111110002222223311111111. With a hold of 6, it runs 000000002222223333310000: 12 idle hours a day and not 3, with no fewer rises. README.md's advice on holds warns only of long ones, and of lean stretches that nobody forecast.
2. **A level can stop long before its stretch ends,** where NOTES.md says "a little". Take README.md's sensor with stretches of 0 and 120, start at the cushion of 3,060, and report no income. After twenty of the demo's clear days, level 1 lasts 116 to 119 hours. With a new forecaster it lasts 98. If level 0 also costs 10 and not 2, it lasts 48, and at 16 it never starts. With stretches of 0, 0 and 72, level 2 lasts 54 to 58 hours from its cushion, even after the clear days and with no carry-over.
3. **A long hold idles a device through a storm, even with a short stretch.** The demo's sensor had two years at 60% to 100% sun, with five days at 10% in every thirty. It never idled with holds up to 24. With a hold of 168 it idled for 1,040 hours, or for 456 with a stretch of 24 for level 1. A stretch of 120 cured it.
4. **A gauge's reading in the middle of a slot can begin a hold at a level that never ran.** In the ticket's case 3, ask for the second slot's level (1) before the reading of 66, run at it, and report. Level 3 is then held.
5. **Damaged saved bytes are mostly accepted.** 1,733 of 2,328 one-bit flips were read back. One made a sensor that had never seen over 350 expect 773,094,113,280 in a slot.
6. **Cushions are slow to set up on a cycle of seconds.** Half a day's stretch on 86,400 lean incomes took 10 s for one level. At that rate, five days would take over a minute and a half.

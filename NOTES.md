# Notes

## Open questions
None.

## Rules that must always hold
1. No unit appears or vanishes: the planned store equals its previous level plus income, minus use, losses and spill. It's never below empty or above its capacity, spills only when full, and runs short only when empty.
2. Optional activity never causes or worsens a shortage, and never takes the store below its level's *floor*, in its own slot or a later one. The floor is the largest of the reserve, the lower levels' cushions and, at the end of the plan, a carry-over that the level mayn't spend. That carry-over may be borrowed in between.
3. The plan's weakest slot is at the highest level that could run in every slot and leave its floor.
4. A fuller store never lowers the plan's weakest slot, in a single plan or a planner's. So nothing else that the weakest slot depends on may follow the store. A hold does follow it, and so never changes the weakest slot.
5. A rise that can be afforded in the coming slot is never put off, unless it would borrow a carry-over that its level mayn't spend. That holds of level 1 on any store, and of the level just above the plan's weakest on a store that leaks fast.
6. If level 1 may spend the carry-over, its amount never changes which of a plan's slots are idle.
7. A planner's plan always starts from what's in the store and uses the latest forecast, and the level that it gives is the coming slot's.
8. A cushion is just enough to carry its level through its whole stretch. The store holds it after any slot that ran above that level, brought at least its forecast and used no more than its cost.
9. A planner gives the plan that it would with a hold of 1, unless a hold is running and that plan has one of the hold's remaining slots below the held level.
10. A hold above level 1 never idles a slot that would work in the plan with no hold.
11. No hold is running at a level above that of the slot last reported.
12. An income that repeats is forecast exactly, once any odd slots have faded from what's learned.

## Other rules
- A slot's income arrives alongside its use, so the capacity and the floors apply at the ends of slots.
- A slot's leak and drain come out of what was stored at its start, before any use, and never out of its income.
- A slot that can't pay for level 0 uses whatever there is, and the rest is its shortage.
- Reported use that the store can't explain is accepted, since it really happened. It empties the store, and the excess comes back as that slot's shortage.
- Two levels may cost the same. The higher is still optional, so it isn't planned below the reserve.
- "Steadiest" means that the weakest slot is as high as it can be, and not that the level changes least often.
- A fuller store may lower a slot other than the weakest, by raising a weaker one first.
- A carry-over that can't be reached isn't an error. Levels that mayn't spend it then run only where they make no difference to it.
- A carry-over that a level mayn't spend is borrowed only by the latest slots, even where that level otherwise goes to the earliest.
- Whether a store leaks fast depends on `leak_ppm` and the plan's length alone. A planner's plan shortens through each cycle, so one that's near the line may switch back and forth. The rule doesn't look for the most work possible.
- A forecast may be above any income that has been seen, since a lasting change is counted twice for a while. How far depends on the cycle's length. After a cycle of 100 a slot and one of 200, the next slot is forecast at 300 in a cycle of 24, and at 250 in a cycle of 4.
- A slot's expected income counts as a whole number above 0 if it's within a millionth of a unit of it, or within a float's error for a large amount. Otherwise no unit is forecast before its parts have added up.
- By default, a slot that was a unit off takes about 120 cycles to fade that far. Until then the forecast can be a unit low.
- A stretch is from 0 to 1,000,000 slots, and a hold from 1 to 1,000,000.
- Each slot of a stretch above level 0 must leave the reserve and the lower levels' cushions. Level 0's need only not run short.
- The lean incomes start at slot 0 of a planner's cycle, or at a single plan's first slot, and are never learned or scaled. A cushion is for the start of a slot at its place, so the end of a slot is measured against the next place's.
- If several stretches are too long, the refusal names the lowest level's.
- A level may stop long before the end of its stretch, since rule 2 still has it leave what the lower levels are expected to need afterward.
- A warning's amount is the cushion less what the slot leaves in the store. A shortage in that slot isn't added to it.
- A level that the device doesn't have has a cushion of 0, and so no warnings.
- The lean incomes are checked even if there are no stretches, or every stretch is 0.
- A slot's level, for a hold, is what `level()` gives just before the slot is reported, whatever use is reported.
- A planner's first slot begins no hold, and nor does the first after missed ones. A hold isn't saved with the forecaster.
- A rise or a drop that's only planned neither begins nor ends a hold, and a planned rise isn't lengthened or put off for one.
- A held slot may go higher. Any rise begins a new hold, even one that follows a drop and stays below the level that was held.
- A gauge's reading neither ends nor restarts a hold, and a `resume` with no missed slots is such a reading.
- A hold may outlast the plan, and then applies to all of the plan's slots.
- A hold takes only what later slots would have spent above the weakest level, and above level 1 too if it's of a higher level. What it leaves is shared out in the usual order. Until the store has recovered from the hold, as it does when it fills up, slots at lower levels must leave the held level's floor.
- The slots of a hold that can't be kept get no preference, even for a level in between, or for the held level after a gap.
- A hold of level 1 may move work from later slots to its own, but only where level 1 mayn't spend the carry-over.
- A held slot above level 1 is paid for as if it rose straight from the higher of level 1 and the weakest level. So later slots must still leave the held level's floor, even if a level in between costs the same.

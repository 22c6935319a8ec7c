# Notes

## Open questions
None.

## Rules that must always hold
1. No unit appears or vanishes: the planned store equals its previous level plus income, minus use, losses and spill.
2. The store is never below empty or above its capacity. It spills only when full, and runs short only when empty.
3. Optional activity never takes the store below its reserve, in its own slot or a later one, and never causes or worsens a shortage.
4. A fuller store never lowers the plan's weakest slot, in a single plan or a planner's. So nothing else that the weakest slot depends on may follow the store. A hold does follow it, and so never changes the weakest slot.
5. The plan's weakest slot is at the highest level that the device could keep up throughout, while leaving the reserve, each lower level's cushion, and the carry-over if that level mayn't spend it.
6. The plan is never stale: after each report, it starts from what's in the store and uses the latest forecast.
7. The level that a planner gives is the coming slot's.
8. A level that mayn't spend the carry-over never leaves the end of the plan short of it, whichever slot it runs in. It may borrow from it in between.
9. Work that can be afforded in the coming slot is never put off for work in a later one, unless it would borrow a carry-over that level 1 mayn't spend. Leaving level 0's cushion is part of affording it.
10. Activity above a level never takes the store below that level's cushion, in its own slot or a later one.
11. After a slot that ran above some level, brought at least its forecast and used no more than its cost, the store can carry that level through its whole lean stretch.
12. A cushion is never larger than it needs to be.
13. When no hold is running, the plan is the one that a planner with a hold of 1 would give from the same store and forecast.
14. A running hold changes nothing if that plan already has its remaining slots at the held level or higher.
15. If level 1 may spend the carry-over, its amount never changes which of a plan's slots are idle.
16. No hold is running at a level above that of the slot last reported.
17. A hold above level 1 never idles a slot that would be working in the plan with no hold, from the same store and forecast.
18. On a store that leaks fast, a rise above the plan's weakest level that can be afforded in the coming slot is never put off, unless it would borrow a carry-over that its level mayn't spend.
19. An income that repeats is forecast exactly, once any odd slots have faded from what's learned.

## Other rules
- A slot's income arrives alongside its use, so the capacity, the reserve and the cushions apply at the ends of slots.
- A slot's leak and drain come out of what was stored at its start, before any use, and never out of its income.
- A slot that can't pay for level 0 uses whatever there is, and the rest is its shortage.
- Reported use that the store can't explain is accepted, since it really happened. It empties the store, and the excess comes back as that slot's shortage.
- Two levels may cost the same. The higher is still optional, so it isn't planned below the reserve.
- "Steadiest" means that the weakest slot is as high as it can be. The number of changes of level isn't minimized, even with a hold.
- In a stretch too lean for level 1 in every slot, a device works and doesn't save, down to the reserve or level 0's cushion.
- A drain, a charging loss and the rounding up of a leak don't count toward leaking fast, since spending sooner saves little or none of them.
- A forecast may be above any income that has been seen, since a lasting change is counted twice for a while. After a cycle of 100 a slot and one of 200, the next slot is forecast at 300.
- A slot's expected income counts as a whole number above 0 if it's within a millionth of a unit of it, or within a float's error for a large amount. Otherwise no unit is forecast before its parts have added up.
- A carry-over that can't be reached isn't an error. Levels that mayn't spend it then run only where they make no difference to it.
- The reserve, the cushions and the carry-over aren't added together. Activity leaves the largest of those that it may not spend.
- A level may spend its own cushion, and a store may start short of any cushion.
- A level may stop a little before the end of its stretch, since rule 3 still has it leave what level 0 is expected to need afterward.
- A warning's amount is the cushion less what the slot leaves in the store. A shortage in that slot isn't added to it.
- A level that the device doesn't have has a cushion of 0, and so no warnings.
- The lean incomes are checked even if every stretch is 0.
- Rule 4 is about the weakest slot alone. A fuller store may lower another slot, by raising a weaker one first.
- A slot's level, for a hold, is what `level()` gives just before the slot is reported. So a gauge's reading in the middle of a slot can change it.
- A rise after a drop begins a new hold, even at a lower level than the one that was held.
- The slots of a hold that can't be kept get no preference, even for a level in between, or for the held level after a gap.
- A `resume` with no missed slots is a gauge's reading, and doesn't end a hold.
- A hold of level 1 may move work from later slots to its own, but only where level 1 mayn't spend the carry-over.
- A hold may outlast the plan, and then applies to all of the plan's slots.
- A held slot above level 1 is paid for as if it rose straight from the higher of level 1 and the weakest level. So later slots must still leave what the held level has to, even if a level in between costs the same.
- A refused call changes nothing.

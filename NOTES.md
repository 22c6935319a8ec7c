# Notes

## Open questions
- **Should a level run to the very end of its stretch, whatever the forecast?** It may stop early, since rule 3 still has it leave what level 0 is expected to need afterward. The ticket's small device has a cushion of 40 for six slots at level 1. From 40, it works in all of six dark slots, but in only five if ten are forecast. A longer stretch makes up for that. The alternative is to let a level spend its cushion regardless, which would break rule 3.

## Rules that must always hold
1. No unit appears or vanishes: the planned store equals its previous level plus income, minus use, losses and spill.
2. The store is never below empty or above its capacity. It spills only when full, and runs short only when empty.
3. Optional activity never takes the store below its reserve, in its own slot or a later one, and never causes or worsens a shortage.
4. A fuller store never lowers the plan's weakest slot, in a single plan or a planner's. So nothing else that a plan depends on may follow the store.
5. The plan's weakest slot is at the highest level that the device could keep up throughout, while leaving the reserve, each lower level's cushion, and the carry-over if that level mayn't spend it.
6. The plan is never stale: after each report, it starts from what's in the store and uses the latest forecast.
7. The level that a planner gives is the coming slot's.
8. A level that mayn't spend the carry-over never leaves the end of the plan short of it, whichever slot it runs in. It may borrow from it in between.
9. Work that can be afforded in the coming slot is never put off for work in a later one, unless it would borrow a carry-over that level 1 mayn't spend. Leaving level 0's cushion is part of affording it.
10. Activity above a level never takes the store below that level's cushion, in its own slot or a later one.
11. After a slot that ran above some level, brought at least its forecast and used no more than its cost, the store can carry that level through its whole lean stretch.
12. A cushion is never larger than it needs to be.

## Other rules
- A slot's income arrives alongside its use, so the capacity, the reserve and the cushions apply at the ends of slots.
- A slot's leak and drain come out of what was stored at its start, before any use, and never out of its income.
- A slot that can't pay for level 0 uses whatever there is, and the rest is its shortage.
- Reported use that the store can't explain is accepted, since it really happened. It empties the store, and the excess comes back as that slot's shortage.
- Two levels may cost the same. The higher is still optional, so it isn't planned below the reserve.
- "Steadiest" means that the weakest slot is as high as it can be. The number of changes of level isn't minimized.
- In a stretch too lean for level 1 in every slot, a device works and doesn't save, down to the reserve or level 0's cushion.
- A forecast may be above any income that has been seen, since a lasting change is counted twice for a while. After a cycle of 100 a slot and one of 200, the next slot is forecast at 300.
- A carry-over that can't be reached isn't an error. Levels that mayn't spend it then run only where they make no difference to it.
- The reserve, the cushions and the carry-over aren't added together. Activity leaves the largest of those that it may not spend.
- A level may spend its own cushion, and a store may start short of any cushion.
- A warning's amount is the cushion less what the slot leaves in the store. A shortage in that slot isn't added to it.
- A level that the device doesn't have has a cushion of 0, and so no warnings.
- The lean incomes are checked even if every stretch is 0.
- Rule 4 is about the weakest slot alone. A fuller store may lower another slot, by raising a weaker one first.
- A refused call changes nothing.

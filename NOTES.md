# Notes

## Open questions
- **In a stretch too lean for level 1 in every slot, should a device work or save?** Taken as work, since the spec has it keep working, and gives the reserve the job of protecting level 0. So the store then stays near the reserve, and if that's too small, a spell that's leaner than forecast brings real shortages. The alternative is to hold more back by default, which can leave a device idle for weeks, or for ever if its store leaks.
- **Should the default carry-over allow for a store that can't get halfway full?** It doesn't. A store that's large for its income holds the device at level 1 until halfway is in reach, and for ever if its leak keeps it from there. In full sun, with a leak of 1% an hour, the demo's sensor runs at level 4 on a capacity of 2,000, and at level 1 on 20,000. The user can set a smaller carry-over. The alternative is a default that follows the forecast, and so changes as it learns.
- **May a forecast be above any income that has been seen?** It may. A change that lasts a whole cycle moves both the usual incomes and the conditions, so it's counted twice for a while, most of all in the first cycles. After a cycle of 100 a slot and one of 200, the next slot is forecast at 300. `max_boost_percent` limits that. The alternative is to measure conditions against the updated pattern, which would answer a sudden lean stretch more weakly.
- **Should a horizon have a limit?** It has none, since the spec gives no sizes. So one with too many slots panics or runs out of memory, and isn't refused with an error. The alternative is a stated limit on a plan's slots.
- **Does the reserve bind later slots too?** Taken as yes. Optional activity at dusk is refused if essential use would then take the store below its reserve before dawn.
- **Which activity is optional?** Everything above level 0. Level 0 is essential, may cost nothing, and may draw on the reserve.
- **What is "steadiest"?** The weakest slot is made as high as it can be, and what's left raises the others one level at a time. The number of changes of level isn't minimized.
- **What should be left when a plan ends?** The spec doesn't say, but a plan that ends at the reserve leaves nothing for a lean stretch that wasn't forecast. So a plan saves toward a carry-over that the user can set. It's a fixed amount, since "as much as there is now" would break rule 4. By default level 1 may spend it, so a device never stops work just to save toward it.
- **When in a slot does income arrive?** Taken as alongside use, so the capacity and the reserve apply at the ends of slots.

## Rules that must always hold
1. No unit appears or vanishes: the planned store equals its previous level plus income, minus use, losses and spill.
2. The store is never below empty or above its capacity. It spills only when full, and runs short only when empty.
3. Optional activity never takes the store below its reserve, in its own slot or a later one, and never causes or worsens a shortage.
4. A fuller store never lowers the plan's weakest slot, in a single plan or a planner's. So nothing else that a plan depends on may follow the store.
5. The plan's weakest slot is at the highest level that the device could keep up throughout, while leaving the reserve, and the carry-over if that level mayn't spend it.
6. The plan is never stale: after each report, it starts from what's in the store and uses the latest forecast.
7. The level that a planner gives is the coming slot's.
8. A level that mayn't spend the carry-over never leaves the end of the plan short of it, whichever slot it runs in. It may borrow from it in between.
9. Work that can be afforded in the coming slot is never put off for work in a later one, unless it would borrow a carry-over that level 1 mayn't spend.

## Other rules
- A slot's leak and drain come out of what was stored at its start, before any use, and never out of its income.
- A slot that can't pay for level 0 uses whatever there is, and the rest is its shortage.
- Reported use that the store can't explain is accepted, since it really happened. It empties the store, and the excess comes back as that slot's shortage.
- Two levels may cost the same. The higher is still optional, so it isn't planned below the reserve.
- A carry-over that can't be reached isn't an error. Levels that mayn't spend it then run only where they make no difference to it.
- Rule 4 is about the weakest slot alone. A fuller store may lower another slot, by raising a weaker one first.
- A refused call changes nothing.

# Notes

## Open questions about the spec
- **How large may a household be?** The hindsight plan is exact, and its search triples with each
  appliance. So a household has at most 8 appliances, and a battery of at most 100 units.
- **When is a day played?** At the midnight in Lagos that begins it, when its entries close. Players
  can then read the result while they choose priorities for the next day.
- **Who may play?** Any member may see and play any household, and any member may host one.
- **Does public power cost anything?** No. A cost is fuel plus the penalties for missed chores.

## Rules that must always hold
1. Nobody's cost is lower than the hindsight plan's, and that plan could really have been followed.
2. The battery never goes below empty or above full, and no energy comes from nowhere.
3. When supply falls short, my appliances are dropped in the order that I gave, and no more of them
   than is needed.
4. Everyone who plays a household on a day gets the same outages, and nobody can know them while
   priorities can still be changed.
5. Nobody else can change my priorities, or see them before the day is played.
6. Priorities that were accepted are played exactly once, and the result never changes.

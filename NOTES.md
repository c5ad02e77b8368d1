# Notes

## Rules that must always hold
1. Nobody's cost is lower than the hindsight plan's, and that plan could really have been followed.
2. The battery never goes below empty or above full, and no energy comes from nowhere.
3. When supply falls short, my appliances are dropped in the order that I gave, and only until the
   rest fit.
4. Everyone who plays a household on a day gets the same outages, and nobody can know them while
   priorities can still be changed.
5. Nobody else can change my priorities, or see them before the day is played.
6. The last priorities that I left for a day are played exactly once, and the result never changes.
7. My account is deleted only with my right password.
8. A household is never removed while it's in play, or while anyone has waiting priorities or a
   result in it.
9. No listing takes the server beyond its limit of households, even when several arrive at once.

## Other rules
- One person may have many accounts. Any member may host a household, and see or play any household.
- A household has at most 8 appliances, and a battery of at most 100 units, since the search for the
  hindsight plan is exact, and triples with each appliance.
- A day is played at the midnight in Lagos that begins it, when its entries close.
- The order is strict. If an appliance is dropped, so is everything below it, even one that would
  have fitted. So one that can never fit keeps those below it off while its chore waits, even on
  public power.
- Public power is free.
- Every day begins with the household's `starting_charge`. Charge that's left at midnight is worth
  nothing, and priorities don't carry over to the next day.
- The generator runs only in an outage, and an appliance runs only for a chore that's waiting. Both
  bind the hindsight plan too.
- An appliance's needs have to be in order of time, and may not overlap or pass midnight.
- Energy figures are 0 to 100 units, prices 0 to 1,000,000 naira, and names 1 to 60 characters. A
  household has at most 48 outage patterns.
- A household can't be edited. A retired one takes no more entries or changes to them, but those it
  has are played, and its description, results and practice days stay available while it's kept.
- Before a day is played, others can see how many have entered, but not who. Afterward, every member
  can see each player's name, priorities and hours.
- Players with the same cost share a rank.
- A day that nobody entered isn't played. One that the server was down for is played when it starts.
- Deleting an account deletes its entries and results a moment later, and other players' ranks then
  close up. Its households are retired. After five wrong passwords, a further try has to wait, or
  gets 429.
- A member may have 200 households, counting retired ones that are still kept, and enter 50 a day. A
  household takes 2,000 players a day. A listing that's over both its host's limit and the server's
  gets `server_full`.
- Four practice days are worked out at a time, and members take turns. One that has waited 25 seconds
  gets 503.

# Notes

## Open questions
None.

## Rules that must always hold
1. Nobody's cost is lower than the hindsight plan's, and that plan could really have been followed.
2. The battery never goes below empty or above full, and no energy comes from nowhere.
3. When supply falls short, my appliances are dropped in the order that I gave, and only until the
   rest fit.
4. Everyone who plays a household on a day gets the same outages, and nobody can know them while
   priorities can still be changed.
5. Nobody else can change my priorities, for a day or a season, or see them before a day plays them.
6. The last priorities that I left for a day before its midnight, for that day alone or for its
   season, are played exactly once, and the result never changes.
7. My account is deleted only with my right password.
8. A household is never removed while it's in play, or while anyone has waiting priorities or a
   result in it.
9. No listing takes the server beyond its limit of households, even when several arrive at once.
10. My season cost counts each counted day exactly once, at my published cost or the charge for
    missing it, and is never below the season's `hindsight_cost`.
11. Only its host opens a household's season. It never changes, shares no day with another there,
    and goes just when the household does.
12. A season's `missed_day_cost` never changes, and touches no other season, nor any day that I
    played.
13. Players who missed the same day are charged the same for it: the season's `missed_day_cost`, or
    that day's hindsight cost if that's more.
14. A season whose host gave no `missed_day_cost` charges the penalties of all the household's
    chores, however much those come to. So does one from an earlier release.
15. A day that there's no room to play waits, with nothing lost, until there is.
16. Every player in a day's standings or a table has their page, under the name that's shown.
17. While a household is kept, retiring it never keeps anyone out of a day of its seasons.
18. Reading a table page by page, I see every player who's still there exactly once, or I'm told to
    start again.

## Other rules
- A name is only a name, even if it looks like an email address. No mail is sent, and nobody checks
  who owns the address. A player's pages are found by their name in upper or lower case.
- One person may have many accounts. Any member may host a household, and see or play any household.
- A household has at most 8 appliances, and a battery of at most 100 units, since the search for the
  hindsight plan is exact, and triples with each appliance.
- A day is played at the midnight in Lagos that begins it, when its entries close.
- The order is strict. If an appliance is dropped, so is everything below it, even one that would
  have fitted. So one that can never fit keeps those below it off while its chore waits, even on
  public power.
- Public power is free.
- Every day begins with the household's `starting_charge`. Charge that's left at midnight is worth
  nothing, and priorities that were left for one day don't carry over to the next.
- The generator runs only in an outage, and an appliance runs only for a chore that's waiting. Both
  bind the hindsight plan too.
- An appliance's needs have to be in order of time, and may not overlap or pass midnight.
- Energy figures are 0 to 100 units, prices 0 to 1,000,000 naira, and names 1 to 60 characters. A
  household has at most 48 outage patterns.
- A household can't be edited. A retired one answers priorities for its seasons, and for any of
  their days, past or to come, as one in play does. Any other day gets `retired`, though the entries
  that it has are played. Its description, results, seasons and practice days stay available while
  it's kept.
- Before a day is played, others can see how many have entered, but not who. Afterward, every member
  can see each player's name, priorities and hours.
- Players with the same cost share a rank, and are listed in the order that they joined the service.
- A day that nobody entered isn't played. One that the server was down for is played when it starts.
  One whose players have all deleted their accounts is played with no standings, and doesn't count
  in its season.
- Deleting an account deletes its entries, season priorities and results a moment later, and other
  players' ranks then close up. Its households are retired. After five wrong passwords, a further
  try has to wait, or gets 429.
- A member may have 200 households, counting retired ones that are still kept, and enter 50 a day. A
  household takes 2,000 players a day. A listing that's over both its host's limit and the server's
  gets `server_full`.
- Four practice days are worked out at a time, and members take turns. One that has waited 25 seconds
  gets 503.
- Season priorities are an entry on each day that they cover, so each of those days has its limits,
  and its page answers `not_played` even while the list of days leaves it out. They're taken until
  memory is full, and no room is held back for playing them.
- A day that has closed has begun, even if the clock is then set back. But the next season can only
  be opened once the clock says that the last one's days have all begun.
- A season that's refused for several reasons gets the first of these: 400 for a body that can't be
  read or a bad `name`, `days` or `missed_day_cost`, 404, `not_host`, 400 for `first_day`,
  `retired`, `season_open`.
- A full disk makes /healthz answer 503 only once even a tiny write is refused. Until then, as with
  full memory, it answers 200.
- A table's `next` from a release before `table_changed` always gets that refusal, since it doesn't
  say which days counted.

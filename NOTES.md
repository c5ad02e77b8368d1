# Notes

## Open questions
- Should a leaver's clean-up use smaller batches? With memory full, it runs out of room for a member
  with some 600 entries, 600 results and 600 sets of season priorities, all of the largest size.
  It's retried, but their rows stay while memory is full. A lower `batch_size` in
  src/state/leaving.stet should cure that, at the cost of more writes for each large account.

## Rules that must always hold
1. Nobody's cost is lower than the hindsight plan's, and that plan could really have been followed.
2. The battery never goes below empty or above full, and no energy comes from nowhere.
3. When supply falls short, my appliances are dropped in the order that I gave, and only until the
   rest fit.
4. Everyone who plays a household on a day gets the same outages, and nobody can know them while
   priorities can still be changed.
5. Nobody else can change my priorities, for a day or a season, or see them before a day plays them.
6. The last priorities that I left for a day before its midnight, for that day alone or for its
   season, are played exactly once, and the result never changes.
7. A day that there's no room to play waits, with nothing lost, until there is.
8. My account is deleted only with my right password.
9. A household is never removed while it's in play, or while anyone has waiting priorities or a
   result in it.
10. No listing takes the server beyond its limit of households, even when several arrive at once.
11. Only its host opens a household's season. The season never changes, nor does its
    `missed_day_cost`. It shares no day with another there, and goes just when the household does.
12. While a household is kept, retiring it never keeps anyone out of a day of its seasons.
13. My season cost counts each counted day exactly once, at my published cost if I played it, or
    else at the charge for missing it. It's never below the season's `hindsight_cost`.
14. Players who missed the same day are charged the same for it: that season's own
    `missed_day_cost`, or the day's hindsight cost if that's more. If the host gave no figure,
    `missed_day_cost` is the penalties of all the household's chores, however much those come to.
15. Every player in a day's standings or a table has their page, under the name that's shown.
16. Reading a table page by page, I see every player who's still there exactly once, or I'm told to
    start again.

## Other rules

### Accounts
- A name is only a name, even if it looks like an email address. No mail is sent, and nobody checks
  who owns the address. A player's pages are found by their name in upper or lower case.
- Any member may host a household, and see or play any household.
- Deleting an account deletes its entries, season priorities and results a moment later, and other
  players' ranks then close up. Its households are retired.
- After five wrong passwords, a further try has to wait, or gets 429.

### Households
- Energy figures, such as a battery's capacity, are 0 to 100 units. Prices are 0 to 1,000,000 naira,
  and names 1 to 60 characters. A household has at most 48 outage patterns.
- An appliance's needs have to be in order of time, and may not overlap or pass midnight.
- A household can't be edited.
- Retired households that are still kept count toward their host's limit. A listing that's over both
  its host's limit and the server's gets `server_full`.
- A retired household answers priorities for any of its seasons' days, past or to come, as one in
  play does. Its description, results, seasons and practice days stay available while it's kept.

### Days
- The order is strict. If an appliance is dropped, so is everything below it, even one that would
  have fitted. So one that can never fit keeps those below it off while its chore waits, even on
  public power.
- Public power is free.
- Charge that's left at midnight is worth nothing, and priorities that were left for one day don't
  carry over to the next.
- Before a day is played, others can see how many have entered, but not who. Afterward, every member
  can see each player's name, priorities and hours.
- Players who share a rank, on a day or in a season, are listed in the order that they joined the
  service.
- A day that nobody entered isn't played. One that the server was down for is played when it starts.
  One whose players have all deleted their accounts is played with no standings.
- Four practice days are worked out at a time, and members take turns. One that has waited 25
  seconds gets 503.

### Seasons
- The page of a later day that season priorities cover answers `not_played`, even while the list of
  days leaves it out.
- Season priorities are taken until memory is full, and no room is held back for playing them.
- A day that has closed has begun, even if the clock is then set back. But the next season can only
  be opened once the clock says that the last one's days have all begun.
- A season that's refused for several reasons gets the first of these: 400 for a body that can't be
  read or a bad `name`, `days` or `missed_day_cost`, 404, `not_host`, 400 for `first_day`,
  `retired`, `season_open`.
- A table's `next` from a release before `table_changed` always gets that refusal, since it doesn't
  say which days counted.

### Health
- A full disk makes /healthz answer 503 only once even a tiny write is refused. Until then it
  answers 200.

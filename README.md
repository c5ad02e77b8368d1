# Until the Power Returns

This is an HTTP service for a daily game of battery, generator and unreliable power. A host lists a
Lagos household's appliances and outage patterns, and players leave priorities for the coming day.
At the midnight in Lagos that begins that day, the service runs everyone's priorities through the
same seeded outages. It shows their fuel and missed chores beside the cheapest plan that hindsight
could have found. A season adds several days up in one table.

This page shows [how to run it](#running-it). It then gives [the game's rules](#the-game),
[the routes](#routes), [an operator's limits](#an-operators-limits) and
[what's proved](#whats-proved-checked-and-tested).

## Running it

Build the server and start it. It listens on 127.0.0.1:8080, and saves its data in data/.

    stet build
    tmp/main

### What you can do now

Open another shell in this folder. The commands below need curl and jq. First, Ann joins, hosts a
household, and tries some priorities on a practice day, which is played at once.

    URL=http://127.0.0.1:8080
    TOKEN=$(curl -s $URL/join --json '{"name": "ann", "password": "a long password"}' | jq -r .token)
    api() { curl -s -w '\n' -H "Authorization: Bearer $TOKEN" "$@"; }

    FLAT=$URL/households/$(api $URL/households --json @examples/household.json | jq -r .id)
    jq '.seed = 1' examples/priorities.json | api $FLAT/practice --json @- |
      jq -c '.player.score, .hindsight.score'

That prints her score, and then hindsight's:

    {"fuel_spent":1200,"chores_missed":9,"penalties":1450,"cost":2650}
    {"fuel_spent":0,"chores_missed":8,"penalties":1800,"cost":1800}

Next she opens a season of three days. She sets its figure for a missed day to 5,000, in place of
the household's 19,450 in penalties. She leaves priorities once, for all of the season. Bob joins,
and leaves his for the coming day alone. Each is sent back the priorities that were saved.

    COMING=$(api $FLAT | jq -r .coming_day)
    DAY=$FLAT/days/$COMING
    SEASON=$FLAT/seasons/$(
      jq -n --arg day $COMING '{name: "Harmattan", first_day: $day, days: 3, missed_day_cost: 5000}' |
      api $FLAT/seasons --json @- | jq -r .id)
    api -X PUT $SEASON/priorities --json @examples/priorities.json

    BOB=$(curl -s $URL/join --json '{"name": "bob", "password": "another password"}' | jq -r .token)
    TOKEN=$BOB api -X PUT $DAY/priorities --json @examples/priorities.json

### What waits for midnight

Keep that shell open, since these commands use its variables. **After the next midnight in Lagos,**
which is 23:00 UTC, you can see the day's standings and Ann's hours. Until then, both of these
answer `not_played`.

    api $DAY
    api $DAY/players/ann

The season's table is empty until then too, and Bob has no days to show. Each midnight adds a day.

    api $SEASON | jq -c '{missed_day_cost, is_finished, days_counted, hindsight_cost}, .standings[]'
    api $SEASON/players/bob | jq -c '.days[]?'

**After the third midnight,** the season is finished, and they print something like this. Each day
has a fresh seed, so your figures will differ.

    {"missed_day_cost":5000,"is_finished":true,"days_counted":3,"hindsight_cost":4350}
    {"rank":1,"name":"ann","days_played":3,"cost":6100,"regret":1750}
    {"rank":2,"name":"bob","days_played":1,"cost":12000,"regret":7650}
    {"date":"2026-12-07","cost":2000,"regret":650,"rank":1}
    {"date":"2026-12-08","cost":5000,"regret":4400,"rank":null}
    {"date":"2026-12-09","cost":5000,"regret":2600,"rank":null}

## The game

A day has the hours 0 to 23. Energy is in whole units, and money in whole naira. The lowest cost
wins, where a cost is fuel plus a penalty for each missed chore. Players with equal costs share a
rank, both on a day and in a season.

**A household** ([example](examples/household.json)) has 1 to 8 appliances.
- Each of an appliance's `needs` covers the hours from `from` up to, but not including, `until`. It's
  one chore, or with `once_every`, a chore for each stretch of that many hours. Running the
  appliance in any one hour of a stretch does the chore. So a pump runs once before dawn, a freezer
  once in every three hours, and lights in every hour of the evening.
- An hour's supply is the battery's charge plus `public_units_per_hour`. In an outage it's just the
  charge, plus the generator's `units_per_hour` if that runs, which costs `fuel_per_hour`. What's
  left over charges the battery, up to its `capacity`.
- Each outage pattern happens with a chance of `percent`. It begins at an hour from `earliest` to
  `latest`, and lasts from `shortest` to `longest` hours, or until midnight.

**Priorities** ([example](examples/priorities.json)) name every appliance once, most important
first. Each hour, the appliances that have a chore waiting ask for power. If the supply falls short,
they're dropped from the end of the list until the rest fit. Each may also say:

| Field | Default | In an outage |
|-|-|-|
| `in_outage` | `"run"` | `"run"` asks at once, `"wait"` asks only in a chore's last hour, and `"off"` never asks |
| `min_charge` | `0` | It doesn't ask while the battery has less than this |
| `may_start_generator` | `false` | The generator starts if that would save it from being dropped |

**An entry** is a player's priorities for one day. It waits until that day is played, and then
becomes their result.

**The hindsight plan** knows the outages, and may switch anything in any hour. It's found by dynamic
programming over battery levels and chores done. A player's `regret` is how much more they spent.

**A season** has a `name` of 1 to 60 characters, and 2 to 31 `days` from its `first_day`, which is
from the coming day to 30 days after it. It never changes. The host can open the next one once all
of its days have begun, and it `is_finished` when all that anyone entered are played as well.
- Priorities that are left for a season replace the player's own on each of its days that hasn't
  begun. Those left for the coming day replace that day's alone. If any of the days is over a
  [daily limit](#places), nothing is saved.
- A day counts once it's played, while anyone has a result in it. Everyone with a result on a
  counted day has a row in the table.
- A counted day that a player missed costs them the season's `missed_day_cost`, which is shown from
  the start. The host may give it, from 0 to 1,000,000. If it's left out or null, it's the penalties
  of all the household's chores, however much those come to.
- **A missed day never costs less than that day's hindsight plan,** since nobody may beat hindsight.
  So with a very low figure, staying away is as good as playing perfectly.
- A player's `regret` is their `cost` less the `hindsight_cost` of the counted days.

**A retired household** leaves the list, and refuses a new season or any day outside its seasons
with 409 `retired`. It plays the priorities that it has, and **its seasons stay open to everyone,**
by either route, even if its host has deleted their account. It's removed, with its days and
seasons, once nobody has waiting priorities or a result in it. That happens at once if it's empty
when its host retires it, or else a moment after its last player deletes their account. Every route
then answers as if it had never been, and a day that was due isn't played.

## Routes

All but /join, /login and /healthz need the bearer token. A list takes a `limit` from 1 to 200,
which is 50 by default, and `from`, which is the `next` of the page before. A season's table answers
409 `table_changed` if the counted days aren't the same as when that `next` was given. Start again
from its first page then.

| Route | What it does |
|-|-|
| `POST /join`, `POST /login` | Take `name` and `password`, and return a `token` |
| `POST /logout`, `DELETE /me` | End that one session, or the account. The second needs the right `password`, or gets 403 |
| `POST /households` | Lists a household, or gets 409 `server_full` |
| `GET /households`, `GET /households/:id` | The households in play, or one with its `coming_day` |
| `DELETE /households/:id` | Lets its host retire it |
| `POST /households/:id/practice` | Plays `priorities` at once against a `seed` from 0 to 4,294,967,295, and saves nothing |
| `PUT`, `GET /households/:id/days/:date/priorities` | Your own `priorities` for that day. Only the coming day's can be left this way |
| `GET /households/:id/days` | The days that anyone entered, from the coming day back |
| `GET /households/:id/days/:date` | The seed, the outages, the hindsight plan and the standings |
| `GET /households/:id/days/:date/players/:name` | One player's priorities and hours, beside hindsight's |
| `POST /households/:id/seasons` | Lets its host open a season, or gets 409 `season_open` |
| `GET /households/:id/seasons` | Its `seasons`, latest first |
| `PUT /households/:id/seasons/:season/priorities` | Leaves your `priorities` for the days to come, or gets 409 `not_open` if there are none |
| `GET /households/:id/seasons/:season/priorities` | Those that you last left that way |
| `GET /households/:id/seasons/:season` | The season, its `standings`, cheapest first, and your own row as `me` |
| `GET /households/:id/seasons/:season/players/:name` | One player's row, and their counted `days` |
| `GET /healthz` | 200, or 503 while [nothing can be saved](#the-data-folder-and-healthz) |

## An operator's limits

### Settings

| Variable | What it sets |
|-|-|
| `HOST`, `PORT` | These say where it listens, which is 127.0.0.1 and 8080 by default. |
| `DATA` | This is the folder for its data, which is data/ by default. |
| `MAX_HOUSEHOLDS` | This is the most households that it keeps, which is 5,000 by default. Anything but a whole number, 1 or more, stops the server at the start, and so does an empty value. |
| `STET_MEMORY` | This limits its memory. Give it at least 112M, or a full server has no room to check a password, and so can't delete an account. |

### Places

- A member may host 200 households, and enter 50 a day. A household takes 2,000 players a day.
- **One person can take all 2,000 of those places,** on every day of a season, since one person may
  have many accounts. Its host can't remove a player.
- The server refuses a listing beyond `MAX_HOUSEHOLDS`, counting the retired households that it
  still keeps. Data that already holds more still opens, and all of them can be played.
- **One player's result keeps a retired household's place** until that player deletes their account.
  Neither its host nor the operator can remove it.

### Memory

All of the data is kept in memory, which is full once three quarters of `STET_MEMORY` is in use.
Entries and results don't expire. An entry becomes a result, which stays until its player deletes
their account.

| Each | Like the example | The largest allowed |
|-|-|-|
| Household | under 1 KB | about 10 KB, so 50 MB for 5,000 |
| Entry or result | about 0.6 KB | about 2.7 KB |
| Player's priorities for a season of 31 days | about 20 KB | about 100 KB |
| Season of 2,000 players over 31 days | about 35 MB entered, and 50 MB played | about 190 MB entered, and 230 MB played |

Season priorities are an entry for each day, so they take most of their room once they're left.
The last row's seasons run in a `STET_MEMORY` of 112M and 320M. **Leave that much room for each full
season.**

A table isn't stored. It's added up for each request, which takes about 0.05 s for a full season.

### When memory is full

**These things stop** for everyone, whoever filled it:
- New entries, season priorities, households and seasons get 507.
- Joining gets 503.
- A practice day gets 503 if there's no room for its search, which grows with the household. That's
  so with 8 appliances and a battery of 100.
- **A day that's due waits,** with nothing lost, if there's no room for its search or its players.
  So in such a household even a day of one player waits, and its season isn't finished until that's
  played. A small household's days and practice days may go on.

Members can still log in, read, and delete their accounts. But if a leaver has some 600 waiting
entries and as many results, there may be no room to delete those, and they stay until there is.
/healthz stays at 200, so watch the log for `memory is full` and `ran out of memory`.

**A few accounts can fill it,** since there's no quota on all that a member keeps, and one person
may have many accounts. These figures are for the largest priorities.

| Each account leaves | Accounts that fill 112M | 320M |
|-|-|-|
| Priorities for 50 seasons of 31 days, or about 5 MB | 18 | 54 |
| As many as it may, which is 50 on each of 61 days, or about 10 MB | 9 | 28 |

Even one account can fill 112M in a few minutes, if it also sends 100,000 writes that each have an
`idempotency-key`, since their replies are kept for a day. Ordinary play fills it too in the end,
since results don't expire.

**What the operator can do** is to restart with a larger `STET_MEMORY`, on a machine that has it.
Requests then work at once, and each waiting day is played at its next try, within about ten minutes.
- A restart with the same limit doesn't help. A lower one can also stop logging in and leaving.
- Room also comes back when players delete their own accounts. Nothing lets an operator or a host
  remove someone else's account or priorities, and neither retiring a household nor lowering
  MAX_HOUSEHOLDS frees any entries or results.
- To keep strangers from filling it, limit who can reach /join, as with a proxy in front.

### The clock

**A clock that's wrongly ahead plays days for good,** even if it's only ahead for a moment. Once
it's put right, those days refuse priorities with `not_open`. Their household also refuses a new
season with `season_open`, until the last one's days have really begun.

### The data folder and /healthz

If nothing can be saved, as when the data folder has been moved away, /healthz answers 503 within 10
seconds of the first request that's refused. The server then tries a tiny write each second, and
answers 200 again once one is saved. It tries none while all is well, so **it only finds a fault
once a request has failed.** Full memory gives 200, since players can still read and leave.

Stop the server before you move or replace its folder. **A write just after the folder is swapped
for a copy can be acknowledged and then lost.**

### Other releases

An earlier release's data opens as it is, and its retired households that nobody has anything in go
a moment after the start. Going back doesn't always work. A release from before seasons can't open
data that has one, nor can one from before `missed_day_cost` once a host has given a figure.

## What's proved, checked and tested

**Proved of the game,** for every household, seed and set of priorities:
- No player's cost is below the hindsight plan's, on a real day or a practice day. That plan can be
  followed, and no plan that can be followed costs less. A plan can be followed just when each
  appliance that it runs has a chore waiting, the energy is there, and the generator runs only in an
  outage.
- The search always ends with a plan, and priorities that fit the household can always be scored.
  That this takes no more time or memory than the server allows is only tested.
- A score's fuel, missed chores and penalties are what the host's figures give, and its cost is fuel
  plus penalties. A chore is missed just when its appliance ran in none of its hours. Each hour of a
  report has the right source, appliances, missed chores and charge.
- The battery begins with the household's starting charge. After each hour it's between empty and
  full, and holds just what it had, plus what came in, less what the appliances used, as far as
  there's room.
- Following priorities always gives a plan that can be followed. In each hour, the appliances that
  ask for power and the start of the generator are as the table above says. Those that run are the
  first of those that ask, in the player's order, and dropping stops as soon as they fit. Fuel is
  only bought in an hour that runs an appliance which may start the generator.
- Priorities fit a household just when they name each of its appliances once, and nothing else.
- The penalties that a season charges by default are those of the chores that running nothing
  misses, and are never below the hindsight plan's cost. That those are all the chores is only
  tested.

**Proved of the server,** taking the store's and the other libraries' word for what they do. An
*entry* is a player's priorities for one day, which wait until that day is played.
- Only its player can change an entry or season priorities. Every entry that's saved fits its
  household.
- Only its host can list or retire a household, and it's never edited otherwise.
- Only its host opens a household's season, and only while the household is in play. A season never
  changes, nor does its figure for a missed day, and it stays as long as its household.
- A household is never removed while anyone has waiting priorities or a result in it. One that's in
  play can be removed only by its host. That this happens only when they retire it is only tested.
- A retired household is removed in the same write that leaves nobody with anything in it, or that
  retires it if it's already empty.
- No listing takes the server beyond its limit of households. That the limit is the operator's, and
  that a listing which fits is taken, are only tested.
- A result that's saved has the priorities of that player's entry, and the plan and score that those
  give against the day's outages. It never changes, and only its player can remove it.
- Priorities are taken just when they fit the household, and are for the coming day, or for a season
  with a day that hasn't begun. Retiring it shuts only the days that are in none of its seasons.
  They replace that player's entry for that day, or for each such day of the season, and no other
  entry changes. Saving them can still be refused: by the daily limits, a full memory or disk, or
  one of the checks below. Which date is the coming day, which error a refusal has, and that the
  routes pass on what was sent, are only tested.
- A season counts each of its days that's played and has a result, once, and no other day. A player
  has a total just when they have a result on one of those. For each counted day it has their
  published cost, or the charge for missing it, and the days on their page add up to it.
- No total is below the season's hindsight cost. This relies on the check below that no stored
  result beats hindsight.
- A counted day has one charge, for everyone who missed it. It's the season's own figure, or the
  penalties if it has none, but never less than that day's hindsight cost. That the figure which is
  saved and shown is the one that the host sent is only tested.
- Every search for a hindsight plan waits its turn, among the practice days or the midnight jobs.
  That few enough run at once to fit in memory is only tested.
- The seed that the midnight job searches with is a fresh random draw, out of all 2^32. That it's
  drawn only after entries have closed, and that this seed and plan are the ones that get published,
  are only tested.
- An account is removed only by the library's call that checks its password, however fresh the
  login. That the check refuses a wrong or missing password is only tested.
- Waiting priorities are read only for the player who left them, or once their day's entries have
  closed. That they have closed is checked on every call. Other code could still compare them with a
  guess, which the next point rules out for the routes it names.
- A player's waiting priorities, for a day or a season, make no difference to what anyone else gets
  on asking for their own priorities, a household's days or seasons, a day, a table or a player's
  page. Nor do they affect what a practice day takes from the stored data. This trusts each handler
  to send what its function in src/privacy.stet returns. The other routes, including the writes, are
  only tested, and nothing checks replies' timing.

**Checked on every write,** and not proved:
- Priorities are left only before their day's midnight, and entries never close before it.
- A day is played at most once, with every entry that it has, and its outcome never changes.
- A day's outages are its seed's, and its hindsight score is its plan's. No stored result beats that
  score, and nor do the penalties of all the chores.
- A household's days go just when it does, and no season outlasts it. No day is in two of its
  seasons.
- A host has at most 200 households, a player enters at most 50 a day, and a household takes at most
  2,000 players a day.

**Only tested:**
- That a day which is due does get played. It waits while there's [no room](#when-memory-is-full)
  for it.
- The outages that a seed gives, and that a practice day plays the seed and priorities that were
  sent.
- That the routes show the right stored results and totals, `me` included, in order and with the
  right ranks and regrets, and that the list of days stops at the coming day.
- Which seasons may be opened, which days they get, and when one is finished.
- That every name which is shown finds its player's pages, and that a table's pages show everyone
  once, or answer `table_changed`.
- What /healthz answers, and what stops when memory is full. The table of accounts, the one account
  that's enough, and the day of one player that waits were measured by hand.
- That a deleted account's rows go, that old data's empty retired households go, and that a removed
  household's day isn't played.
- What happens in a crash, on a failing disk or in a race with midnight.

A plain model of the game works out each player's day in generated households up to the limits, and
the least cost in small ones. Generated days of entries and power cuts are run through the server,
and so are generated seasons, beside a plain model of the table. test/run.py runs the largest
household, and a crowd of practice days, through the built program. test/season.py plays 2,000
players over 31 days, which first have to wait for room. test/no_room.py fills 112M with ten
accounts at most, and test/health.py takes the data folder away.

slow/full.py fills the server with 5,000 of the largest households in 128 MB, and empties it again.
It takes over a minute, so `stet test --scripts` leaves it out. After `stet build`, run it by hand:

    (top=$PWD; cd "$(mktemp -d)" &&
      PROGRAM=$top/tmp/main PORT=8081 URL=http://127.0.0.1:8081 $top/slow/full.py)

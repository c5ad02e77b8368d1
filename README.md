# Until the Power Returns

This is an HTTP service for a daily game of battery, generator and unreliable power. A host lists a
Lagos household's appliances and outage patterns, and players leave priorities for the coming day.
At the midnight in Lagos that begins that day, the service runs everyone's priorities through the
same seeded outages. It shows their fuel and missed chores beside the cheapest plan that hindsight
could have found. A season adds several days up in one table.

This page shows [how to run it](#running-it). It then gives [the game's rules](#the-game),
[the routes](#routes), [an operator's limits](#an-operators-limits) and
[what's proved](#whats-proved-checked-and-tested).

## Running it

Build the server and start it. It listens on 127.0.0.1:8080, and saves its data in data/.

    stet build
    tmp/main

### What you can do now

Open another shell in this folder. The commands below need curl and jq. First, Ann joins, hosts a
household, and tries some priorities on a practice day, which is played at once.

    URL=http://127.0.0.1:8080
    TOKEN=$(curl -s $URL/join --json '{"name": "ann", "password": "a long password"}' | jq -r .token)
    api() { curl -s -w '\n' -H "Authorization: Bearer $TOKEN" "$@"; }

    FLAT=$URL/households/$(api $URL/households --json @examples/household.json | jq -r .id)
    jq '.seed = 1' examples/priorities.json | api $FLAT/practice --json @- |
      jq -c '.player.score, .hindsight.score'

That prints her score, and then hindsight's:

    {"fuel_spent":1200,"chores_missed":9,"penalties":1450,"cost":2650}
    {"fuel_spent":0,"chores_missed":8,"penalties":1800,"cost":1800}

Next she opens a season of three days. She sets its figure for a missed day to 5,000, in place of
the household's 19,450 in penalties. She leaves priorities once, for all of the season. Bob joins,
and leaves his for the coming day alone. Each is sent back the priorities that were saved.

    COMING=$(api $FLAT | jq -r .coming_day)
    DAY=$FLAT/days/$COMING
    SEASON=$FLAT/seasons/$(
      jq -n --arg day $COMING '{name: "Harmattan", first_day: $day, days: 3, missed_day_cost: 5000}' |
      api $FLAT/seasons --json @- | jq -r .id)
    api -X PUT $SEASON/priorities --json @examples/priorities.json

    BOB=$(curl -s $URL/join --json '{"name": "bob", "password": "another password"}' | jq -r .token)
    TOKEN=$BOB api -X PUT $DAY/priorities --json @examples/priorities.json

### What waits for midnight

Keep that shell open, since these commands use its variables. **After the next midnight in Lagos,**
which is 23:00 UTC, you can see the day's standings and Ann's hours. Until then, both of these
answer `not_played`.

    api $DAY
    api $DAY/players/ann

The season's table is empty until then too, and Bob has no days to show. Each midnight adds a day.

    api $SEASON | jq -c '{missed_day_cost, is_finished, days_counted, hindsight_cost}, .standings[]'
    api $SEASON/players/bob | jq -c '.days[]?'

**After the third midnight,** the season is finished, and they print something like this. Each day
has a fresh seed, so your figures will differ.

    {"missed_day_cost":5000,"is_finished":true,"days_counted":3,"hindsight_cost":4350}
    {"rank":1,"name":"ann","days_played":3,"cost":6100,"regret":1750}
    {"rank":2,"name":"bob","days_played":1,"cost":12000,"regret":7650}
    {"date":"2026-12-07","cost":2000,"regret":650,"rank":1}
    {"date":"2026-12-08","cost":5000,"regret":4400,"rank":null}
    {"date":"2026-12-09","cost":5000,"regret":2600,"rank":null}

## The game

A day has the hours 0 to 23. Energy is in whole units, and money in whole naira. The lowest cost
wins, where a cost is fuel plus a penalty for each missed chore. Players with equal costs share a
rank, both on a day and in a season.

**A household** ([example](examples/household.json)) has 1 to 8 appliances.
- Each of an appliance's `needs` covers the hours from `from` up to, but not including, `until`. It's
  one chore, or with `once_every`, a chore for each stretch of that many hours. Running the
  appliance in any one hour of a stretch does the chore. So a pump runs once before dawn, a freezer
  once in every three hours, and lights in every hour of the evening.
- An hour's supply is the battery's charge plus `public_units_per_hour`. In an outage it's just the
  charge, plus the generator's `units_per_hour` if that runs, which costs `fuel_per_hour`. What's
  left over charges the battery, up to its `capacity`.
- Each outage pattern happens with a chance of `percent`. It begins at an hour from `earliest` to
  `latest`, and lasts from `shortest` to `longest` hours, or until midnight.

**Priorities** ([example](examples/priorities.json)) name every appliance once, most important
first. Each hour, the appliances that have a chore waiting ask for power. If the supply falls short,
they're dropped from the end of the list until the rest fit. Each may also say:

| Field | Default | In an outage |
|-|-|-|
| `in_outage` | `"run"` | `"run"` asks at once, `"wait"` asks only in a chore's last hour, and `"off"` never asks |
| `min_charge` | `0` | It doesn't ask while the battery has less than this |
| `may_start_generator` | `false` | The generator starts if that would save it from being dropped |

**An entry** is a player's priorities for one day. It waits until that day is played, and then
becomes their result.

**The hindsight plan** knows the outages, and may switch anything in any hour. It's found by dynamic
programming over battery levels and chores done. A player's `regret` is how much more they spent.

**A season** has a `name` of 1 to 60 characters, and 2 to 31 `days` from its `first_day`, which is
from the coming day to 30 days after it. It never changes. The host can open the next one once all
of its days have begun, and it `is_finished` when all that anyone entered are played as well.
- Priorities that are left for a season replace the player's own on each of its days that hasn't
  begun. Those left for the coming day replace that day's alone. If any of the days is over a
  [daily limit](#places), nothing is saved.
- A day counts once it's played, while anyone has a result in it. Everyone with a result on a
  counted day has a row in the table.
- A counted day that a player missed costs them the season's `missed_day_cost`, which is shown from
  the start. The host may give it, from 0 to 1,000,000. If it's left out or null, it's the penalties
  of all the household's chores, however much those come to.
- **A missed day never costs less than that day's hindsight plan,** since nobody may beat hindsight.
  So with a very low figure, staying away is as good as playing perfectly.
- A player's `regret` is their `cost` less the `hindsight_cost` of the counted days.

**A retired household** leaves the list, and refuses a new season or any day outside its seasons
with 409 `retired`. It plays the priorities that it has, and **its seasons stay open to everyone,**
by either route, even if its host has deleted their account. It's removed, with its days and
seasons, once nobody has waiting priorities or a result in it. That happens at once if it's empty
when its host retires it, or else a moment after its last player deletes their account. Every route
then answers as if it had never been, and a day that was due isn't played.

## Routes

All but /join, /login and /healthz need the bearer token. A list takes a `limit` from 1 to 200,
which is 50 by default, and `from`, which is the `next` of the page before. A season's table answers
409 `table_changed` if the counted days aren't the same as when that `next` was given. Start again
from its first page then.

| Route | What it does |
|-|-|
| `POST /join`, `POST /login` | Take `name` and `password`, and return a `token` |
| `POST /logout`, `DELETE /me` | End that one session, or the account. The second needs the right `password`, or gets 403 |
| `POST /households` | Lists a household, or gets 409 `server_full` |
| `GET /households`, `GET /households/:id` | The households in play, or one with its `coming_day` |
| `DELETE /households/:id` | Lets its host retire it |
| `POST /households/:id/practice` | Plays `priorities` at once against a `seed` from 0 to 4,294,967,295, and saves nothing |
| `PUT`, `GET /households/:id/days/:date/priorities` | Your own `priorities` for that day. Only the coming day's can be left this way |
| `GET /households/:id/days` | The days that anyone entered, from the coming day back |
| `GET /households/:id/days/:date` | The seed, the outages, the hindsight plan and the standings |
| `GET /households/:id/days/:date/players/:name` | One player's priorities and hours, beside hindsight's |
| `POST /households/:id/seasons` | Lets its host open a season, or gets 409 `season_open` |
| `GET /households/:id/seasons` | Its `seasons`, latest first |
| `PUT /households/:id/seasons/:season/priorities` | Leaves your `priorities` for the days to come, or gets 409 `not_open` if there are none |
| `GET /households/:id/seasons/:season/priorities` | Those that you last left that way |
| `GET /households/:id/seasons/:season` | The season, its `standings`, cheapest first, and your own row as `me` |
| `GET /households/:id/seasons/:season/players/:name` | One player's row, and their counted `days` |
| `GET /healthz` | 200, or 503 while [nothing can be saved](#the-data-folder-and-healthz) |

## An operator's limits

### Settings

| Variable | What it sets |
|-|-|
| `HOST`, `PORT` | These say where it listens, which is 127.0.0.1 and 8080 by default. |
| `DATA` | This is the folder for its data, which is data/ by default. |
| `MAX_HOUSEHOLDS` | This is the most households that it keeps, which is 5,000 by default. Anything but a whole number, 1 or more, stops the server at the start, and so does an empty value. |
| `STET_MEMORY` | This limits its memory. Give it at least 112M, or a full server has no room to check a password, and so can't delete an account. |

### Places

- A member may host 200 households, and enter 50 a day. A household takes 2,000 players a day.
- **One person can take all 2,000 of those places,** on every day of a season, since one person may
  have many accounts. Its host can't remove a player.
- The server refuses a listing beyond `MAX_HOUSEHOLDS`, counting the retired households that it
  still keeps. Data that already holds more still opens, and all of them can be played.
- **One player's result keeps a retired household's place** until that player deletes their account.
  Neither its host nor the operator can remove it.

### Memory

All of the data is kept in memory, which is full once three quarters of `STET_MEMORY` is in use.
Entries and results don't expire. An entry becomes a result, which stays until its player deletes
their account.

| Each | Like the example | The largest allowed |
|-|-|-|
| Household | under 1 KB | about 10 KB, so 50 MB for 5,000 |
| Entry or result | about 0.6 KB | about 2.7 KB |
| Player's priorities for a season of 31 days | about 20 KB | about 100 KB |
| Season of 2,000 players over 31 days | about 35 MB entered, and 50 MB played | about 190 MB entered, and 230 MB played |

Season priorities are an entry for each day, so they take most of their room once they're left.
The last row's seasons run in a `STET_MEMORY` of 112M and 320M. **Leave that much room for each full
season.**

A table isn't stored. It's added up for each request, which takes about 0.05 s for a full season.

### When memory is full

**These things stop** for everyone, whoever filled it:
- New entries, season priorities, households and seasons get 507.
- Joining gets 503.
- A practice day gets 503 if there's no room for its search, which grows with the household. That's
  so with 8 appliances and a battery of 100.
- **A day that's due waits,** with nothing lost, if there's no room for its search or its players.
  So in such a household even a day of one player waits, and its season isn't finished until that's
  played. A small household's days and practice days may go on.

Members can still log in, read, and delete their accounts. But if a leaver has around 2,000 entries,
results and season priorities in all, there may be no room to delete those, and they stay until
there is. /healthz stays at 200, so watch the log for `memory is full` and `ran out of memory`.

**A few accounts can fill it,** since there's no quota on all that a member keeps, and one person
may have many accounts. These figures are for the largest priorities.

| Each account leaves | Accounts that fill 112M | 320M |
|-|-|-|
| Priorities for 50 seasons of 31 days, or about 5 MB | 18 | 54 |
| As many as it may, which is 50 on each of 61 days, or about 10 MB | 9 | 28 |

Even one account can fill 112M in a few minutes, if it also sends 100,000 writes that each have an
`idempotency-key`, since their replies are kept for a day. Ordinary play fills it too in the end,
since results don't expire.

**What the operator can do** is to restart with a larger `STET_MEMORY`, on a machine that has it.
Requests then work at once, and each waiting day is played at its next try, within about ten minutes.
- A restart with the same limit doesn't help. A lower one can also stop logging in and leaving.
- Room also comes back when players delete their own accounts. Nothing lets an operator or a host
  remove someone else's account or priorities, and neither retiring a household nor lowering
  MAX_HOUSEHOLDS frees any entries or results.
- To keep strangers from filling it, limit who can reach /join, as with a proxy in front.

### The clock

**A clock that's wrongly ahead plays days for good,** even if it's only ahead for a moment. Once
it's put right, those days refuse priorities with `not_open`. Their household also refuses a new
season with `season_open`, until the last one's days have really begun.

### The data folder and /healthz

If nothing can be saved, as when the data folder has been moved away, /healthz answers 503 within 10
seconds of the first request that's refused. The server then tries a tiny write each second, and
answers 200 again once one is saved. It tries none while all is well, so **it only finds a fault
once a request has failed.** Full memory gives 200, since players can still read and leave.

Stop the server before you move or replace its folder. **A write just after the folder is swapped
for a copy can be acknowledged and then lost.**

### Other releases

An earlier release's data opens as it is, and its retired households that nobody has anything in go
a moment after the start. Going back doesn't always work. A release from before seasons can't open
data that has one, nor can one from before `missed_day_cost` once a host has given a figure.

## What's proved, checked and tested

A rule that's *proved* holds for every input. One that's *checked* is tried as the server runs, and
a write that would break it is refused. One that's *only tested* held in the cases that were tried.

### Proved

The three rules in [SPEC.md](SPEC.md) are proved for every household, seed and set of priorities.

1. **Appliances are dropped in the player's order.** In each hour, those that run are the first of
   those that ask for power, and dropping stops as soon as they fit.
2. **The battery never goes below empty or above full.** It begins with the starting charge, and
   counts whole units. After each hour it holds what it had, plus what came in, less what was used,
   as far as there's room.
3. **No player's cost beats the hindsight plan's,** on a real day or a practice day. That plan can
   be followed, and none that can be followed costs less. A plan can be followed just when each
   appliance that it runs has a chore waiting, the energy is there, and the generator runs only in
   an outage.

These are proved too. Those about the server take the word of its store and other libraries.

- **Playing.** The search always ends with a plan. Priorities fit a household just when they name
  each of its appliances once, and they then always give a plan that can be followed. Appliances ask
  for power and start the generator as [the game](#the-game) says.
- **Scores.** A score and its hours are what the host's figures give for the plan. A chore is missed
  just when its appliance ran in none of its hours.
- **Entries.** Only its player changes an entry or season priorities. Unless the write is refused,
  they're taken just when they fit, and are for the coming day or a season with a day to come.
  Retiring shuts only the days outside a household's seasons. They replace that player's entry for
  each day that they cover, and no other entry changes.
- **Results.** A result is what its player's entry gives against the day's outages. It never
  changes, and only its player removes it. Midnight's search uses a fresh seed out of all 2^32.
- **Privacy.** Waiting priorities are read only for their player, or to score their day. They make
  no difference to the replies that are worked out for anyone else who reads a day, a season or a
  player's page, nor to what a practice day takes from the stored data.
- **Households.** Only its host lists or retires one, and it's never edited otherwise. It stays
  while anyone has something in it, and only its host removes one that's in play. A retired one goes
  as soon as it's empty. No listing takes the server beyond its limit.
- **Seasons.** Only its host opens one, in a household that's in play. It never changes, and it
  stays as long as its household.
- **Totals.** Just those who played a counted day have a total. It has each counted day once, at
  their published cost or the charge that the game's rules give, and their page's days add up to it.
  If no stored result beats hindsight, no total does.
- **Calls.** Every search waits its turn, and only the library's call that checks a password removes
  an account.

### Checked as the server runs

- Priorities are left only before their day's midnight. Entries never close before it, and are read
  for scoring only once they have closed.
- A day is played at most once, with every entry that it has, and its outcome never changes.
- A day's outages are its seed's, and its hindsight score is its plan's. No stored result beats that
  score, and nor do the penalties of all the chores.
- A household's days go just when it does, and no season outlasts it. No day is in two of its
  seasons.
- Nobody goes over the limits of 200 households, 50 entries a day and 2,000 players a day.

### Only tested

- A day that's due does get played, and a removed household's doesn't. Its seed is drawn after
  entries close, gives the right outages, and is the one that's published, with its plan.
- The routes pass on what was sent, such as priorities, a practice seed or a host's figure. They
  show the right results and totals, in order, with the right ranks and regrets.
- The coming day is the right date, and each refusal has the right error. Seasons open, get their
  days and finish when they should. A season's default figure covers all of the chores.
- No route gives waiting priorities away in what it really sends, including the routes that write.
  Nothing checks replies' timing.
- Every name that's shown finds its pages, and a table's pages show everyone once, or answer
  `table_changed`.
- The limit on households is the operator's, and a listing that fits is taken. A host removes a
  household only by retiring it.
- A wrong or missing password doesn't delete an account. A deleted account's rows go, and so do old
  data's empty retired households.
- The server copes with a crash, a failing disk and a race with midnight. Its searches fit in its
  time and memory, and full memory and /healthz behave as this page says.

The table of accounts that fill memory was measured by hand. So were the one account that's enough,
the day of one player that waits, the large leaver's rows, the 2,000 places that one person took,
the clock that's ahead and the lost write.

### Running the proofs and tests

    stet prove --thorough
    stet test --thorough --scripts

The tests compare generated days and seasons with plain models, and run the real server on a
simulated disk and clock. The scripts in test/ take the built program to its limits. One more,
slow/full.py, fills it with 5,000 of the biggest households and empties it again. That can take over
a minute, so it's run by hand, after `stet build`:

    (top=$PWD; cd "$(mktemp -d)" && PROGRAM=$top/tmp/main PORT=8081 $top/slow/full.py)

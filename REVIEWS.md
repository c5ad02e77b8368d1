# Reviews

## 2027-01-07, at 2289574: one bug

### Bug: a player whose name is an email address has no pages
- **Input.** Ann hosts the ticket's kiosk, and opens a season of 3 days from D. Ada joins with
  `{"name": "ada@example.com", "password": "a long password"}`, and leaves G for the season. Both of
  her requests get 200. Once D is played, any member asks for:

      GET /households/:id/days/D/players/ada@example.com
      GET /households/:id/seasons/:season/players/ada@example.com

- **The right answer** is 200, with her priorities and hours, and with her row and days, as `bob`
  gets for the same priorities. README.md's routes promise both, and NOTES.md says that afterward
  "every member can see each player's name, priorities and hours". Neither rules out such a name.
- **The program** answers 404 `not_found` to both, though the day's standings and the table's `me`
  show her with rank 1 and cost 300. She gets 404 herself, and no other route shows her hours. It's
  the same with `%40`, after a restart, and for `ada@home` and `dj@lagos.ng`. `@ada` and
  `ada.example.com` work. No route changes a name, so her only way out is a new account.

### What else was tried
All of this ran on the built program, whose process had its date shifted, so midnights were live.

- **Midnight.** 60 players kept changing their priorities, by both routes, across 12 midnights, and
  each played the last that were taken. 15 seasons in a row, over a leap day, added up. So did
  README.md's own session.
- **Size.** README.md's two full seasons ran day by day in 112M and 320M, with no restart. 5,000
  households were played 2 s after midnight. 150,000 overdue days took 80 s, with kills, SIGTERMs
  and members leaving. A server that had filled its memory restarted, and a leaver's rows went.
- **Crowds.** While one member sent 700 of the slowest practice days at a time, another's practice
  day, login, entry and midnight each took about 0.1 s or less.
- **Files.** Two earlier releases' data opened, with the ticket's case 7, and going back was refused
  just when README.md says. A second server was refused, through a link too. A damaged journal was
  refused, or else lost only the end that was cut off after a kill, and the log said so.
- **Text.** 42 odd names, odd JSON, and cursors from other lists.

### For the owner to decide
These are new since the review below, and none breaks README.md or NOTES.md.

1. **A host can win a season by retiring the household.** In a kiosk season of 5 days with a figure
   of 600, Ann left G for the season, and Bob entered G a day at a time. They tied after the first
   day, and she then retired it. His entries got 409 `retired`, while hers were still played. He was
   charged for four days that he couldn't enter, and ended with 2,700 to her 1,500.
2. **One person can take all of a season's places.** 2,000 accounts, made from 4 addresses, filled
   all 31 days in 6 s. Bob and the host then got 409, and the host can't remove a player.
3. **A clock that's wrongly ahead plays a season for good.** It was set 20 days ahead for a moment,
   and all 14 days were played. With the clock put right, that household refused entries with
   `not_open`, and a new season with `season_open`.
4. **/healthz answers 200 while nothing can be saved.** With the data folder removed or replaced
   under the server, new listings got 503 and /healthz stayed at 200. When the folder was swapped
   for a copy, one listing still got 201, and was missing after a restart.

## 2027-01-07, at 4ecdc58: no bug found

All of this ran on the built program. Days that had to be due were first entered through a copy
whose calendar is behind, as in test/season.py, so no live midnight was tried.

- **Answers.** 45 random households with seasons, and figures from 0 to 1,000,000 or none, agreed
  with a separate model: hindsight, costs, ranks, ties, pages, `me` and players' pages. That was
  with kills just after the start, retired households, a host and a player who left, a name that was
  taken again, and names such as `Ọlá`, `50%` and `a%2Fb`.
- **Requests.** Odd figures, dates, cursors and limits; strangers; repeated idempotency keys; 15
  seasons opened at once; and priorities sent while their account was being deleted.
- **Size.** With 1,550 of the slowest days overdue, another host's 31 were played within 8 s. In
  320M the largest season was played in 3 s, and all 2,000 players read its table, 400 at a time.
- **Full memory,** at 112M, 256M and 320M. Logins, reading tables and deleting accounts went on.

### For the owner to decide
These follow README.md and NOTES.md, but could hurt a user.

1. **A few members can use up the memory, and other hosts' days then wait.** 18 accounts filled
   112M, and 54 filled 320M, each leaving the largest priorities for 50 seasons of 31 days. New
   entries then get 507. In other runs with memory full, days of some 800 or 2,000 players stayed
   unplayed. So did a day of *one* player, in a household of 8 appliances and a battery of 100,
   whose practice days got 503. README.md warns only of days with many players. Results don't
   expire, so the operator's only cure is more memory. Should a member's rows have a total limit?
2. **With a low figure, staying away wins.** In the ticket's kiosk, with 5 days and a figure of 0,
   a player who played N on the first day alone had rank 1 with 1,700. One who played N on all five
   had rank 2 with 2,500. The season shows a `missed_day_cost` of 0, though each missed day was
   charged 300. This bears on the open question in NOTES.md.
3. **A table's pages can end early, with no warning.** Five players had rows, and Eve alone had
   played two of the three days. After a first page of 3, she deleted her account. The next page was
   empty and had no `next`, so Cal and Dee were never listed. The other costs in that finished
   season fell by 2,000.
4. **One player's result keeps a retired household for as long as they like.** With MAX_HOUSEHOLDS
   at 2, and one of the two retired but played once by Bob, a new listing got `server_full`. Neither
   its host nor the operator can remove it.
5. **112M isn't always enough to delete an account.** Data that takes 179 MB, opened in 224M,
   answered 503 to `DELETE /me` and `POST /join`, and played no day, however small. This was seen
   only after STET_MEMORY was lowered, and not on a server that had filled up by itself.

# Reviews

## 2027-01-07, at 4ecdc58: no bug found

All of this ran on the built program. Days that had to be due were first entered through a copy
whose calendar is behind, as in test/season.py, so no live midnight was tried.

- **Answers.** 45 random households with seasons, and figures from 0 to 1,000,000 or none, agreed
  with a separate model: hindsight, costs, ranks, ties, pages, `me` and players' pages. That was
  with kills just after the start, retired households, a host and a player who left, a name that was
  taken again, and names such as `Ọlá`, `50%` and `a%2Fb`.
- **Requests.** Odd figures, dates, cursors and limits; strangers; repeated idempotency keys; 15
  seasons opened at once; and priorities sent while their account was being deleted.
- **Size.** With 1,550 of the slowest days overdue, another host's 31 were played within 8 s. In
  320M the largest season was played in 3 s, and all 2,000 players read its table, 400 at a time.
- **Full memory,** at 112M, 256M and 320M. Logins, reading tables and deleting accounts went on.

### For the owner to decide
These follow README.md and NOTES.md, but could hurt a user.

1. **A few members can use up the memory, and other hosts' days then wait.** 18 accounts filled
   112M, and 54 filled 320M, each leaving the largest priorities for 50 seasons of 31 days. New
   entries then get 507. In other runs with memory full, days of some 800 or 2,000 players stayed
   unplayed. So did a day of *one* player, in a household of 8 appliances and a battery of 100,
   whose practice days got 503. README.md warns only of days with many players. Results don't
   expire, so the operator's only cure is more memory. Should a member's rows have a total limit?
2. **With a low figure, staying away wins.** In the ticket's kiosk, with 5 days and a figure of 0,
   a player who played N on the first day alone had rank 1 with 1,700. One who played N on all five
   had rank 2 with 2,500. The season shows a `missed_day_cost` of 0, though each missed day was
   charged 300. This bears on the open question in NOTES.md.
3. **A table's pages can end early, with no warning.** Five players had rows, and Eve alone had
   played two of the three days. After a first page of 3, she deleted her account. The next page was
   empty and had no `next`, so Cal and Dee were never listed. The other costs in that finished
   season fell by 2,000.
4. **One player's result keeps a retired household for as long as they like.** With MAX_HOUSEHOLDS
   at 2, and one of the two retired but played once by Bob, a new listing got `server_full`. Neither
   its host nor the operator can remove it.
5. **112M isn't always enough to delete an account.** Data that takes 179 MB, opened in 224M,
   answered 503 to `DELETE /me` and `POST /join`, and played no day, however small. This was seen
   only after STET_MEMORY was lowered, and not on a server that had filled up by itself.

# Reviews

## 2027-01-09, at 90d3c4e: no bug found

### What was tried, on the built server
- 210 drawn studies against a separate model written from README.md, with mixed and out-of-step
  intervals, gaps, clashing posts, weather, disturbances and clock changes. Summaries, last levels,
  731 pairs, the unpaired reasons and 29 margins agreed. One date's night in Havana didn't, since
  the model's time zone data was older.
- Odd numbers, times, zones, names, cursors and JSON, and periods at the ends of 1970 and 9999.
  Nothing panicked.
- Strangers, residents, a demoted technician and meter keys, and repeats with an idempotency key.
- Racing posts, keys and reports. Six kills during posts lost nothing that was acknowledged, and
  saved no part of a post. With each data file cut short in turn, the server either refused to start
  or gave the same summary. Data from two older builds, with a report from before goals, opened correctly.
- The largest study, with 10,000 disturbances: the reductions took 5 s. Eight reductions and reports
  at once took 18 s while 24 meters posted, and no post waited over 0.05 s. A year's summary of
  one-second levels took 0.7 s.

### Gaps for the owner to decide
Each follows README.md or NOTES.md, so none is counted as a bug, but each could hurt a user. The
worst is first. Unless one says otherwise, the zone is UTC, the weather and traffic are steady, the
reference hears 76, the yard hears 66 before the wall, and the goal is 5 dB for half the homes.

1. **A broken meter gets a sure `met`.** A yard's microphone reads 0 dB for a quarter hour on each of
   three later dates. The reduction is 66.0, the margin 0.5, and the yard and the wall have `met`. If
   the yard stays at 66 and the reference reads 8 dB too high, it's 8.0, 0.5 and `met`. README.md says
   that the margin misses such errors, but nothing in the reply or the report warns of them. Should
   a reduction that no wall could give be flagged?
2. **Two hours of levels can count as four dates.** In each survey both meters log one hourly level
   from 23:30 on the first date, and one on the third. The yard's later ones are 58 and 58.5. It gets
   4 dates on each side, a margin of 0.6 and `met`. The same levels from 22:30 get 2 dates, no margin
   and `unsure`. Should one level, or one visit across midnight, count as two dates?
3. **Posting the day's wind brings a gust back into the results.** The yard has 15-minute levels of
   66, 80, 66 and 66, with 9 m/s reported for the second. The hour's average is 66. After 3 m/s is
   posted for the whole day, it's 74.47 with nothing excluded, and the gust's report is gone. Rain was
   made to stay for this reason. Should a strong wind stay too?
4. **Wrong levels shut out the right ones for good.** The reference's log is uploaded to a yard by
   mistake. A disturbance sets it aside, but the yard's own log for that hour still gets 409. And 366
   small posts by a meter's key, dated from 1970, fill the site's quota: after the key is ended, a real
   level still gets 409. The only way out is a new yard, or for the reference a new study. Should the
   engineer be able to remove levels?
5. **A month's Ldn can rest on one morning.** Eight hourly levels from 03:00 on May 1, four of 50 and
   four of 60, give all of May a `day_night` of 60, though 99% of its seconds are missing.
6. **Reports can give away a neighbor's quarter hour.** A report with one pair shows a resident the
   yard's later level, 58. The next, with one more pair, shows 72.08, from which the new quarter
   hour's 75 follows. A report can't be withdrawn.
7. **Meters that are a second out of step get no result, and the reasons don't say why.** The yard's
   earlier 5-minute levels start at 15:00:01, and the reference's minutes at 15:00:00. The yard's
   summary has 3,599 used seconds, but those quarter hours are unpaired for `few_seconds`, and the later
   ones for `other_wind`, though the wind never changed.

The owner has already settled these, which were tried again:
- A wall that isn't there gets 6.3 dB in README.md's case of a yard whose share of the sound changes.
  What's new since then is the verdict: on three dates, that case gets a margin of 0.5 and `met`.
- It got 1.6 dB from minutes that were 20 s apart, with one loud burst beside a gap.
- Anyone who can reach the server may sign up, and `bob` and `bоb`, with a Cyrillic о, are two people.

## 2027-01-09, at 0889808: no bug found

This review looked where the one above didn't.

### What was tried, on the built server
- Days and nights around 26,136 clock changes since 1970, in 598 zones, against Python's. Nothing
  panicked. They differed only on 2026-11-01 in Cuba and parts of Canada, and at one old change each in
  Bogotá and Tehran. The server's time zone data is the newer (2026f against 2025b).
- A data folder that was linked, opened twice, replaced or deleted while in use, or out of room, and
  96 flipped bits in its files. Each gave the right answer or an error. No post was acknowledged
  unless it was saved.
- 25 keys posting 90,000 one-second levels one at a time, half of them shuffled, and then a kill. Each
  average, L90 and last level was right.
- The largest study in harder shapes: hours against seconds, meters out of step, new conditions in
  each quarter hour, nothing similar, and 10,000 disturbances inside hourly levels. The reductions
  took 5 to 10 s.
- Publishing while the server was killed or stopped, the caller hung up, or the goal and surveys
  changed. Each left the old report or a whole new one.
- Paging through disturbances while deleting them, another study's cursor, misspelled and doubled
  fields, bodies near the size limit, a resident's headers, 274 keys, and README.md's example.
- One hourly level in both surveys, which gives 0.0. One of 672 pairs with 0 dB at the reference,
  which turns 10.0 into −37.7, but with a margin of 143.7 and `unsure`.

### More gaps for the owner to decide
None breaks README.md or NOTES.md. The worst is first, and the set-up is as in the review above.

8. **A night is paired with an afternoon, and a wall that isn't there gets `met`.** Traffic is posted
   once for each whole week. The yard hears the road 20 dB down, over its own steady 50 dB. On three
   earlier dates the meters run from 03:00 to 04:00, and read 50.97 at the yard and 64 at the
   reference. On three later ones they run from 15:00, and read 56.97 and 76. The reduction is 6.0, the
   margin 0.5 and the verdict `met`. Should two periods be similar when the reference differs by 12 dB?
9. **More good levels can take a verdict away.** Both meters log 15:00 to 16:00 on three dates of each
   survey, and the yard falls to 56. That's 10.0, a margin of 0.5 and `met`. Add 16:00 to 18:00 on the
   first date, at the same levels, and it has `dates_before` 1, no margin and `unsure`. So does a whole
   earlier week of levels, against an hour on each of seven later dates. Equally close quarter hours go
   to the earliest, which no document says. Should ties be spread over the dates?
10. **A stranger's study can pass for the real one.** Eve makes her own "Elm Street", with the same
    surveys and goal, and adds Ann's resident and technician by name. The resident's list has two
    studies that differ only in `id`. Ann's report says `missed`, and Eve's says `met`. No reply names
    the engineer, and the resident gets 403 on trying to leave. In the same way, 500 accounts put
    100,000 studies, or 31 MB, in Ann's list. And once Eve has added the technician, his retry of a
    disturbance in Ann's study, with its idempotency key, gets 409 `already_done` in place of its 201.
    Should people have to accept a study, or be able to leave one?
11. **A leaked password gives a study away for good.** No route changes a password or ends another
    session, and a study's engineer is fixed. Whoever has the password can issue keys, post final
    levels and publish. A forgotten one leaves nobody who can publish. Should it be changeable?
12. **Two quotas can stop a study, and are hard or impossible to clear.** A reference meter that's left
    on from 2024-05-01 is full on 2026-05-03, so its levels for October's survey get 409, as in gap 4
    but with no mistake made. And a technician's 24 posts of weather, dated between 2100 and 9900, fill
    that quota, so that real rain gets 409. Finding them to delete takes asking for 31 days at a time.
    Should weather in the future be refused, as levels are?

## What the owner decided
Gaps 1, 4, 8, 9 and 11 were mended, and README.md has their rules. The other gaps stay as built, and
README.md or NOTES.md gives each limit.

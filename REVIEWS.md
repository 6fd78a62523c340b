# Reviews

## 2027-01-09, at 90d3c4e: no bug found

### What was tried, on the built server
- 210 drawn studies against a separate model written from README.md, with mixed and out-of-step
  intervals, gaps, clashing posts, weather, disturbances and clock changes. Summaries, last levels,
  731 pairs, the unpaired reasons and 29 margins agreed. One date's night in Havana didn't, since
  the model's time zone data was older.
- Odd numbers, times, zones, names, cursors and JSON, and periods at the ends of 1970 and 9999.
  Nothing panicked.
- Strangers, residents, a demoted technician and meter keys, and repeats with an idempotency key.
- Racing posts, keys and reports. Six kills during posts lost nothing that was acknowledged, and
  saved no part of a post. With each data file cut short in turn, the server either refused to start
  or gave the same summary. Data from two older builds, with a report from before goals, opened correctly.
- The largest study, with 10,000 disturbances: the reductions took 5 s. Eight reductions and reports
  at once took 18 s while 24 meters posted, and no post waited over 0.05 s. A year's summary of
  one-second levels took 0.7 s.

### Gaps for the owner to decide
Each follows README.md or NOTES.md, so none is counted as a bug, but each could hurt a user. The
worst is first. Unless one says otherwise, the zone is UTC, the weather and traffic are steady, the
reference hears 76, the yard hears 66 before the wall, and the goal is 5 dB for half the homes.

1. **A broken meter gets a sure `met`.** A yard's microphone reads 0 dB for a quarter hour on each of
   three later dates. The reduction is 66.0, the margin 0.5, and the yard and the wall have `met`. If
   the yard stays at 66 and the reference reads 8 dB too high, it's 8.0, 0.5 and `met`. README.md says
   that the margin misses such errors, but nothing in the reply or the report warns of them. Should
   a reduction that no wall could give be flagged?
2. **Two hours of levels can count as four dates.** In each survey both meters log one hourly level
   from 23:30 on the first date, and one on the third. The yard's later ones are 58 and 58.5. It gets
   4 dates on each side, a margin of 0.6 and `met`. The same levels from 22:30 get 2 dates, no margin
   and `unsure`. Should one level, or one visit across midnight, count as two dates?
3. **Posting the day's wind brings a gust back into the results.** The yard has 15-minute levels of
   66, 80, 66 and 66, with 9 m/s reported for the second. The hour's average is 66. After 3 m/s is
   posted for the whole day, it's 74.47 with nothing excluded, and the gust's report is gone. Rain was
   made to stay for this reason. Should a strong wind stay too?
4. **Wrong levels shut out the right ones for good.** The reference's log is uploaded to a yard by
   mistake. A disturbance sets it aside, but the yard's own log for that hour still gets 409. And 366
   small posts by a meter's key, dated from 1970, fill the site's quota: after the key is ended, a real
   level still gets 409. The only way out is a new yard, or for the reference a new study. Should the
   engineer be able to remove levels?
5. **A month's Ldn can rest on one morning.** Eight hourly levels from 03:00 on May 1, four of 50 and
   four of 60, give all of May a `day_night` of 60, though 99% of its seconds are missing.
6. **Reports can give away a neighbor's quarter hour.** A report with one pair shows a resident the
   yard's later level, 58. The next, with one more pair, shows 72.08, from which the new quarter
   hour's 75 follows. A report can't be withdrawn.
7. **Meters that are a second out of step get no result, and the reasons don't say why.** The yard's
   earlier 5-minute levels start at 15:00:01, and the reference's minutes at 15:00:00. The yard's
   summary has 3,599 used seconds, but those quarter hours are unpaired for `few_seconds`, and the later
   ones for `other_wind`, though the wind never changed.

The owner has already settled these, which were tried again:
- A wall that isn't there gets 6.3 dB in README.md's case of a yard whose share of the sound changes.
  What's new since then is the verdict: on three dates, that case gets a margin of 0.5 and `met`.
- It got 1.6 dB from minutes that were 20 s apart, with one loud burst beside a gap.
- Anyone who can reach the server may sign up, and `bob` and `bоb`, with a Cyrillic о, are two people.

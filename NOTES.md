# Notes

## Rules that must always hold
1. Decibels are averaged as sound energy, so splitting a period never changes its result beyond
   rounding.
2. Used, excluded and missing seconds add up exactly to the period.
3. A drop heard equally at the reference meter is never credited to the wall. So long as the pairs
   stay the same, lowering both meters' later averages alike changes no reduction, margin or verdict.
   Where the intervals fit, a pair compares the yard and the reference over the same stretch of sound,
   whichever meter logs the longer ones. Drops are judged by quarter-hour averages, and only roughly
   where the meters are out of step.
4. A lawn mower, rain or strong wind that was reported never counts as road noise. Reported rain
   stays until its quarter hour's weather is deleted, but a later report replaces the wind.
5. Only periods with similar wind and traffic are compared, and no pair's reference levels are over
   5 dB apart. No level of over a minute is paired if it was measured in unlike or unreported winds.
6. No quarter hour is counted twice, and a survey's paired and unpaired ones add up exactly to it.
7. A yard has met or missed the goal only if it has pairs on three dates of each survey, none of them
   is beyond 30 dB either way, and its whole margin agrees. Unsure homes never decide the wall's verdict.
8. A level that a meter was told is saved is never lost, changed or counted twice, and its interval
   never changes, until the study's engineer deletes that whole interval.
9. A site's last level is one that was saved for that site, with its own start and end, and none of
   its saved levels ends later.
10. Nobody sees or changes a study beyond what its engineer allowed them. Nothing that a resident is
    told depends on a level, weather, traffic or disturbance, except through a report, and a report
    changes only when the engineer publishes.
11. Once a password is changed, neither the old one nor an earlier session works.

## Other rules that a user would notice

### Levels
- A post that contradicts a saved level or interval gets 409, and saves nothing. So a meter should send
  an interval only once it has ended. To set bad levels aside, post a disturbance over them. To make way
  for the right ones, the engineer deletes them.
- Levels that end more than 5 minutes ahead of the server's clock are refused, as are times before 1970.
- A level may be sent in quotes, as `"66.5"`.
- A level for a long interval counts for each of its seconds. So a meter that logs long intervals
  gets a coarse background level, and loses more time to each disturbance.
- Deleted levels can't be brought back, except by posting them again. A request that repeats an
  `idempotency-key` only gets its first reply again, so that post needs a new one.
- A disturbance over deleted levels excludes whatever is posted in their place.

### Weather, traffic and disturbances
- Weather and traffic are for the whole study, and a later report of traffic replaces an earlier one.
- Posting a whole day's wind replaces a gust that was reported in it, and so brings the gust's levels
  back into the results.
- Seconds with no weather report are used in summaries. A long level may reach into a quarter hour with
  no report of traffic, and still count in the others.
- A disturbance of over 366 days gets 400. Disturbances are listed in the order that they were posted,
  200 to a page.

### Results
- Results are worked out when they're asked for, so a late level, a disturbance or a deletion changes
  them. Until the surveys are set, reductions and pairs get 409.
- Ldn weights the day and the night by their whole lengths, however much of each was measured. So
  a month's total may rest on 4 hours of each. Check `seconds` before you quote it.
- A reduction is negative if the yard fell by less than the reference did.
- The closest quarter hour has the least sum of its gaps in wind speed, direction, flow and trucks, each
  as a share of what's allowed. The gap at the reference isn't one of them.
- Pairing may find fewer pairs than the most that are possible, since it never undoes one. And
  closeness comes before dates, so a date whose wind or traffic is a little further off may get none.
- A quarter hour in which longer intervals are out of step, even by a second, is unpaired for
  `few_seconds`. The other survey's may then count as `other_wind`, though the wind never changed.
- A usable quarter hour with no vehicles is never `taken`, since an empty road is like no other.
- A margin takes Student's t to two places, as a printed table has it.

### Goals and reports
- A goal can be replaced but not removed. It's shown with just the `homes` that were sent, as `{}` if
  there were none. A yard that's added later stands for 1 home.
- A goal's `homes` may be left out, but not null. Its `reduction` may be in quotes.
- Residents see a new goal in the study's settings at once, and in the report once it's published.
- A report can be replaced but not withdrawn. Each resident sees every yard in it.
- If two requests to publish overlap, the later one's report stays, and if that's done first, it's
  the reply to both.

### People and keys
- An engineer adds people by name, without asking them, and can't add a name that's an email address,
  since nothing confirms it.
- A member can't leave a study, and no reply names its engineer, so a stranger's study and report can
  pass for the real ones. Tell residents the study's `id`.
- Nothing limits how many studies someone is added to, and a change of their role in any of them can
  turn their retry with an `idempotency-key` into 409 `already_done`.
- A study has one engineer, one reference and one time zone, for good. So if its engineer forgets their
  password, nobody can publish. Studies, sites and accounts can't be deleted.
- Changing a password with a wrong `password` gets 403, and repeated guesses are slowed down. A
  `new_password` that's the same as the old is accepted, and only ends the earlier sessions.
- A site has one key at a time, so a new one ends the old.

### Quotas
- A request that would pass a quota gets 409. An engineer may have 200 studies. A study may have 24
  yards, 2,000 people, 10,000 disturbances, and 732 days' worth each of weather and traffic. A site may
  have 732 days' worth of quarter hours that have levels.
- A meter that's left on is full after two years, until the engineer deletes some of its levels.
- Weather and traffic may be dated far in the future. They count toward their quotas, and can only be
  looked for 31 days at a time.

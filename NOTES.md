# Notes

## Open questions about the spec
None. README.md has the limits of the answers that the owner has settled.

## Rules that must always hold
1. Decibels are averaged as sound energy, so splitting a period never changes its result beyond
   rounding.
2. Used, excluded and missing seconds add up exactly to the period.
3. A drop heard equally at the reference meter is never credited to the wall, whichever meter logs
   the longer intervals. Where the intervals fit, a pair compares the yard and the reference over the
   same stretch of sound. Drops are judged by quarter-hour averages, and only roughly where the
   meters are out of step.
4. A lawn mower, rain or strong wind that was reported never counts as road noise. Reported rain
   stays until its quarter hour's weather is deleted, but a later report replaces the wind.
5. Only periods with similar wind and traffic are compared, and none is counted twice. No pair's
   reference levels are over 5 dB apart. No level of over a minute is paired if it was measured in
   unlike or unreported winds.
6. A level that a meter was told is saved is never lost, changed or counted twice, and its interval
   never changes, until the study's engineer deletes that whole interval.
7. Nobody sees or changes a study beyond what its engineer allowed them.
8. Nothing that a resident is told depends on a level, weather, traffic or disturbance, except
   through a report, and a report changes only when the engineer publishes.
9. A yard has met or missed the goal only if it has pairs on three dates of each survey, none of them
   is beyond 30 dB either way, and its whole margin agrees. Unsure homes never decide the wall's verdict.
10. Lowering both meters' later averages alike changes no reduction, margin or verdict, so long as
    the pairs stay the same.
11. A survey's paired and unpaired quarter hours add up exactly to it.
12. A site's last level is one that was saved for that site, with its own start and end, and none of
    its saved levels ends later.
13. Once a password is changed, neither the old one nor an earlier session works.

## Other rules that a user would notice
- A post can't replace a saved level. Sending the same one again is harmless, and a post that gives
  any saved second another level, or an interval with another start or length, gets 409 and saves
  nothing. So a meter should send an interval only once it has ended. To set bad levels aside, post
  a disturbance over them. To make way for the right ones, the engineer deletes them.
- Deleted levels can't be brought back, except by posting them again. A request that repeats an
  `idempotency-key` only gets its first reply again, so that post needs a new one.
- Deleting levels leaves the disturbances over them, which then exclude whatever is posted there.
- Levels that end more than 5 minutes ahead of the server's clock are refused, as are times before 1970.
- A level for a long interval counts for each of its seconds. So a meter that logs long intervals
  gets a coarse background level, and loses more time to each disturbance.
- A later report of wind or traffic replaces an earlier one, even a strong wind. Weather and traffic
  are for the whole study.
- Seconds with no weather report are used in summaries, but their quarter hour is never paired. A
  long level may reach into a quarter hour with no report of traffic, and still count in the others.
- Results are worked out when they're asked for, so a late level, a disturbance or a deletion changes
  them. A report stays as it was, and can be replaced but not withdrawn. Each resident sees every yard
  in it.
- If two requests to publish overlap, the later one's report stays, and if that's done first, it's
  the reply to both.
- Ldn weights the day and the night by their whole lengths, however much of each was measured. So
  a month's total may rest on 4 hours of each. Check `seconds` before you quote it.
- A reduction is negative if the yard fell by less than the reference did.
- The closest quarter hour has the least sum of its gaps in wind speed, direction, flow and trucks, each
  as a share of what's allowed. The gap at the reference isn't one of them.
- Pairing may find fewer pairs than the most that are possible, since it never undoes one. And
  closeness comes before dates, so a date whose wind or traffic is a little further off may get none.
- A goal can be replaced but not removed. It's shown with just the `homes` that were sent, as `{}` if
  there were none. A yard that's added later stands for 1 home.
- A goal's `homes` may be left out, but not null. Its `reduction` may be in quotes, as a level may.
- Residents see a new goal in the study's settings at once, and in the report once it's published.
- A margin takes Student's t to two places, as a printed table has it. The reductions that leave out
  a date aren't rounded at all.
- A quarter hour with rain or strong wind is unpaired for `few_seconds`, if its traffic is reported.
  So is one in which longer intervals are out of step, even by a second, and the other survey's may
  then count as `other_wind`. A usable one with no vehicles is never `taken`, since an empty road is
  like no other.
- Until the surveys are set, reductions and pairs get 409.
- An engineer adds people by name, without asking them, and can't add a name that's an email address,
  since nothing confirms it. A member can't leave a study, and no reply names its engineer, so a
  stranger's study and report can pass for the real ones. Tell residents the study's `id`. Nothing
  limits how many studies someone is added to, and a change of their role in any of them can turn
  their retry with an `idempotency-key` into 409 `already_done`.
- A study has one engineer, one reference and one time zone, for good. Studies, sites and accounts
  can't be deleted.
- Changing a password with a wrong `password` gets 403, and repeated guesses are slowed down. A
  `new_password` that's the same as the old is accepted, and only ends the earlier sessions.
- A site has one key at a time, so a new one ends the old.
- A disturbance of over 366 days gets 400.
- Quotas, which give 409: 200 studies for an engineer. For a study, 24 yards, 2,000 people, 10,000
  disturbances, and 732 days' worth each of weather and traffic. For a site,
  732 days' worth of quarter hours that have levels.
- A meter that's left on is full after two years, until the engineer deletes some of its levels.
  Weather and traffic may be dated far in the future. They count toward their quotas, and can only be
  looked for 31 days at a time.

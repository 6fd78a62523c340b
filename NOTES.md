# Notes

## Open questions about the spec
- **What if the meters are out of step?** Their levels can't settle the answer. Intervals of a minute
  or less have to give a reduction, so they're compared second by second, and rule 3 holds for them
  only roughly. Longer ones are left out, even an hour that's a second off the other meter's minutes.
  README.md gives both limits.
- **Who reports traffic?** The spec pairs periods by traffic, but names no source for it. Here
  technicians post counts. It isn't guessed from the reference meter, since that would pair away the
  very drops that the reference is there to show.
- **How similar is "similar", and what weather spoils a reading?** The spec gives no figures. Those
  in README.md are our choice, and an acoustician should check them against the agency's standard.
- **How do many pairs make one reduction?** Agencies often take the plain mean of each pair's
  decibels. The spec says that decibels are averaged as energy, so we do that, and loud periods count
  for more. Each pair is corrected by the reference first, or rule 3 wouldn't hold.
- **What may residents see?** A yard's levels show when someone is home, so residents get only the
  reductions, though for every yard in the study. Nothing is public.

## Rules that must always hold
1. Decibels are averaged as sound energy, so splitting a period never changes its result beyond
   rounding.
2. Used, excluded and missing seconds add up exactly to the period.
3. A drop heard equally at the reference meter is never credited to the wall, whichever meter logs
   the longer intervals. Where the intervals fit, a pair compares the yard and the reference over the
   same stretch of sound.
4. A lawn mower, rain or strong wind that was reported never counts as road noise.
5. Only periods with similar wind and traffic are compared, and none is counted twice.
6. A level that a meter was told is saved is never lost, changed or counted twice.
7. Nobody sees or changes a study beyond what its engineer allowed them.

## Other rules that a user would notice
- A saved level is final. Sending the same one again is harmless, and a post that gives any
  saved second another level, or an interval with another start, gets 409 and saves nothing. The
  same level from the same start is taken for a longer interval too, and lengthens the saved one. To
  set bad levels aside, post a disturbance over them.
- Levels that end more than 5 minutes ahead of the server's clock are refused, as are times before 1970.
- A level for a long interval counts for each of its seconds. So a meter that logs long intervals
  gets a coarse background level, and loses more time to each disturbance.
- A later report of weather or traffic replaces an earlier one. Both are for the whole study.
- Seconds with no weather report are used in summaries, but their quarter hour is never paired. A
  quarter hour is paired by its own wind and traffic, even if its levels are averages over an interval
  that reaches into other conditions, or unreported ones.
- Results are worked out when they're asked for, so a late level or disturbance changes them.
- Ldn weights the day and the night by their whole lengths, however much of each was measured. It's
  null if either has no used second. Check `seconds` before you quote it.
- A reduction is negative if the yard fell by less than the reference did.
- Pairing may find fewer pairs than the most that are possible, since it never undoes one.
- Until the surveys are set, reductions and pairs get 409.
- Anyone may sign up and create a study. An engineer adds people by name, without asking them, and
  can't add a name that's an email address, since nothing confirms it.
- A study has one engineer, one reference and one time zone, for good. Studies, sites and accounts
  can't be deleted.
- A site has one key at a time, so a new one ends the old.
- A disturbance of over 366 days gets 400.
- Quotas, which give 409: 200 studies for an engineer. For a study, 24 yards, 2,000 people, 10,000
  disturbances, and 732 days' worth each of weather and traffic. For a site,
  732 days' worth of quarter hours that have levels.

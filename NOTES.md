# Notes

## Open questions about the spec
The first two can credit a wall that isn't there, with no warning.

- **What if the meters are out of step?** Their levels can't settle the answer. Intervals of a minute
  or less have to give a reduction, so they're compared second by second, and rule 3 holds for them
  only roughly. With minutes that are 20 s apart, ten seconds of 100 dB in a minute that the reference
  missed give an hour's survey of a 76 dB road 1.8 dB. We could also leave out the minute beside each
  gap, or say in the reply that the meters were out of step. Longer intervals are left out, even an
  hour that's a second off the other meter's minutes.
- **Does rule 3 mean a quarter hour's averages, or each second?** We take it as the averages. The two
  differ if the yard's share of the sound changes within the quarter hour. Say the yard hears 70 and
  then 55 while the reference hears 76, and later the first half is 10 dB quieter at both. The wall
  gets 6.3 dB. Correcting each second would stop that, but would no longer compare energy averages.
- **Who may sign up?** Today, anyone who can reach the server. No quota covers the whole server.
  About 150 KB of posts fill 35 MB of disk at one site, and an account may have 5,000 sites. Nothing
  confirms who has a name, and two can look alike, so an engineer could add the wrong person. Sign-up
  could be by invitation.
- **Who reports traffic?** The spec pairs periods by traffic, but names no source for it. Here
  technicians post counts. It isn't guessed from the reference meter, since that would pair away the
  very drops that the reference is there to show.
- **How similar is "similar", and what weather spoils a reading?** The spec gives no figures. Those
  in README.md are our choice, and an acoustician should check them against the agency's standard.
- **How do many pairs make one reduction?** Agencies often take the plain mean of each pair's
  decibels. The spec says that decibels are averaged as energy, so we do that, and loud periods count
  for more. Each pair is corrected by the reference first, or rule 3 wouldn't hold.

## Rules that must always hold
1. Decibels are averaged as sound energy, so splitting a period never changes its result beyond
   rounding.
2. Used, excluded and missing seconds add up exactly to the period.
3. A drop heard equally at the reference meter is never credited to the wall, whichever meter logs
   the longer intervals. Where the intervals fit, a pair compares the yard and the reference over the
   same stretch of sound.
4. A lawn mower, rain or strong wind that was reported never counts as road noise. Reported rain
   stays until its quarter hour's weather is deleted.
5. Only periods with similar wind and traffic are compared, and none is counted twice. No level of
   over a minute is paired if it was measured in unlike or unreported winds.
6. A level that a meter was told is saved is never lost, changed or counted twice, and its interval
   never changes.
7. Nobody sees or changes a study beyond what its engineer allowed them.
8. Nothing that a resident is told depends on a level, weather, traffic or disturbance, except
   through a report, and a report changes only when the engineer publishes.

## Other rules that a user would notice
- A saved level is final. Sending the same one again is harmless, and a post that gives any
  saved second another level, or an interval with another start or length, gets 409 and saves
  nothing. So a meter should send an interval only once it has ended. To set bad levels aside, post
  a disturbance over them.
- Levels that end more than 5 minutes ahead of the server's clock are refused, as are times before 1970.
- A level for a long interval counts for each of its seconds. So a meter that logs long intervals
  gets a coarse background level, and loses more time to each disturbance.
- A later report of wind or traffic replaces an earlier one, even a strong wind. Weather and traffic
  are for the whole study.
- Seconds with no weather report are used in summaries, but their quarter hour is never paired. A
  long level may reach into a quarter hour with no report of traffic, and still count in the others.
- Results are worked out when they're asked for, so a late level or disturbance changes them. A
  report stays as it was, and can be replaced but not withdrawn. Each resident sees every yard in it.
- A report's time is when the engineer asked for it. If two requests overlap, the later one's report
  stays, and if that's done first, it's the reply to both.
- Ldn weights the day and the night by their whole lengths, however much of each was measured. So
  a month's total may rest on 4 hours of each. Check `seconds` before you quote it.
- A reduction is negative if the yard fell by less than the reference did.
- Pairing may find fewer pairs than the most that are possible, since it never undoes one.
- Until the surveys are set, reductions and pairs get 409.
- Anyone may sign up and create a study. An engineer adds people by name, without asking them, and
  can't add a name that's an email address, since nothing confirms it.
- A study has one engineer, one reference and one time zone, for good. Studies, sites and accounts
  can't be deleted.
- A site has one key at a time, so a new one ends the old.
- A disturbance of over 366 days gets 400.
- Quotas, which give 409: 200 studies for an engineer. For a study, 24 yards, 2,000 people, 10,000
  disturbances, and 732 days' worth each of weather and traffic. For a site,
  732 days' worth of quarter hours that have levels.

# Did the Barrier Help

This HTTP service tells a highway engineer whether a new noise wall made the nearby yards quieter, and
whether it met its design goal. It also summarizes the sound at each place where a meter stands.

Meters post sound levels, and technicians post the weather, the traffic and disturbances such as lawn
mowers. The service compares like periods from before and after the wall was built. The engineer then
publishes the results for the residents to read.

## The words that it uses

- A **study** holds the measurements for one wall. Whoever creates it is its **engineer**.
- A **site** is a place where a meter stands. Each study has some **yards** behind the wall, and one
  **reference** that the wall doesn't shield. The reference shows how the road's own noise changed.
- A **level** is a meter's average, in decibels (dB), over one **interval** of a second to an hour.
- A **survey** is a period of measuring, up to 31 days long. A study has one from before the wall was
  built, and one from after.
- A **pair** is a quarter hour from each survey, in which the wind, the traffic and the level at the
  reference were similar. Only pairs are compared.
- A yard's **reduction** is how much quieter the wall made it. That's the yard's drop over its pairs,
  less the drop that the reference heard too.
- The **margin** is how far the true reduction may be from that figure, in either direction. It takes
  pairs on three dates of each survey.
- The **goal** is the reduction that the wall should give, and the share of homes that should get it.
- A **verdict** says whether a yard, or the whole wall, has `met` the goal or `missed` it. It's `unsure`
  if the measurements can't tell, as when the margin reaches to both sides of the goal.
- A **report** is a copy of the results that the engineer has published. It's all that residents see
  of the measurements.

## Run it

Build the server and start it:

    stet build
    tmp/main

It listens on 127.0.0.1:8080 and saves its data in data/. The variables `HOST`, `PORT` and `DATA` change
those.

Then paste this into another shell. It signs up an engineer, measures one yard for an hour on three
dates before the wall and three after, and publishes a report. It needs curl 7.82 or later, and a server
on which nobody has the name `ann` yet.

```sh
field() { sed "s/.*\"$1\":\"\([^\"]*\)\".*/\1/"; }
api() { route=$1; shift; curl -s "127.0.0.1:8080$route" -H "Authorization: Bearer $token" "$@"; }

token=$(curl -s 127.0.0.1:8080/join --json '{"name":"ann","password":"a long password"}' | field token)
study=/studies/$(api /studies --json '{"name":"Elm Street","time_zone":"America/Chicago"}' | field id)
yard=$(api $study/sites --json '{"name":"12 Elm"}' | field id)

api $study/surveys -X PUT --json '{
  "before": {"from":"2026-05-01T00:00:00Z", "to":"2026-05-08T00:00:00Z"},
  "after":  {"from":"2026-10-01T00:00:00Z", "to":"2026-10-08T00:00:00Z"}}'
api $study/goal -X PUT --json '{"reduction":7,"percent":50}' > /dev/null

measure() {
  day=$1 at_yard=$2 at_reference=$3
  hour='"from":"'$day'T15:00:00Z","to":"'$day'T16:00:00Z"'
  series='"start":"'$day'T15:00:00Z","seconds_each":3600'
  api $study/weather --json '{'$hour',"wind_speed":2.5,"wind_from":270,"rain":false}'
  api $study/traffic --json '{'$hour',"vehicles_per_hour":4200,"truck_percent":12}'
  api $study/sites/$yard/levels --json '{'$series',"levels":['$at_yard']}'
  api $study/sites/reference/levels --json '{'$series',"levels":['$at_reference']}'
}
measure 2026-05-01 70 80
measure 2026-05-02 70 80
measure 2026-05-03 70 80
measure 2026-10-01 59.8 78
measure 2026-10-02 60 78
measure 2026-10-03 60.2 78

api $study/report -X POST
```

It prints the report, on one line and with its own time and id:

```json
{"published":"…",
 "surveys":{"before":{"from":"2026-05-01T00:00:00Z","to":"2026-05-08T00:00:00Z"},
            "after":{"from":"2026-10-01T00:00:00Z","to":"2026-10-08T00:00:00Z"}},
 "yards":[{"site":"…","name":"12 Elm","usable_before":12,"usable_after":12,"pairs":12,
           "effect":{"reduction":8.0,"before":70.00,"after":60.00,"adjusted_after":62.00,
                     "least":7.80,"most":8.20},
           "dates_before":3,"dates_after":3,"margin":0.7,"verdict":"met"}],
 "goal":{"reduction":7.0,"percent":50,"homes":{}},
 "wall":{"met":1,"missed":0,"unsure":0,"verdict":"met"}}
```

The yard fell by 10 dB and the reference by 2, so the wall's reduction is 8. The dates differ a little,
which gives a margin of 0.7. Even 7.3 reaches the goal of 7, so the yard has met it. The goal asks that
of half the homes, and this is the only one, so the wall has met it too.

Anyone whom the engineer adds to the study can now read that report, as `api $study/report` does.
`api $study/reductions` gives the results as they stand, and doesn't publish them.

**Whoever runs the service must limit who can reach it,** since anyone who can may sign up and create
studies. No quota covers the whole server: about 150 KB of posts fill 35 MB of disk at one site, and
an account may have 5,000 sites. Nothing confirms who has a name, and two can look alike, so an
engineer should check a name before adding it.

## Routes

`POST /join` and `POST /login` take a `name` and a `password`, and return a bearer `token`.
`POST /logout` ends it. `POST /password` takes your current `password`, even just after logging in,
and a `new_password`, under the rules for joining. It ends all of your earlier sessions, and returns a
new `token`. **Meters' keys keep working, so replace them after a leak,** and check each study's people.
**A forgotten password can't be recovered.**

`POST /studies` takes a `name` and an IANA `time_zone`, and makes you that study's engineer.
`GET /studies` lists the studies that you're in.

The rest begin with `/studies/:study`. The roles are `resident`, `designer`, `technician` and the
engineer, and each may do all that those before it may.

| Route | Least role | What it does |
|-|-|-|
| `GET` the study itself | resident | Returns the study's settings, with its `goal` or null |
| `GET /sites` | resident | Returns the `id` and `name` of each yard, and then of the site `reference`. Everyone but a resident also gets each one's `last_level` |
| `GET /report` | resident | Returns the last report: when it was `published`, and its `surveys`, `goal`, `wall` and `yards` as they were then. It gives 409 if there's none. One from before there were goals has null for `goal` and `wall`, and for each yard's dates, `margin` and `verdict` |
| `GET /reductions` | designer | Returns the `goal`, the verdict on the `wall`, and each yard's reduction, average levels, `margin` and `verdict`. `effect` is null if it has no pairs |
| `GET /sites/:site/pairs` | designer | Returns the `pairs` behind a yard's result, and why the rest are `unpaired` |
| `GET /sites/:site/summary?from&to` | designer | Returns `average`, `background` and `seconds`, for up to 366 days |
| `GET /sites/:site/days?first&last` | designer | Returns `day`, `night` and `day_night` for each of up to 31 dates, and in total |
| `GET /conditions?from&to` | designer | Returns each quarter hour's weather and traffic |
| `GET /disturbances?cursor` | designer | Returns a page of them, and the `next` cursor |
| `POST /sites/:site/levels` | technician, or the site's key | Takes `start`, `seconds_each` (1 to 3,600) and `levels`, with null for a gap, for up to 2 days |
| `POST /weather` | technician | Takes `from`, `to`, `wind_speed` (m/s, such as 2.5), `wind_from` (degrees) and `rain` |
| `POST /traffic` | technician | Takes `from`, `to`, `vehicles_per_hour` and `truck_percent` |
| `DELETE /weather?from&to`, `DELETE /traffic?from&to` | technician | Removes what was reported for the period |
| `POST /disturbances` | technician | Takes `from`, `to`, `cause` and `site`. Leave `site` out if every meter heard it |
| `DELETE /disturbances/:id` | technician | Removes it, so that it no longer excludes any levels |
| `DELETE /sites/:site/levels?from&to` | engineer | Removes the whole of each interval that begins in the period, of up to 31 days, as if it had never been saved. It gives 204 even if there's none. A published report stays as it was |
| `POST /sites` | engineer | Adds a yard, and takes its `name` |
| `PUT /surveys` | engineer | Takes `before` and `after`, each with `from` and `to` |
| `PUT /goal` | engineer | Takes `reduction` (0.1 to 30 dB, in tenths), `percent` (1 to 100) and optionally `homes`, from a yard's id to the homes that it stands for (0 to 1,000, or 1 if it isn't listed). Replaces the goal, and returns it |
| `POST /report` | engineer | Takes no body. Saves the reductions as they stand, in place of any earlier report, and returns the new one. It gives 409 until the surveys are set |
| `POST /sites/:site/key` | engineer | Returns a new bearer `key` for the meter. Takes your `password`, unless you've just logged in |
| `DELETE /sites/:site/key` | engineer | Ends the meter's key |
| `GET /people`, `POST /people`, `DELETE /people/:id` | engineer | Lists, adds and removes people. Adding one takes their `name` and `role` |

Levels are A-weighted decibels from 0 to 140, with up to two places. Times are RFC 3339 in whole
seconds (write `+` as `%2B` in a query), and a period has its `from` but not its `to`. Weather,
traffic and surveys go by whole quarter hours, and up to 31 days at a time.

## How the results are worked out

- **Seconds.** One with no level is *missing*. One with a level is *excluded* during a disturbance at
  that site, rain, or wind over 5 m/s, and so is the rest of any meter's interval that one of those
  touches. The others are *used*.
- **Rain.** A later report of weather replaces a quarter hour's wind, but its rain stays. To take back
  rain that was reported by mistake, `DELETE /weather` for those quarter hours, and post their wind
  again with `rain` false.
- **`average`** is Leq, the energy average of the used seconds. **`background`** is L90, the highest
  level that 90% of them reach.
- **`last_level`** shows which meters have stopped, or are reading nonsense. It has the `from`, `to`
  and `level` of the site's latest interval that has a level, or is null if there's none. Latest goes
  by when the sound was measured, and not by when it was posted. It's the meter's whole interval as it
  was sent, even if that's excluded or outside the surveys. A resident's list has no such field.
- **Days** run from 07:00 to 22:00 by the study's clocks, and the rest of a date is its night.
  **`day_night`** is Ldn, in which the night counts 10 dB louder. It's null unless at least 4 hours
  (14,400 seconds) of day and 4 of night are used. The same amounts apply to a date and to the total.
- **Intervals that fit.** Where one meter's interval is exactly made up of the other's, the yard and
  the reference are compared over all of it, even if it reaches outside the quarter hour or the
  survey. For each of its seconds, each meter's level is its energy average over that interval. They
  *count* only if every one is used at both meters. So a pair's levels may differ from a summary's.
- **Wind during a long interval.** Such an interval of over 60 seconds counts only if every quarter
  hour that it touches has reported weather, even outside the survey, and every two of those winds
  are similar, as below. Otherwise none of it counts, even if both meters log the same intervals.
  This doesn't affect summaries.
- **Intervals that are out of step.** Any other second counts, at each meter's own level, if both
  meters used it and both of its intervals are 60 seconds or less. That has two limits:
  - A meter that logs longer intervals gets no reduction unless they begin and end where the other
    meter's do. An hourly level from 15:00:20 is left out beside minutes that start on the minute.
  - Short intervals that are out of step don't hold quite the same sound. A loud one within a minute
    of a gap, an exclusion or a quarter hour's edge can weigh more at one meter than at the other.
    That can move a pair either way, so start the meters in step. With minutes that are 20 s apart,
    ten seconds of 100 dB in a minute that the reference missed give a wall that isn't there 1.8 dB,
    in an hour's survey of a 76 dB road.
- **A quarter hour is usable** if its weather and traffic are known, and at least 675 of its seconds
  count. The yard and the reference are averaged over just those seconds. Traffic is what technicians
  post, and is never guessed from the reference meter.
- **Two are similar** if their wind speeds are within 1 m/s, their directions within 30° (unless both
  speeds are at most 1 m/s), their shares of trucks within 5 points, the smaller flow is at
  least 80% of the larger and isn't 0, and their reference levels, as pairs show them, are at most
  5 dB apart. Each goes by its own wind and traffic. A longer level may have the sound of other
  traffic too, which the reference corrects for.

  **The neighborhood's own noise can still move a pair by up to 5 dB.** It doesn't follow the road, so
  where it drowns the road out, a rise at the reference is credited to the wall, and a drop counts
  against it.
- **Pairing** goes in rounds, so that the pairs spread over the dates. Each later date's first usable
  quarter hour chooses, in date order, then each date's second, and so on. It gets the similar earlier
  one that's free, and closest in wind and traffic. A tie goes to the earlier survey's date with the
  fewest pairs so far, and then to the earliest quarter hour. Dates go by the study's clocks, and
  pairs are listed in the order of their later times.
- **`unpaired`** has `before` and `after`. Each counts that survey's unpaired quarter hours, under the
  first of these that applies:
  - `no_weather`, then `no_traffic`: none is reported.
  - `few_seconds`: under 675 seconds count, as in rain.
  - `other_wind`: no usable quarter hour of the other survey has similar wind.
  - `other_traffic`: none has both similar wind and similar traffic.
  - `other_reference`: none with similar wind and traffic is within 5 dB at the reference.
  - `taken`: those that are similar were paired with others.
- **The reduction.** In each pair, the reference's drop is added back to the yard's later level. The
  energy average of those is `adjusted_after`, and `reduction` is `before` less that, to a tenth.
  `least` and `most` are the worst and the best single pair.
  Loud pairs count for more than in the plain mean of decibels that agencies often take.
- **Equal drops** are judged by a quarter hour's averages, and not by each second. The two differ if
  the yard's share of the sound changes within it. Say the yard hears 70 and then 55 while the
  reference hears 76, and later the first half is 10 dB quieter at both. The wall gets 6.3 dB. If
  that happens on three dates, its margin is only 0.5, so it can meet a goal.
- **The margin** says how sure a reduction is: the true one should be within that many decibels of it,
  95 times in 100. One day's pairs share their errors, so it goes by dates and not by pairs.
  `dates_before` and `dates_after` count the dates, by the study's clocks, on which the yard's paired
  quarter hours begin. One pair is enough for a date to count. `margin` is null if either count is
  under 3. Otherwise:
  1. For each of a survey's n dates, the reduction is worked out without that date's pairs. Nothing is
     paired again, or rounded.
  2. That survey's variance is (n − 1)/n times the sum of those n reductions' squared differences from
     their plain mean.
  3. The square root of the two variances' sum is multiplied by Student's two-sided 95% t. Its degrees
     of freedom are the smaller count less 1, so t is 4.30 for 3 dates, and 2.45 for 7.
  4. That's rounded to the nearest tenth. No margin is under 0.5, since meters are no better.

  **The margin misses errors that last a whole survey,** such as a miscalibrated meter or the
  neighborhood's own noise. It only sees how the dates differ from each other.
- **A yard's `verdict`** goes by its reduction and margin as shown. It's `met` if the reduction less the
  margin is at least the goal, and `missed` if their sum is under the goal. Otherwise, or with no
  margin, it's `unsure`.

  It's also `unsure` if `most` is over 30 dB or `least` is under −30, since no wall does that, though
  its figures are still shown. Suspect a meter: find such pairs in `GET /sites/:site/pairs`, and set
  them aside with a disturbance. **Smaller faults in a meter go unnoticed.**
- **`wall`** has the numbers of homes `met`, `missed` and `unsure`, and a `verdict`. That's `met` if the
  met homes are at least `percent` of all homes, and `missed` if the met and unsure together are under
  it. Otherwise, or with no homes, it's `unsure`. With no goal, `goal`, `wall` and each yard's `verdict`
  are null.

The figures for similar conditions and for weather that spoils a level are this service's own, and
aren't from an agency's standard. Its time zones' rules are built in, and may differ from another
source's for a few dates. NOTES.md has the quotas, and the smaller rules that a user would notice.

## What's proved, and what's only tested

A rule that's **proved** holds for every input, and `stet prove` checks it. One that's **only tested**
held in the examples, random studies and simulated faults that `stet test --scripts` tries.

All of the proofs have these limits:
- They're about what's saved. It's only tested that weather, traffic, disturbances, surveys and goals
  are saved as they were sent, and that a `DELETE` of one removes just what it names.
- They cover the steps that save or delete levels and work out results. It's only tested that each
  route gives those steps the real caller and what was asked for, and sends back their answer.
- Turning decibels into energy and back is only tested, and every average depends on it.
- They say what an answer is if there is one, and not that it comes, or how soon. They trust the store
  to give back what was saved.

### Levels

**Proved**
- Saving a post keeps every saved level, adds each new one at its own site and seconds, and changes
  nothing else.
- A post is refused if it gives a saved second another level, or a saved interval another start or
  length.
- No route changes a second's saved level, and only the study's engineer removes one. The server also
  checks that on every change.
- No route moves the start or the end of a saved level's interval, or removes just a part of one. Of a
  study's routes, only deleting levels removes any.
- Deleting levels removes each of that site's intervals that begins in the period, and changes nothing
  else.
- No route saves an interval that's over an hour or has more than one level, or a survey that isn't in
  whole quarter hours. The proofs about last levels and results rely on this, and nothing checks it
  of data that an older version saved.
- A listed site's last level is one that was saved for that site, with its own start and end, and none
  of its saved levels ends later. It's null only if the site has no levels, and left out only for a
  resident.

**Only tested**
- A good post, or an exact repeat, is accepted.
- Deleting levels makes room in the quota.
- Every site is listed, and in order.

### Summaries

**Proved**
- A second is used, at its saved level, exactly if it has one and no saved disturbance at its site,
  rain or wind over 5 m/s touches its interval.
- No route clears a quarter hour's rain, except by removing its weather. The server also checks that on
  every change. A strong wind has no such rule, since a later report replaces it.
- A summary's counts and energy add up those seconds, each once, so its parts add up to exactly the
  whole wherever it's cut. Its used, excluded and missing seconds add up to its period.
- A date or a total has an Ldn exactly if it shows 4 used hours of day and 4 of night.

**Only tested**
- L90 and Ldn have the right values.
- Days begin and end at the right times.

### Pairs and reductions

**Proved**
- A quarter hour is usable exactly if its weather and traffic are saved and 675 of its seconds count,
  as above. So one with rain or strong wind never is.
- Its two levels are from the same seconds, each just once, at each meter's average over the stretch
  that's compared, apart from rounding. That holds across midnight and past a survey's ends.
- No level of over a minute, at either meter, counts if it was measured in unlike or unreported winds.
- The meters are compared over the same stretches whichever logs the longer intervals, and a second
  counts only if both used it. Meters that are out of step may differ by less than a minute of sound
  at each end of a stretch.
- Each yard's result is from all of its usable quarter hours in the two surveys and no others, each
  with its own weather, traffic and levels. Paired ones are similar as above, so no pair's reference
  levels are over 5 dB apart. None is paired twice, and no two that are similar are both left out.
- In the pairing step, the later quarter hours that get a pair choose in rounds, and each gets the
  closest similar earlier one that's free.
- A pair's reduction is the yard's drop less the reference's. If those are equal in every pair, the
  yard's reduction is 0. Lowering both meters' later averages alike never changes a yard's reduction,
  so long as the pairs stay the same.
- A survey's paired and unpaired quarter hours add up exactly to it.

**Only tested**
- The pairs are averaged into the right `effect`, so the size of a yard's reduction is right. The tests
  use random roads, meters and weather, and walls whose true drop is known.
- Closeness is scored as NOTES.md says, and a tie goes to the right quarter hour.
- The pairing step is given the right dates, and the results list the very pairs that it chose.
- Each unpaired quarter hour counts under the right reason.
- Every yard is listed once.

**What these rules don't prevent**
- They're about whole quarter hours. A wall that isn't there can still get decibels if the meters are
  out of step, or if the yard's share of the sound changes within a quarter hour, as above, or between
  winds that count as similar.
- One hourly level can be in four pairs, or on both sides of a pair if it reaches into both surveys.

### Margins and verdicts

**Proved**
- A yard's two counts of dates are those on which its own paired quarter hours begin, by the study's
  clocks. It has a margin exactly if both are 3 or more, and no margin is under 0.5.
- Each yard's verdict follows from its effect and margin as shown and the study's goal, as above. So
  it has met or missed the goal only if it has those dates, none of its pairs is beyond 30 dB either
  way, and its whole margin agrees.
- `wall` counts each listed yard's homes once, under that yard's verdict, and its own verdict follows
  as above. If that's `met` or `missed`, it would be the same however the unsure homes turned out.
- Lowering both meters' later averages alike, in any of a yard's pairs, changes neither its margin nor
  its verdict, so long as the pairs stay the same.

**Only tested**
- The margin has the right value, and so does each entry in the table of Student's t.
- In random studies, the margin holds the true reduction at least 95 times in 100.

**What these rules don't prevent**
- Three dates needn't be three visits, since one that crosses midnight counts as two. Two hourly levels
  in each survey, each from 23:30, are enough for a verdict.

### Who sees and changes what

**Proved**
- On each route of a study, a stranger gets the 404 that a made-up study does, and too low a role gets
  one and the same 403, whatever is saved. The one exception is a key that posts its own site's
  levels. A new route fails the proof until it's listed in src/privacy.stet.
- Nothing that a resident reads depends on any level, weather, traffic or disturbance, except through
  the saved report. That includes the list of sites.
- A study's settings, its sites' ids and names, and a resident's list of them don't depend on who else
  is in it.
- Of a study's routes, only publishing changes a report, and only that study's.
- The results that are worked out for a report follow the proved rules above, for the study's own
  surveys and goal. Reading a report gives the yards, the goal and the wall that were saved.
- Only the right roles change a study's settings, people, sites, weather, traffic, disturbances and
  report, by any route. The server also checks that on every change.

**Only tested**
- Signing in works, and each role is let in where it should be.
- Changing a password ends the old one and every earlier session.
- Keys are issued and ended as above, and a key works on no other route.
- Publishing saves the results that it worked out, and the later of two requests wins.

**What these rules don't prevent**
- A report doesn't hide every level. One with a single pair, or one more than the last report, gives
  away that pair's levels.

### Quotas, faults and speed

None of this is proved.

**Only tested**
- The server checks the quotas in NOTES.md on every change, and each is tested at its exact limit.
- Posts, deletions and reports give the right answers when they race, and the saved levels stay whole
  through crashes and disk faults.
- The built server handles the largest study, which has 24 yards and two 31-day surveys of one-second
  levels. test/largest.stet runs it, opens its report 100 times at once, fills the two-year quotas, lists
  the sites while one of them is full, and deletes 31 days of its levels.

**Measured by hand**
- The largest study's reductions take 4 to 10 s, by the machine, and so does publishing them.
- With two years of levels at each of 25 sites, the list of sites takes under 0.05 s.
- Deleting 31 days of a site's levels takes about 0.3 s.

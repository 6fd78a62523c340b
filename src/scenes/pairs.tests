// Which quarter hours are paired.
import server/scenarios
import /src/main { with_server }
import ./helpers/fixture { goal_of, new_study }
import ./helpers/replies { starts_in, wall_in, yard_in }
import ./helpers/times { one_week, time_after }

with scenarios

test "a night isn't paired with an afternoon, though the same traffic is posted for both" {
  with_server(() => {
    study = new_study(time_zone: "UTC", surveys: one_week)
    yard = study.add_yard()
    expect study.set_goal(goal_of("5")).status() == 200
    for date in 1..=3 {
      study.log_both(yard, "2026-05-0{date}T03:00:00Z", 1h, "50.97", at_reference: "64")
      study.log_both(yard, "2026-10-0{date}T15:00:00Z", 1h, "56.97")
    }

    reply = study.get("/reductions")
    shown = yard_in(reply)
    expect shown.usable == (12, 12) and shown.pairs == 0 and shown.reduction == "null"
    expect shown.verdict == "unsure" and wall_in(reply).verdict == "unsure"
    for side in ["before", "after"] {
      expect study.get("/sites/{yard}/pairs").json_at("unpaired.{side}")
        == `{"no_weather":0,"no_traffic":0,"few_seconds":660,"other_wind":0,"other_traffic":0,`
          + `"other_reference":12,"taken":0}`
    }
  })
}

test "a pair's reference levels may be 5 dB apart, but no more" {
  (level, at_reference, pairs) =
    each(("53", "71", 1), ("63", "81", 1), ("53", "70.99", 0), ("63", "81.01", 0), ("58", "0", 0))
  with_server(() => {
    study = new_study(time_zone: "UTC", surveys: one_week)
    yard = study.add_yard()
    study.log_both(yard, "2026-05-01T15:00:00Z", 15m, "66")
    study.log_both(yard, "2026-10-01T15:00:00Z", 15m, level, at_reference)

    shown = yard_in(study.get("/reductions"))
    expect shown.usable == (1, 1) and shown.pairs == pairs
    if pairs == 1 { expect shown.reduction == "8.0" }
  })
}

test "a quarter hour that's unlike at the reference is passed over for one that's like" {
  with_server(() => {
    study = new_study(time_zone: "UTC", surveys: one_week)
    yard = study.add_yard()
    study.log_both(yard, "2026-05-01T15:00:00Z", 15m, "56", at_reference: "64")
    study.log_both(yard, "2026-05-01T15:15:00Z", 15m, "66")
    study.log_both(yard, "2026-10-01T15:00:00Z", 15m, "58")

    pairs = study.get("/sites/{yard}/pairs")
    expect starts_in(pairs) == [("2026-05-01T15:15:00Z", "2026-10-01T15:00:00Z")]
    expect pairs.int_at("unpaired.before.other_reference") == 1
    expect yard_in(study.get("/reductions")).reduction == "8.0"
  })
}

test "later quarter hours choose in rounds, and closeness comes before a date's count of pairs" {
  earlier: List<Text> = ["2026-05-01T15:00:00Z", "2026-05-01T15:15:00Z", "2026-05-02T15:00:00Z"]
  later: List<Text> = ["2026-10-01T15:00:00Z", "2026-10-01T15:15:00Z", "2026-10-02T15:00:00Z"]

  // The traffic on May 2, and which of `earlier` each of `later` then gets.
  (vehicles, chosen) = each((4_000, [0, 1, 2]), (4_400, [0, 2, 1]))
  with_server(() => {
    study = new_study(time_zone: "UTC", surveys: one_week)
    yard = study.add_yard()
    study.log_both(yard, "2026-05-01T15:00:00Z", 30m, "66")
    study.log_both(yard, "2026-05-02T15:00:00Z", 15m, "66")
    study.log_both(yard, "2026-10-01T15:00:00Z", 45m, "58")
    study.log_both(yard, "2026-10-02T15:00:00Z", 15m, "58")
    _ = study.post_traffic("2026-05-02T15:00:00Z", "2026-05-02T15:15:00Z", vehicles)

    pairs = study.get("/sites/{yard}/pairs")
    expect starts_in(pairs) == List.filled_by(3, i => (earlier[chosen[i]], later[i]))
    expect pairs.int_at("unpaired.after.taken") == 1
  })
}

type QuartersOfDate = Int where 0 <= it <= 8

test "in like conditions, each date that has levels has a pair, as long as there are enough pairs" (
  logged: [[QuartersOfDate; 5]; 2],
) {
  with_server(() => {
    study = new_study(time_zone: "UTC", surveys: one_week)
    yard = study.add_yard()
    for i, month in ["05", "10"] {
      for index, quarters in logged[i] {
        if quarters > 0 {
          study.log_both(yard, "2026-{month}-0{index + 1}T15:00:00Z", 15m * quarters, "66")
        }
      }
    }

    shown = yard_in(study.get("/reductions"))
    pairs = min(logged[0].sum(), logged[1].sum())
    dates = logged.map(survey => min(survey.count(quarters => quarters > 0), pairs))
    expect shown.pairs == pairs and shown.dates == (dates[0], dates[1])
  })
}

// The wind and traffic of all these are similar. The three breezes are equally far from `plain`.
table Air  | tenths: Int | wind_from: Int | vehicles: Int | at_reference: Int {
  plain    | 20          | 270            | 4_000         | 76
  stronger | 23          | 270            | 4_000         | 76
  veering  | 20          | 279            | 4_000         | 76
  between  | 21          | 276            | 4_000         | 76
  busier   | 20          | 270            | 4_400         | 76
  quieter  | 20          | 270            | 4_000         | 71
  louder   | 20          | 270            | 4_000         | 77
}

// Adds up the share of each allowance that's used, in whole 1,320ths.
fn Air.distance_from(self, other: Air) -> Int {
  132 * (@tenths - other.tenths).abs()
    + 44 * (@wind_from - other.wind_from).abs()
    + 6_600 * (@vehicles - other.vehicles).abs() / max(@vehicles, other.vehicles)
}

// A usable quarter hour. `date` counts from its survey's first.
data Usable { from: Text, date: Int, air: Air }

// README.md's steps, one by one.
fn model_pairs(before: [Usable], after: [Usable]) -> List<(Text, Text)> {
  var pairs = List<(Usable, Usable)>()
  for round in 0..after.size {
    for date in 0..4 {
      of_date = after.filter(it => it.date == date)
      later = of_date.get(round) else continue
      free = before.filter(it => {
        pairs.all(pair => pair.0 != it)
          and (it.air.at_reference - later.air.at_reference).abs() <= 5
      })

      earlier = free.min_by(it => {
        (it.air.distance_from(later.air), pairs.count(pair => pair.0.date == it.date), it.from[..])
      }) else continue

      pairs.push((earlier, later))
    }
  }

  pairs.sorted_by(pair => pair.1.from[..]).map(pair => (pair.0.from, pair.1.from))
}

// Each survey may have the four quarter hours around each of three midnights in Chicago.
test "the pairs match a plain model of the rounds and the ties" (drawn: [[Air?; 12]; 2]) {
  set_time_limit(120s)
  with_server(() => {
    study = new_study()
    _ = study.set_surveys(one_week.before, one_week.after)
    yard = study.add_yard()
    var usable = [List<Usable>(), List<Usable>()]
    for i, month in ["05", "10"] {
      for at, measured in drawn[i] {
        air = measured else continue
        from = time_after("2026-{month}-0{1 + at / 4}T04:30:00Z", 900 * (at % 4))
        study.report_conditions(
          from,
          time_after(from, 900),
          F64(air.tenths) / 10.0,
          air.wind_from,
          air.vehicles,
        )
        study.log_both(yard, from, 15m, "66", "{air.at_reference}")
        usable[i].push(Usable { from, date: (at + 2) / 4, air })
      }
    }

    expect starts_in(study.get("/sites/{yard}/pairs")) == model_pairs(usable[0], usable[1])
  })
}

// Days, nights and Ldn.
import server/scenarios
import /src/main { with_server }
import ./helpers/fixture { Fixture, new_study }
import ./helpers/replies { Seconds, seconds_in }

with scenarios

test "day and night totals go by the study's clocks, even when those change" {
  with_server(() => {
    study = new_study()

    // From midnight in Chicago on a date that has 25 hours, and on until 07:00 on the next.
    hours = "50,".repeat(8) + "70,".repeat(15) + "50,50" + ",60".repeat(7)
    _ = study.post_levels("reference", "2026-11-01T00:00:00-05:00", 3_600, hours)
    reply = study.get("/sites/reference/days?first=2026-11-01&last=2026-11-02")

    expect reply.json_at("days.0.day.average") == "70.00"
    expect reply.json_at("days.0.night.average") == "50.00"
    expect reply.json_at("days.0.day_night") == "68.06"
    expect seconds_in(reply, "days.0.night.seconds") == Seconds { used: 36_000 }

    expect reply.json_at("days.1.day_night") == "null"
    expect seconds_in(reply, "days.1.night.seconds") == Seconds { used: 25_200, missing: 7_200 }

    expect reply.json_at("total.night.average") == "56.73"
    expect reply.int_at("total.night.seconds.period") == 19 * 3_600

    for (first, last) in [
      ("2026-11-02", "2026-11-01"),
      ("2026-10-01", "2026-11-01"),
      ("9999-12-31", "9999-12-31"),
    ] {
      expect study.get("/sites/reference/days?first={first}&last={last}").status() == 400
    }
  })
}

// The Ldn of each date from May 1 through `last`, and then of their total.
fn Fixture.day_nights(self, site: Str, last: Str = "2026-05-01") -> List<Text> {
  reply = @get("/sites/{site}/days?first=2026-05-01&last={last}")
  List.filled_by(reply.int_at("days.size"), i => reply.json_at("days.{i}.day_night"))
    + [reply.json_at("total.day_night")]
}

test "one second of night gives no Ldn, but keeps its own average" {
  with_server(() => {
    study = new_study(time_zone: "UTC")
    yard = study.add_yard()
    study.log(yard, "2026-05-01T07:00:00Z", 3_600, [(15, "60")])
    study.log(yard, "2026-05-01T22:00:00Z", 1, [(1, "80")])
    expect study.day_nights(yard) == ["null", "null"]

    reply = study.get("/sites/{yard}/days?first=2026-05-01&last=2026-05-01")
    for totals in ["days.0", "total"] {
      expect ["day", "night"].map(it => reply.json_at("{totals}.{it}.average"))
        == ["60.00", "80.00"]
    }
  })
}

test "Ldn needs four used hours of day, and four of night" {
  hour = each("03", "07")
  with_server(() => {
    study = new_study(time_zone: "UTC")
    yard = study.add_yard()
    study.log(yard, "2026-05-01T03:00:00Z", 3_600, [(4, "50"), (4, "60")])
    expect study.day_nights(yard) == ["60.00", "60.00"]

    _ = study.disturb(yard, "2026-05-01T{hour}:00:00Z", "2026-05-01T{hour}:00:01Z")
    expect study.day_nights(yard) == ["null", "null"]
  })
}

test "a date with too little night has no Ldn, but counts in the total" {
  with_server(() => {
    study = new_study(time_zone: "UTC")
    yard = study.add_yard()
    study.log(yard, "2026-05-01T12:00:00Z", 3_600, [(10, "60"), (9, "50"), (5, "60")])
    expect study.day_nights(yard, last: "2026-05-02") == ["null", "60.00", "60.00"]
  })
}

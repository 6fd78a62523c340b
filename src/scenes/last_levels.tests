// Each site's last level, in the list of sites.
import json
import tasks
import server/scenarios { kill, start }
import /src/main { with_server }
import /src/sound { Level }
import ./helpers/fixture { Fixture, new_study, post_three_minutes, sign_up, third_minute }
import ./helpers/replies { last_levels_in, level_json }
import ./helpers/times { may_day, near_midnight, october_day, time_after }

with scenarios

test "a site with no levels has a null last level, but only in the list" {
  with_server(() => {
    study = new_study()
    added = study.post("/sites", `{"name":"12 Elm"}`)
    yard = added.text_at("id")
    expect added.body == `{"id":"YARD","name":"12 Elm"}`.replace("YARD", yard)
    expect study.get("/sites").body
      == `{"sites":[{"id":"YARD","name":"12 Elm","last_level":null},`.replace("YARD", yard)
        + `{"id":"reference","name":"Reference","last_level":null}]}`
  })
}

test "the list of sites has each meter's last level, after a restart too" {
  role = each("engineer", "technician", "designer")
  with_server(() => {
    study = new_study()
    yard = study.add_yard()
    post_three_minutes(study, yard)
    client = study.member(role)
    expect last_levels_in(client.get("{study.path}/sites")) == [third_minute, "null"]

    kill()
    start([])
    expect last_levels_in(client.get("{study.path}/sites")) == [third_minute, "null"]
  })
}

test "the list has last levels for a member only while they're more than a resident" {
  with_server(() => {
    study = new_study()
    yard = study.add_yard()
    post_three_minutes(study, yard)
    (client, path) = (study.member("designer"), "{study.path}/sites")
    expect last_levels_in(client.get(path)) == [third_minute, "null"]

    _ = study.set_role("designer", "resident")
    expect client.get(path).body
      == `{"sites":[{"id":"YARD","name":"12 Elm"},{"id":"reference","name":"Reference"}]}`.replace(
        "YARD",
        yard,
      )
  })
}

test "neither an old log nor a refused post changes the last level" {
  with_server(() => {
    study = new_study()
    yard = study.add_yard()
    post_three_minutes(study, yard)
    expect study.post_levels(yard, "2026-05-01T09:00:00Z", 60, "70").status() == 204
    expect study.last_levels() == [third_minute, "null"]

    expect study.post_levels(yard, "2026-05-01T15:02:00Z", 60, "64,65").status() == 409
    expect study.last_levels() == [third_minute, "null"]
  })
}

test "a gap isn't a last level" {
  with_server(() => {
    study = new_study()
    yard = study.add_yard()
    expect study.post_levels(yard, "2026-05-01T15:03:00Z", 60, "64,null,null").status() == 204
    expect study.post_levels(yard, "2026-05-01T18:00:00Z", 60, "null").status() == 204
    expect study.last_levels()
      == [level_json("2026-05-01T15:03:00Z", "2026-05-01T15:04:00Z", "64.00"), "null"]
  })
}

test "the last level has its whole interval, across midnight or from the start of 1970" {
  (from, to) = each(
    ("2026-05-01T23:20:00Z", "2026-05-02T00:20:00Z"),
    ("1970-01-01T00:00:00Z", "1970-01-01T01:00:00Z"),
  )
  with_server(() => {
    study = new_study()
    _ = study.add_yard()
    _ = study.post_levels("reference", from, 3_600, "76")
    expect study.last_levels() == ["null", level_json(from, to, "76.00")]
  })
}

test "the last level isn't joined to an equal one before it, and may be a second of 0 dB" {
  with_server(() => {
    study = new_study()
    yard = study.add_yard()
    _ = study.post_levels(yard, "2026-05-01T15:13:30Z", 60, "58,58")
    expect study.last_levels()
      == [level_json("2026-05-01T15:14:30Z", "2026-05-01T15:15:30Z", "58.00"), "null"]

    _ = study.post_levels(yard, "2026-05-01T15:15:30Z", 1, "0")
    expect study.last_levels()
      == [level_json("2026-05-01T15:15:30Z", "2026-05-01T15:15:31Z", "0.00"), "null"]
  })
}

test "a last level is shown even if it's excluded, or outside the surveys" {
  with_server(() => {
    study = new_study()
    yard = study.add_yard()
    post_three_minutes(study, yard)
    (from, to) = ("2026-05-01T15:00:00Z", "2026-05-01T15:15:00Z")
    expect study.post_weather(from, to, 2.0, 270, rain: true).status() == 204
    expect study.disturb(yard, from, to).status() == 201
    expect study.summary(yard, from, to).int_at("seconds.used") == 0
    expect study.last_levels() == [third_minute, "null"]

    expect study.set_surveys(("2026-04-30T00:00:00Z", may_day.0), october_day).status() == 204
    expect study.last_levels() == [third_minute, "null"]
  })
}

test "while posts race, the list has a whole level that's no earlier than the caller's own" {
  with_server(() => {
    study = new_study()
    yard = study.add_yard()

    // Each is 20 minutes long, so neighbors share a stored row.
    times = [0, 1_200, 2_400, 3_600].map(second => time_after(near_midnight, second))
    levels = [0, 1, 2].map(i => level_json(times[i], times[i + 1], "6{i}.00"))
    seen = simulate(only: [], () => {
      tasks.map_index(3, i => {
        expect study.post_levels(yard, times[i], 1_200, "6{i}").status() == 204
        study.last_levels()
      })
    })

    for i, listed in seen { expect levels[i..].has(listed[0]) }
    expect study.last_levels() == [levels[2], "null"]
  })
}

test "each of an engineer's studies has its own last levels" {
  with_server(() => {
    first = new_study()
    _ = first.add_yard()
    id = first.engineer.post("/studies", `{"name":"Oak Street","time_zone":"UTC"}`).text_at("id")
    second = Fixture { ..first, path: "/studies/{id}" }
    _ = second.add_yard("3 Oak")
    _ = first.post_levels("reference", "2026-05-01T15:00:00Z", 60, "76")
    _ = second.post_levels("reference", "2026-05-01T16:00:00Z", 60, "80")
    expect first.last_levels()
      == ["null", level_json("2026-05-01T15:00:00Z", "2026-05-01T15:01:00Z", "76.00")]
    expect second.last_levels()
      == ["null", level_json("2026-05-01T16:00:00Z", "2026-05-01T16:01:00Z", "80.00")]

    stranger = sign_up("bo")
    for study in [first, second] { expect stranger.get("{study.path}/sites").status() == 404 }
  })
}

// A post of three levels or gaps, which starts some seconds after 23:30. The engineer may then
// delete some seconds' levels at its site.
type PostStart = Int where 0 <= it <= 10_800
type SecondsEach = Int where 1 <= it <= 3_600

data DrawnPost {
  is_yard: Bool,
  start: PostStart,
  seconds_each: SecondsEach,
  levels: [Level?; 3],
  deleted: (PostStart, SecondsEach)?,
}

data SavedLevel { site: Text, from: Int, to: Int, level: Level }

fn model_last_levels(saved: [SavedLevel], yard: Str) -> List<Text> {
  [yard, "reference"].map(id => {
    own = saved.filter(it => it.site == id)
    SavedLevel { from, to, level, .. } = own.max_by(it => it.to) else return Text("null")
    level_json(time_after(near_midnight, from), time_after(near_midnight, to), "{level}")
  })
}

test "after each post, a site's last level is the one that ends last of those it was told are saved" (
  posts: [DrawnPost; 6],
) {
  with_server(() => {
    study = new_study()
    yard = study.add_yard()
    var saved = List<SavedLevel>()
    for post in posts {
      site: Text = if post.is_yard { yard } else { "reference" }
      levels = post.levels.map(level => json.encode(level)).join(",")
      status = study.post_levels(
        site,
        time_after(near_midnight, post.start),
        post.seconds_each,
        levels,
      ).status()
      expect status is 204 | 409
      for i, sent in post.levels {
        from = post.start + i * post.seconds_each
        if status == 204 and sent is some(level) {
          saved.push(SavedLevel { site, from, to: from + post.seconds_each, level })
        }
      }

      expect study.last_levels() == model_last_levels(saved, yard)

      (from, seconds) = post.deleted else continue
      expect study.delete_levels(
        site,
        time_after(near_midnight, from),
        time_after(near_midnight, from + seconds),
      ).status() == 204
      saved.retain(it => it.site != site or not (from <= it.from < from + seconds))
      expect study.last_levels() == model_last_levels(saved, yard)
    }
  })
}

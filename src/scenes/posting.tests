// Posting levels.
import tasks
import server/scenarios { Reply }
import /src/main { with_server }
import ./helpers/fixture { Fixture, new_study }
import ./helpers/replies { Seconds, seconds_in }
import ./helpers/times { hour_before, may_day, near_midnight, time_after }

with scenarios

test "levels may be sent again, but a post that contradicts one saves nothing" {
  with_server(() => {
    study = new_study()
    for _ in 0..2 {
      expect study.post_levels("reference", "2026-05-01T12:15:00Z", 60, "70,71.25").status() == 204
    }

    expect study.post_levels("reference", "2026-05-01T12:14:00Z", 60, "50,51").status() == 409
    expect study.post_levels("reference", "2026-05-01T12:14:00Z", 60, "69,70").status() == 204
  })
}

test "a repeat can't give a saved interval another length" {
  with_server(() => {
    study = new_study()
    yard = study.add_yard()
    (from, to) = hour_before
    for (seconds, status) in [(60, 204), (3_600, 409), (30, 409), (60, 204)] {
      expect (seconds, study.post_levels(yard, from, seconds, "70").status()) == (seconds, status)
    }

    _ = study.disturb(yard, "2026-05-01T15:30:00Z", "2026-05-01T15:40:00Z")
    expect seconds_in(study.summary(yard, from, to)) == Seconds { used: 60, missing: 3_540 }
  })
}

// Levels are stored by the quarter hour, so here the difference is in the next row.
test "a post that changes an interval's length saves nothing, even if that ends on a quarter hour" {
  (saved, sent) = each((900, 901), (901, 900))
  gap = each("", ",null")
  with_server(() => {
    study = new_study()
    yard = study.add_yard()
    from = hour_before.0
    _ = study.post_levels(yard, from, saved, "70")
    earlier = if sent == 900 { "2026-05-01T14:45:00Z" } else { "2026-05-01T14:44:59Z" }
    expect study.post_levels(yard, earlier, sent, "50,70{gap}").status() == 409
    expect study.summary(yard, may_day.0, may_day.1).int_at("seconds.used") == saved
  })
}

test "of two posts at once that give an interval different lengths, exactly one is saved" {
  with_server(() => {
    study = new_study()
    yard = study.add_yard()
    (from, to) = hour_before
    statuses = simulate(only: [], () => {
      tasks.map_index(2, i => study.post_levels(yard, from, 900 * (i + 1), "70").status())
    })

    expect statuses.sorted() == [204, 409]
    winner = statuses.find(204) else panic("one was saved")
    expect study.summary(yard, from, to).int_at("seconds.used") == 900 * (winner + 1)
  })
}

test "a level may be sent in quotes" {
  with_server(() => {
    study = new_study(time_zone: "UTC")
    (yard, (from, to)) = (study.add_yard(), hour_before)
    expect study.post_levels(yard, from, 3_600, `"66.5"`).status() == 204
    expect study.summary(yard, from, to).json_at("average") == "66.50"
  })
}

test "levels that can't be right are refused" {
  with_server(() => {
    (study, noon) = (new_study(), "2026-05-01T12:00:00Z")
    expect study.post_levels("reference", noon, 1, "0,140,null").status() == 204
    expect study.post_levels("reference", "2026-05-01T12:00:00.000Z", 1, "0").status() == 204
    expect study.post_levels("nowhere", noon, 1, "60").status() == 404
    for levels in ["", "-0.01", "140.01", "60.001", "1e400", "60,".repeat(48) + "60"] {
      expect study.post_levels("reference", noon, 3_600, levels).status() == 400
    }

    for seconds_each in [-1, 0, 3_601] {
      expect study.post_levels("reference", noon, seconds_each, "60").status() == 400
    }

    // The scene begins just after 09:00 on that day.
    expect study.post_levels("reference", "2027-03-01T09:00:00Z", 240, "60").status() == 204
    for late in ["2027-03-01T09:06:00Z", "9999-12-31T23:59:59Z"] {
      expect study.post_levels("reference", late, 60, "60").text_at("error") == "future"
    }
  })
}

test "of two posts at once that contradict each other, exactly one is saved" {
  with_server(() => {
    (study, noon) = (new_study(), "2026-05-01T12:00:00Z")
    statuses = simulate(only: [], () => {
      tasks.map_index(2, i => study.post_levels("reference", noon, 1_800, "6{i}").status())
    })

    expect statuses.sorted() == [204, 409]
    winner = statuses.find(204) else panic("one was saved")
    expect study.summary("reference", noon, "2026-05-01T13:00:00Z").json_at("average")
      == "6{winner}.00"
  })
}

// Neighboring posts share a quarter hour, and so a stored row.
fn post_twenty_minutes(study: Fixture, i: Int) -> Reply {
  study.post_levels("reference", "2026-05-01T12:{2 * i}0:00Z", 1_200, "70")
}

test "whatever fails, a post is saved whole or not at all, and a retry counts once" {
  set_time_limit(5m)
  with_server(() => {
    study = new_study()
    replies = simulate(() => tasks.map_index(3, i => post_twenty_minutes(study, i)))
    for i, reply in replies {
      summary =
        study.summary("reference", "2026-05-01T12:{2 * i}0:00Z", "2026-05-01T12:{2 * i + 1}9:59Z")
      used = summary.int_at("seconds.used")
      expect used == 1_199 or (used == 0 and reply.end is not :status(204))
    }

    expect tasks
      .map_index(3, i => post_twenty_minutes(study, i))
      .all(reply => reply.status() == 204)
    summary = study.summary("reference", "2026-05-01T11:00:00Z", "2026-05-01T14:00:00Z")
    expect seconds_in(summary) == Seconds { used: 3_600, missing: 7_200 }
  })
}

// In steps of 5 minutes, so that intervals often begin or end together, or on a quarter hour.
type Slot = Int where 0 <= it <= 3
type Slots = Int where 1 <= it <= 4

// The level is always 70, so only the intervals can disagree.
test "a post is taken just if each interval is a saved one, or overlaps none" (
  posts: [(Slot, Slots, [Bool; 3], (Slot, Slots)?); 8],
) {
  with_server(() => {
    study = new_study()
    var saved = Set<(Int, Int)>()
    for (slot, length, gaps, deleted) in posts {
      sent =
        [0, 1, 2].filter(i => not gaps[i]).map(i => (slot + i * length, slot + (i + 1) * length))
      fits = sent.all(new => saved.all(it => it == new or it.1 <= new.0 or new.1 <= it.0))
      levels = gaps.map(is_gap => if is_gap { "null" } else { "70" }).join(",")
      reply =
        study.post_levels("reference", time_after(near_midnight, 300 * slot), 300 * length, levels)
      expect reply.status() == if fits { 204 } else { 409 }
      if fits { saved.extend(sent) }

      (from, slots) = deleted else continue
      removal = study.delete_levels(
        "reference",
        time_after(near_midnight, 300 * from),
        time_after(near_midnight, 300 * (from + slots)),
      )
      expect removal.status() == 204
      saved.retain(it => not (from <= it.0 < from + slots))
    }

    summary = study.summary("reference", near_midnight, time_after(near_midnight, 8_000))
    expect summary.int_at("seconds.used") == 300 * saved.keys().sum(((from, to)) => to - from)
  })
}

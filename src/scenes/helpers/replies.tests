// Reads the replies that the scenes share.
import server/scenarios { Reply }

pub fn number_at(reply: Reply, path: Str) -> F64 {
  reply.json_at(path).to_float() else panic("it's a number")
}

pub data Seconds { used: Int = 0, excluded: Int = 0, missing: Int = 0 }

// Reads a summary's seconds.
pub fn seconds_in(reply: Reply, path: Str = "seconds") -> Seconds {
  Seconds {
    used: reply.int_at("{path}.used"),
    excluded: reply.int_at("{path}.excluded"),
    missing: reply.int_at("{path}.missing"),
  }
}

// The `last_level` of each site in a list of them.
pub fn last_levels_in(reply: Reply) -> List<Text> {
  List.filled_by(reply.int_at("sites.size"), i => reply.json_at("sites.{i}.last_level"))
}

pub fn level_json(from: Str, to: Str, level: Str) -> Text {
  "\{\"from\":\"{from}\",\"to\":\"{to}\",\"level\":{level}}"
}

// A yard's entry in the reductions, or in a report. `usable` and `dates` have a count for the
// survey before the wall, and one for the survey after it. The rest are as the reply writes them.
pub data ShownYard {
  usable: (Int, Int),
  pairs: Int,
  dates: (Int, Int),
  reduction: Text,
  margin: Text,
  verdict: Text,
}

// `reduction` is "null" if the whole effect is.
pub fn yard_in(reply: Reply, index: Int = 0) -> ShownYard {
  yard = "yards.{index}"
  has_effect = reply.json_at("{yard}.effect") != "null"
  has_verdict = reply.json_at("{yard}.verdict") != "null"
  ShownYard {
    usable: (reply.int_at("{yard}.usable_before"), reply.int_at("{yard}.usable_after")),
    pairs: reply.int_at("{yard}.pairs"),
    dates: (reply.int_at("{yard}.dates_before"), reply.int_at("{yard}.dates_after")),
    reduction: if has_effect { reply.json_at("{yard}.effect.reduction") } else { "null" },
    margin: reply.json_at("{yard}.margin"),
    verdict: if has_verdict { reply.text_at("{yard}.verdict") } else { "null" },
  }
}

// How many homes have each verdict, and the wall's own.
pub data ShownWall { met: Int = 0, missed: Int = 0, unsure: Int = 0, verdict: Text }

pub fn wall_in(reply: Reply) -> ShownWall {
  ShownWall {
    met: reply.int_at("wall.met"),
    missed: reply.int_at("wall.missed"),
    unsure: reply.int_at("wall.unsure"),
    verdict: reply.text_at("wall.verdict"),
  }
}

// The start of each pair's two quarter hours.
pub fn starts_in(pairs: Reply) -> List<(Text, Text)> {
  List.filled_by(pairs.int_at("pairs.size"), i => {
    (pairs.text_at("pairs.{i}.before.from"), pairs.text_at("pairs.{i}.after.from"))
  })
}

pub const reasons: List<Text> = [
  "no_weather", "no_traffic", "few_seconds", "other_wind", "other_traffic", "other_reference",
  "taken",
]

// Returns each reason that has any quarter hours, and how many. `side` is "before" or "after".
pub fn unpaired_in(pairs: Reply, side: Str) -> List<(Text, Int)> {
  reasons
    .map(reason => (reason, pairs.int_at("unpaired.{side}.{reason}")))
    .filter(((_, count)) => count != 0)
}

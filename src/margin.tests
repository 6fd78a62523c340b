import math { pi }
import random
import tzdata
import ./reduction { Heard }
import ./sound { Decibels, Level }
import ./spans

fn date(number: Int) -> Date { Date.from_day_number(number) }

fn dated(
  before: Int,
  after: Int,
  yard: (Level, Level),
  reference: (Level, Level) = (76, 76),
) -> DatedPair {
  comparison = Comparison {
    before: Heard { yard: yard.0, reference: reference.0 },
    after: Heard { yard: yard.1, reference: reference.1 },
  }

  DatedPair { before: date(before), after: date(100 + after), comparison }
}

// One pair on each date, at a yard that heard 66 before the wall.
fn daily(later: [Level]) -> List<DatedPair> {
  List.filled_by(later.size, day => dated(day, day, (66, later[day])))
}

test "a margin needs three dates of each survey, however many pairs there are" {
  (before, after) = (each(1..5), each(1..5))
  pairs = List.filled_by(400, i => dated(i % before, i % after, (66, 58)))
  margin: Margin? = if before < 3 or after < 3 { none } else { 0.5 }
  expect certainty_of(pairs) == Certainty { dates_before: before, dates_after: after, margin }
}

expect certainty_of([]) == Certainty { dates_before: 0, dates_after: 0, margin: none }

test "more pairs on the same dates don't narrow a margin, but more dates do" {
  pairs = daily([57, 58, 59])
  expect certainty_of(pairs).margin == 3.5
  expect certainty_of(pairs + pairs + pairs).margin == 3.5
  expect certainty_of(daily([57, 58, 59, 57, 58, 59, 58])).margin == 1.1
}

test "a date that's far louder than the rest can still be left out" {
  loud = dated(0, 0, (140, 140), reference: (140, 0))
  quiet = [1, 2].map(day => dated(day, day, (0, 0), reference: (0, 140)))

  // The three reductions are 140, -140 and -140, so each survey's variance is (560/3)².
  expect certainty_of(quiet + [loud]).margin == 1_135.1
}

// The area under Student's density from 0 to t, apart from a constant factor, where the tangent of
// `angle` is t over the root of `degrees`.
fn area_up_to(angle: F64, degrees: Int) -> F64 {
  step = angle / 2_000.0
  List.filled_by(2_000, i => ((F64(i) + 0.5) * step).cos().powi(degrees - 1) * step).sum()
}

test "each t is the two-sided 95% one, to two places" {
  degrees = each(2..33)
  shares = [-0.005, 0.005].map(off => {
    angle = ((students_t(degrees) + off) / F64(degrees).sqrt()).atan()
    area_up_to(angle, degrees) / area_up_to(pi / 2.0, degrees)
  })

  expect shares[0] < 0.95 < shares[1]
}

// Otherwise a survey could touch 34 dates, which have no t.
test "no zone's clocks gain a whole day in 31, except by skipping a date" {
  set_time_limit(120s)
  for name in tzdata.names() {
    clocks = tzdata.load(name) else panic("it's listed")
    var after = Moment.epoch()
    while clocks.next_change(after) is some(change) and time.date(change).year < 2040 {
      (earlier, later) = (clocks.offset_at(change - 1s), clocks.offset_at(change + 31 * 24h))
      if later.seconds - earlier.seconds >= spans.day {
        skipped = clocks.to_local(change - 1s).date.plus_days(1)
        expect clocks.to_local(change).date != skipped
      }

      after = change
    }
  }
}

// README.md's steps, one by one, for one survey. Returns its count of dates and its variance.
fn model_survey(pairs: [DatedPair], date_of: fn(DatedPair) -> Date) -> (Int, F64) {
  var dates = pairs.map(date_of).sorted()
  dates.dedup()
  reductions = dates.map(left_out => {
    rest = pairs.filter(pair => date_of(pair) != left_out).map(pair => pair.comparison)
    energy_average(rest.map(it => F64(it.before.yard))) - energy_average(
      rest.map(it => F64(it.after.yard) + F64(it.before.reference) - F64(it.after.reference))
    )
  })

  n = F64(dates.size)
  mean = reductions.sum() / n
  (dates.size, reductions.sum(it => (it - mean) * (it - mean)) * (n - 1.0) / n)
}

fn energy_average(levels: [F64]) -> F64 {
  10.0 * (levels.sum(level => F64(10).pow(level / 10.0)) / F64(levels.size)).log10()
}

type DayOfSurvey = Int where 0 <= it < 33

test "a margin matches the steps in README.md" (
  drawn: List<(DayOfSurvey, DayOfSurvey, [Level; 4])>,
) {
  pairs = drawn.map(((before, after, it)) => dated(before, after, (it[0], it[1]), (it[2], it[3])))
  before = model_survey(pairs, pair => pair.before)
  after = model_survey(pairs, pair => pair.after)
  found = certainty_of(pairs)
  expect (found.dates_before, found.dates_after) == (before.0, after.0)
  expect (found.margin is none) == (before.0 < 3 or after.0 < 3)

  if found.margin is some(margin) {
    exact = students_t(min(before.0, after.0) - 1) * (before.1 + after.1).sqrt()
    expect F64(margin).is_near(max(exact, 0.5), 0.0501)
  }
}

fn level_near(level: F64, edit rng: random.Rng) -> Level {
  Decibels.from_float(level + rng.normal(), :half_even) else panic("it's finite")
}

// Sound carries about 1 dB differently on each date, and each of its pairs is a little off too.
test "a 6 dB wall is within its margin in at least 95 of 100 drawn studies" {
  days = each(3, 7, 31)
  var rng = random.new(1), within = 0
  for _ in 0..400 {
    var pairs = List<DatedPair>()
    for day in 0..days {
      (before, after) = (66.0 + rng.normal(), 60.0 + rng.normal())
      for _ in 0..4 {
        pairs.push(dated(day, day, (level_near(before, edit rng), level_near(after, edit rng))))
      }
    }

    effect = reduction.effect_of(pairs.map(pair => pair.comparison)) else panic("there are pairs")
    margin = certainty_of(pairs).margin else panic("there are enough dates")
    if (effect.reduction - 6).abs() <= margin { within += 1 }
  }

  expect within >= 380
}

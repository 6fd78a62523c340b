// Which quarter hours of a drawn road are usable, and at what levels, against a plain model.
import server/scenarios { Reply }
import /src/main { with_server }
import ./helpers/fixture { new_study }
import ./helpers/replies { number_at, reasons, unpaired_in, yard_in }
import ./helpers/road {
  across_midnight, log_starts, logged_seconds, OddSpells, Posted, Spell, Spells, Visit,
}
import ./helpers/times { time_after }

with scenarios

// One second's energy at each meter.
data Energies { yard: F64, reference: F64 }

// What README.md says of each second. It's none if it doesn't count.
fn model_seconds(posted: Posted) -> List<Energies?> {
  Posted { yard, reference, spells } = posted
  var seconds = List.filled_by(logged_seconds, at => {
    is_short = [yard[at], reference[at]].all(it => it.to - it.from <= 60)
    if not is_short { return none }

    some(Energies { yard: try yard[at].energy, reference: try reference[at].energy })
  })

  var intervals = yard + reference
  intervals.dedup()
  for long in intervals.filter(it => it.to - it.from > 1) {
    (at_yard, at_reference) = (yard[long.from..long.to], reference[long.from..long.to])
    if (at_yard + at_reference).any(it => it.from < long.from or it.to > long.to) { continue }

    energies = [at_yard.filter_map(it => it.energy), at_reference.filter_map(it => it.energy)]
    means = energies.map(each => each.sum() / F64(long.to - long.from))
    is_whole = energies.all(each => each.size == long.to - long.from)
    winds = spells[long.from / 900..=(long.to - 1) / 900]
    is_steady = not winds.has(:no_weather) and winds.all(a => winds.all(b => a.has_wind_like(b)))
    counts = is_whole and (is_steady or long.to - long.from <= 60)
    for at in long.from..long.to {
      seconds[at] = if counts { Energies { yard: means[0], reference: means[1] } } else { none }
    }
  }

  seconds
}

// A usable quarter hour, and its level at each meter. `from` counts from the start of the log.
data Sample { from: Int, spell: Spell, yard: F64, reference: F64 }

// The start of each of a survey's quarter hours.
const survey_quarters = [3_600, 4_500, 5_400, 6_300]

fn model_samples(posted: Posted) -> List<Sample> {
  seconds = model_seconds(posted)
  survey_quarters.filter_map(from => {
    spell = posted.spells[from / 900]
    counted = seconds[from..from + 900].filter_map(it => it)
    if spell is :no_weather | :no_traffic or counted.size < 675 { return none }

    size = F64(counted.size)
    Sample {
      from,
      spell,
      yard: 10.0 * (counted.sum(it => it.yard) / size).log10(),
      reference: 10.0 * (counted.sum(it => it.reference) / size).log10(),
    }
  })
}

// Whether two samples' reference levels, as pairs show them, are at most 5 dB apart.
fn are_close(a: Sample, b: Sample) -> Bool {
  ((100.0 * a.reference).round() - (100.0 * b.reference).round()).abs() <= 500.0
}

type Lag = Int where 0 <= it < 60

test "usable quarter hours and their levels match a plain model" (visits: [(Visit, Lag?); 2]) {
  set_time_limit(120s)
  with_server(() => {
    study = new_study(surveys: across_midnight)
    yard = study.add_yard()
    var samples = List<List<Sample>>()
    for i, (visit, lag) in visits {
      samples.push(model_samples(visit.post(study, yard, log_starts[i], 10, lag else 0)))
    }

    // The conditions are all alike, so each later quarter hour gets the first that's close enough.
    var free = copy samples[0], paired = List<[Sample; 2]>()
    for later in samples[1] {
      if free.find_where(it => are_close(it, later)) is some(at) {
        paired.push([free.remove(at), later])
      }
    }

    shown = yard_in(study.get("/reductions"))
    expect shown.usable == (samples[0].size, samples[1].size) and shown.pairs == paired.size

    pairs = study.get("/sites/{yard}/pairs")
    for i, side in ["before", "after"] {
      for at, sample in paired.map(pair => pair[i]) {
        expect pairs.text_at("pairs.{at}.{side}.from") == time_after(log_starts[i], sample.from)
        expect number_at(pairs, "pairs.{at}.{side}.yard").is_near(sample.yard, 0.0053)
        expect number_at(pairs, "pairs.{at}.{side}.reference").is_near(sample.reference, 0.0053)
      }
    }
  })
}

// Checks the sample at `path` in a reply of pairs, and returns the model's own.
fn find_sample(pairs: Reply, path: Str, start: Str, samples: [Sample]) -> Sample {
  from = pairs.text_at("{path}.from")
  sample =
    samples.first_where(it => time_after(start, it.from) == from) else panic("{path} isn't usable")
  expect number_at(pairs, "{path}.yard").is_near(sample.yard, 0.0053)
  expect number_at(pairs, "{path}.reference").is_near(sample.reference, 0.0053)

  spell = sample.spell
  expect number_at(pairs, "{path}.weather.wind_speed") == F64(spell.tenths) / 10.0
  expect pairs.int_at("{path}.weather.wind_from") == spell.wind_from
  expect pairs.int_at("{path}.traffic.vehicles_per_hour") == spell.vehicles
  expect pairs.int_at("{path}.traffic.truck_percent") == spell.trucks
  sample
}

// Why a quarter hour isn't paired. It has a `sample` if it's usable, and `others` are the other
// survey's usable ones.
fn model_reason(spell: Spell, sample: Sample?, others: [Sample]) -> Text {
  if spell is :no_weather | :no_traffic { return spell.name }
  own = sample else return "few_seconds"
  if others.all(other => not spell.has_wind_like(other.spell)) { return "other_wind" }

  alike = others.filter(other => spell.is_like(other.spell))
  if alike.is_empty() { return "other_traffic" }
  if alike.any(other => are_close(own, other)) { "taken" } else { "other_reference" }
}

test "in any weather and traffic, just the usable quarter hours that are alike are paired" (
  visits: [(Visit, Lag?, OddSpells); 2],
) {
  set_time_limit(120s)
  with_server(() => {
    study = new_study(surveys: across_midnight)
    yard = study.add_yard()
    var samples = List<List<Sample>>(), spells = List<Spells>()
    for i, (visit, lag, odd) in visits {
      posted = visit.post(study, yard, log_starts[i], 10, lag else 0, odd)
      samples.push(model_samples(posted))
      spells.push(posted.spells)
    }

    reply = study.get("/sites/{yard}/pairs")
    pairs = List.filled_by(
      reply.int_at("pairs.size"),
      at => (
        find_sample(reply, "pairs.{at}.before", log_starts[0], samples[0]).from,
        find_sample(reply, "pairs.{at}.after", log_starts[1], samples[1]).from,
      ),
    )
    shown = yard_in(study.get("/reductions"))
    expect shown.usable == (samples[0].size, samples[1].size) and shown.pairs == pairs.size

    for before in samples[0] {
      for after in samples[1] {
        is_alike = before.spell.is_like(after.spell) and are_close(before, after)
        uses = pairs.count(pair => pair.0 == before.from or pair.1 == after.from)
        if pairs.has((before.from, after.from)) {
          expect is_alike and uses == 1
        } else {
          expect not is_alike or uses > 0
        }
      }
    }

    for i, side in ["before", "after"] {
      paired = pairs.map(pair => if i == 0 { pair.0 } else { pair.1 })
      why = survey_quarters.filter(from => not paired.has(from)).map(from => {
        own = samples[i].first_where(it => it.from == from)
        model_reason(spells[i][from / 900], own, samples[1 - i])
      })

      counts =
        reasons.filter(it => why.has(it)).map(reason => (reason, why.count(it => it == reason)))
      expect unpaired_in(reply, side) == counts
      expect pairs.size + unpaired_in(reply, side).sum(((_, count)) => count) == 4
    }
  })
}

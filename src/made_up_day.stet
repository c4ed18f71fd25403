// Makes up a day's reports, as they'd come in over a poor radio.
import random { Rng }
import ./journey { Journey }
import ./reports { Report }
import ./timetable { Time, Timetable, minute }

const report_interval = 30

pub data Delivery { arrives: Time, report: Report }

pub data Day {
  opens: Time,
  closes: Time,
  journeys: List<Journey>,     // What really happened to each bus, which neither board is told.
  deliveries: List<Delivery>,  // In order of arrival.
}

// The same seed always gives the same day.
pub fn make(timetable: Timetable, seed: Int) -> Day {
  var rng = random.new(seed), journeys = List<Journey>(), deliveries = List<Delivery>()
  for bus, duty in timetable.duties {
    driven = journey.drive(duty, bus, edit rng)
    deliveries.append(broadcast(driven, edit rng))
    journeys.push(driven)
  }

  deliveries.sort_by_int(delivery => delivery.arrives)
  opens = journeys.map(driven => driven.start()).min() else panic("a town has a bus")
  last = journeys.map(driven => driven.end()).max() else panic("a town has a bus")
  Day { opens, closes: last.round_up(minute), journeys, deliveries }
}

// A radio sometimes goes dead for a while, and a report is sometimes overtaken by later ones.
fn broadcast(driven: Journey, edit rng: Rng) -> List<Delivery> {
  var deliveries = List<Delivery>(), dead_until = 0
  first = driven.start() + rng.below(report_interval)
  for sent in first..driven.end() + report_interval by report_interval {
    if rng.chance(0.0007) { dead_until = sent + rng.between(3 * minute, 20 * minute) }
    if sent < dead_until { continue }
    lag = if rng.chance(0.01) { rng.between(40, 4 * minute) } else { rng.between(1, 8) }
    deliveries.push(Delivery { arrives: sent + lag, report: driven.report(sent) })
  }

  deliveries
}

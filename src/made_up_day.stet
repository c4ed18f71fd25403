// Makes up a day's reports, as they'd come in over a poor radio.
import random { Rng }
import ./day { Day, Delivery, Pickups }
import ./journey { Journey }
import ./timetable { CallId, Timetable, minute }

const report_interval = 30

// What each bus really did, and what the desk heard of it.
pub fn run_buses(timetable: Timetable, seed: Int) -> (List<Journey>, List<Delivery>) {
  var rng = random.new(seed), journeys = List<Journey>(), deliveries = List<Delivery>()
  for bus, duty in timetable.duties {
    driven = journey.drive(duty, bus, edit rng)
    deliveries.append(broadcast(driven, edit rng))
    journeys.push(driven)
  }

  deliveries.sort_by_int(delivery => delivery.arrives)
  (journeys, deliveries)
}

// The same seed always gives the same day.
pub fn make(timetable: Timetable, seed: Int) -> Day {
  (journeys, deliveries) = run_buses(timetable, seed)
  var pickups = Pickups()
  for bus, driven in journeys {
    for call in 0..timetable.duties[bus].calls.size {
      if driven.left(call) is some(time) { pickups[CallId { bus, call }] = time }
    }
  }

  opens = journeys.map(driven => driven.start()).min() else panic("a town has a bus")
  last = journeys.map(driven => driven.end()).max() else panic("a town has a bus")
  Day { opens, closes: last.round_up(minute), deliveries, pickups }
}

// A radio sometimes goes dead for a while, and a report is sometimes overtaken by later ones.
fn broadcast(driven: Journey, edit rng: Rng) -> List<Delivery> {
  var deliveries = List<Delivery>(), dead_until = 0
  first = driven.start() + rng.below(report_interval)
  for sent in first..driven.end() + report_interval by report_interval {
    if rng.chance(0.0007) { dead_until = sent + rng.between(3 * minute, 20 * minute) }
    if sent < dead_until { continue }
    lag = if rng.chance(0.01) { rng.between(40, 4 * minute) } else { rng.between(1, 8) }
    deliveries.push(Delivery { arrives: sent + lag, report: driven.report(sent) })
  }

  deliveries
}

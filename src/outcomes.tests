import ./day { Delivery }
import ./helpers { village }
import ./reports { Report }
import ./timetable { hour }

// Bus A's twelve calls, when it has these pickups. Each is "L" if it left, "n" if it never picked
// up and "?" if that's unknown. Bus B has a pickup on its first trip and its last, and is done.
fn letters(picked_up: [Int], said: Report? = none) -> Text {
  var day = Day { opens: 0, closes: hour, deliveries: [] }
  for report in [said, Report { bus: 1, sent: 2 * hour, next: 12 }].filter_map(one => one) {
    day.deliveries.push(Delivery { arrives: 2 * hour, report })
  }

  for call in [0, 10] { day.pickups[CallId { bus: 1, call }] = 0 }
  for call in picked_up { day.pickups[CallId { bus: 0, call }] = 0 }
  found = find_outcomes(village(), day) else panic("the day has pickups")
  found[0]
    .map(outcome => match outcome {
      :left(_) => "L"
      :never_picked_up => "n"
      :unknown => "?"
    })
    .join("")
}

const done = Report { bus: 0, sent: 2 * hour, next: 12 }

test "a missing pickup means never only between two of the same bus's" {
  expect letters([]) == "????????????"
  expect letters([5]) == "?????L??????"
  expect letters([9, 2, 5]) == "??LnnLnnnL??"
}

test "a report that a bus is done stands for a later pickup, if it has one on its last trip" {
  expect letters([8], done) == "????????Lnnn"
  expect letters([2, 6], done) == "??LnnnL?????"
  expect letters([], done) == "????????????"
  expect letters([8], Report { ..done, next: 11 }) == "????????L???"
}

test "a report that a bus is done counts whatever its date" {
  expect letters([8], Report { ..done, sent: each(0, 3 * hour) }) == "????????Lnnn"
}

test "a log with no pickups has no outcomes" {
  deliveries: List<Delivery> = [Delivery { arrives: 2 * hour, report: done }]
  expect find_outcomes(village(), Day { opens: 0, closes: hour, deliveries }) is none
}

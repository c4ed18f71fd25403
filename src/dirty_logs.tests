// Tries what must hold of any log, on generated ones that say things no made-up bus would.
import ./board { Departure }
import ./desk_log
import ./fleet { Fleet }
import ./helpers { AnyBus, MinuteOfService, MorningCall, turn_at }
import ./shadow { Shadow }
import ./time_text { format_hh_mm, format_hh_mm_ss }
import ./timetable { CallId, Timetable, hour, minute }

// The boards are open for four minutes, and reports come from a minute before that.
pub const opens = 6 * hour + 20 * minute
const hours = "hours 06:20 06:24\n"

type Tick = Int where -6 <= it <= 24
type Age = Int where -9 <= it <= 15  // It's negative if the bus's clock is fast.
type Late = Int where -172800 <= it <= 172800

// A `report` line from bus 101 or 102. If `next` is none, the bus is done.
pub data DirtyLine {
  is_second_bus: Bool,
  tick: Tick,
  age: Age,
  next: MorningCall?,
  delay: Late,
  skips: List<MorningCall>,
  turn: MorningCall?,
}

fn DirtyLine.bus(self) -> Size {
  if @is_second_bus { 1 } else { 0 }
}

fn DirtyLine.arrives(self) -> Int { opens + @tick * 10 }
fn DirtyLine.sent(self) -> Int { @arrives() - @age * 10 }
fn DirtyLine.place(self) -> Int { @next else 160 }
fn DirtyLine.is_plain(self) -> Bool { @skips.is_empty() and @turn is none }

fn DirtyLine.cuts_out(self, call: Int) -> Bool {
  @turn is some(last) and last < call < turn_at(last, calls_per_trip: 5).resume
}

// Bus 102's first call is as the boards open.
fn DirtyLine.is_done_too_soon(self) -> Bool { @next is none and @is_second_bus and @tick < 0 }

fn DirtyLine.line(self, town: Timetable) -> Text {
  duty = town.duties[@bus()]
  names = duty.calls[..15].map(call => format_hh_mm(call.time))
  next = @next.map(call => copy names[call]) else "done"
  (arrived, sent) = (format_hh_mm_ss(@arrives()), format_hh_mm_ss(@sent()))
  "report {arrived} {duty.bus} {sent} {next} {@delay}"
    + @skips.map(call => " skip {names[call]}").join("")
    + (@turn.map(call => " turn {names[call]}") else "")
    + "\n"
}

pub fn log_of(town: Timetable, said: [DirtyLine]) -> Text {
  hours + said.map(one => one.line(town)).join("")
}

test "no log makes the new board break a rule" (said: List<DirtyLine>) {
  set_time_limit(120s)
  var shadow = Shadow.new()
  found = desk_log.read(shadow.town, log_of(shadow.town, said))
  possible = said.filter(one => not one.cuts_out(one.place()) and not one.is_done_too_soon())
  expect found.set_aside.size == said.size - possible.size

  shadow.play(found.day, (now, boards) => {
    all = boards.by_new.flat_map(board => board)
    for shown in all {
      CallId { bus, call } = shown.id
      heard = possible.filter(one => one.bus() == bus and one.age >= -6 and one.arrives() <= now)
      newest =
        heard.sorted_by(one => (-one.sent(), -one.place(), one.is_plain(), one.arrives())).first()
      expect shown.is_live == (newest is some(one) and now - min(one.sent(), one.arrives()) <= 120)
      if newest is some(one) {
        expect call >= one.place() and not one.skips.any(skipped => skipped == call)
        expect one.turn != call and not one.cuts_out(call)
      }

      expect all.all(one => one.id.bus != bus or one.id.call < call or one.time >= shown.time)
    }
  })
}

// Every stop's new board, at every redraw.
fn new_boards(said: [DirtyLine]) -> List<List<Departure>> {
  var shadow = Shadow.new(), drawn = List<List<Departure>>()
  day = desk_log.read(shadow.town, log_of(shadow.town, said)).day
  shadow.play(day, (_, boards) => drawn.extend(boards.by_new))
  drawn
}

test "a report that's dated over a minute ahead never changes a new board" (said: List<DirtyLine>) {
  set_time_limit(120s)
  expect new_boards(said) == new_boards(said.filter(one => one.sent() <= one.arrives() + 60))
}

type AnyTime = Int where 0 <= it < 48 * hour
type SecondsBefore = Int where 1 <= it <= 6 * hour

test "a bus that's only heard to be done before its day starts keeps to the timetable" (
  bus: AnyBus,
  before: SecondsBefore,
  sent: AnyTime,
  from: MinuteOfService,
) {
  set_time_limit(120s)
  var shadow = Shadow.new()
  duty = copy shadow.town.duties[bus]
  timetabled = Fleet.new(shadow.town)
  arrived = format_hh_mm_ss(duty.calls[0].time - before)
  log = "hours {format_hh_mm(from * minute)} {format_hh_mm((from + 1) * minute)}\n"
    + "report {arrived} {duty.bus} {format_hh_mm_ss(sent)} done 0"

  shadow.play(desk_log.read(shadow.town, log).day, (now, boards) => {
    expect boards.by_new == timetabled.boards(now) and boards.by_old == boards.by_new
  })
}

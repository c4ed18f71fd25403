import ./old_desk { Desk }

fn main() {
  for stop in Desk.open().timetable().stops { Console.print(stop) }
}

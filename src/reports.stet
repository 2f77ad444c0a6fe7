// The answers to a clerk's questions, as text. Positions here count from 1 at a line's head.
import ./cars { Car, Totals }
import ./commands { Count, Question, Range }
import ./lines { Limit, Line }
import ./names { Name }
import ./routing { Move }
import ./yard { Yard }

pub fn answer(edit yard: Yard, question: Question) -> Text {
  match question {
    :locate(car) => location(edit yard, car)
    :ahead(car, nearest) => cars_ahead(edit yard, car, nearest)
    :list(line, range) => car_list(edit yard, line, range)
    :tally(line) => tally(edit yard, line)
    :dry_run(request) => switch_list(yard.switch_list(request))
    :lines => line_list(edit yard)
    :check => audit(edit yard)
  }
}

fn location(edit yard: Yard, name: Name) -> Text {
  (line, spot) = yard.find(name)
  behind = line.totals().minus(spot.ahead).minus(spot.car.totals())
  position = "car {spot.ahead.cars + 1} of {line.totals().cars}"
  billing = if spot.car.bound_for is some(destination) { ", bound for {destination}" } else { "" }
  """
    {name} is {position} on {line.kind.name} {line.name}, facing {facing(spot.car)}{billing}
    ahead: {totals_text(spot.ahead)}
    behind: {totals_text(behind)}

    """
}

fn cars_ahead(edit yard: Yard, name: Name, nearest: Count?) -> Text {
  (line, spot) = yard.find(name)
  end = spot.ahead.cars
  rows(edit yard, line, if nearest is some(count) { max(end - count, 0) } else { 0 }, end)
}

fn car_list(edit yard: Yard, name: Name, range: Range) -> Text {
  line = yard.line(name)
  start = min(range.start - 1, line.totals().cars)
  left = line.totals().cars - start
  rows(edit yard, line, start, start + min(range.count else left, left))
}

// Each is a position, and then the car as a manifest would have it.
fn rows(edit yard: Yard, line: Line, start: Int, end: Int) -> Text {
  var text = ""
  for at, car in yard.cars_in(line, start, end) {
    text.add("{start + at + 1} {car.name} {car.weight} {car.length} {facing(car)}")
    if car.bound_for is some(destination) { text.add(" to {destination}") }
    text.push('\n')
  }

  text
}

fn tally(edit yard: Yard, name: Name) -> Text {
  line = yard.line(name)
  var billed = Map<Name, Totals>(), unbilled = Totals {}
  for car in yard.cars_in(line, 0, line.totals().cars) {
    edit totals = if car.bound_for is some(to) {
      billed.get_or_insert(to, Totals {})
    } else {
      unbilled
    }

    totals = totals.plus(car.totals())
  }

  var text = ""
  for to in billed.keys().sorted() { text.add("{to}: {totals_text(billed[to])}\n") }
  if unbilled.cars > 0 { text.add("no destination: {totals_text(unbilled)}\n") }
  text
}

// Each row is one that a plan can have.
pub fn switch_list(moves: [Move]) -> Text {
  var text = ""
  for move in moves { text.add("move {move.first} {move.last} {move.to}\n") }
  text
}

fn line_list(edit yard: Yard) -> Text {
  var text = ""
  for line in yard.lines() {
    totals = line.totals()
    weight = against(totals.weight, line.limits.weight)
    length = against(totals.length, line.limits.length)
    cars = counted(totals.cars, "car")
    text.add("{line.kind.name} {line.name}: {cars}, {weight} kg, {length} cm\n")
  }

  text
}

fn audit(edit yard: Yard) -> Text {
  census = yard.check()
  contents = "{counted(census.lines, "line")}, {counted(census.cars, "car")}"
  "sound: {contents}, {census.pages} pages ({census.free_pages} free)\n"
}

fn facing(car: Car) -> Str {
  if car.is_reversed { "backward" } else { "forward" }
}

// Without the commas that `with_noun` adds, so that a script can read the number.
pub fn counted(count: Int, noun: Str) -> Text {
  if count == 1 { "1 {noun}" } else { "{count} {noun}s" }
}

expect counted(1, "car") == "1 car" and counted(1000, "car") == "1000 cars"

fn totals_text(totals: Totals) -> Text {
  "{counted(totals.cars, "car")}, {totals.weight} kg, {totals.length} cm"
}

fn against(amount: Int, limit: Limit?) -> Text {
  if limit is some(most) { "{amount} of {most}" } else { "{amount}" }
}

// The commands that a clerk can give, and what each one asks for.
import cli
import ./cars { Measure }
import ./lines { Limit, Limits }
import ./names { Name }
import ./routing { SortRequest }
import ./yard { Block, Change, Placement, Place }

pub type Command =
  | init  // make an empty yard in the folder
  | train(name: Name, TrainLimits)  // add an empty train
  | track(name: Name, TrackLimits)  // add an empty track
  | arrive(line: Name)  // couple new cars to a line's tail, from rows on standard input
  | cut(car: Name, to: Name, Coupling)  // move a car, and all behind it, to a line
  | couple(line: Name, to: Name, Coupling)  // move all of a line's cars to another
  | move(first: Name, last: Name, to: Name, Coupling)  // move the block from one car to another
  | reverse(line: Name)  // turn a whole line around
  | turn(first: Name, last: Name)  // turn a block around where it stands
  | bill(car: Name, destination: Name)  // set or replace a car's destination
  | unbill(car: Name)  // clear a car's destination
  | weigh(car: Name, kg: Weight)  // replace a car's weight with the scale's figure
  | sort(line: Name, routes: Routes, SortOptions)  // send cars down routes, such as CHI=T1,T2
  | depart(train: Name)  // take a train and its cars out of the yard
  | remove(line: Name)  // remove an empty line
  | run  // make the changes on standard input, one to a row, until one is refused
  | locate(car: Name)  // say where a car is, which way it faces, and the totals around it
  | ahead(car: Name, Nearest)  // list the cars ahead of a car
  | list(line: Name, Range)  // list a line's cars, from its head
  | tally(line: Name)  // add up a line's cars by their destinations
  | lines  // list the trains and tracks, with their totals
  | check  // read every page, and check every link, total and destination

pub Command is cli.Cli { locate as "where" }

pub data TrainLimits {
  max_weight: Limit,  // the most that its cars may weigh
  max_length: Limit,  // the longest that it may be
}

TrainLimits is cli.Cli {
  max_weight as "--max-weight KG", max_length as "--max-length CM"
}

pub data TrackLimits {
  max_length: Limit?,  // the most that fits on it
}

TrackLimits is cli.Cli { max_length as "--max-length CM" }

pub data Coupling {
  head: Bool,     // couple at the head, and not the tail
  behind: Name?,  // couple right behind this car
  turn: Bool,     // turn the cars around on the way
} where not (head and behind is not none), "--head and --behind can't both be given"

Coupling is cli.Cli { behind as "--behind CAR" }

// Read as a manifest's weight is. A plain number on the command line could have a plus sign.
pub data Weight { kilograms: Measure }

pub Weight is Shown {
  fn text(self) -> Text { "{@kilograms}" }
}

pub Weight is FromText {
  misfit = "has to be a whole number of kilograms, from 1 to 10000000"

  fn read(text: Str) -> Weight? { Weight { kilograms: try cars.parse_measure(text.bytes) } }
}

// A destination, and its lines in order of preference.
pub data Route { destination: Name, lines: List<Name> }

pub Route is Shown {
  fn text(self) -> Text { "{@destination}={@lines.map(line => "{line}").join(",")}" }
}

pub Route is FromText {
  misfit = "has to be a destination and its lines, such as CHI=T1,T2"

  fn read(text: Str) -> Route? {
    (destination, listed) = text.cut('=')
    var route = Route { destination: try names.parse(destination.bytes), lines: [] }
    for word in (try listed).split(',') { route.lines.push(try names.parse(word.bytes)) }
    route
  }
}

type DistinctRoutes = List<Route>
  where Set.of(it.map(route => route.destination)).size == it.size,
    "can't have two for one destination"

pub type Routes = DistinctRoutes where it.size > 0

pub data SortOptions {
  rest: Name?,    // send the cars that have no route to this line
  dry_run: Bool,  // only print the switch list
}

SortOptions is cli.Cli { rest as "--rest TO" }

pub fn SortOptions.request(self, line: Name, routes: Routes) -> SortRequest {
  SortRequest {
    line,
    routes: Map.of(routes, route => (route.destination, route.lines)),
    rest: if @rest is some(to) { [to] } else { [] },
  }
}

pub type Count = Int where it >= 1

pub data Nearest {
  count: Count?,  // list only the nearest N
}

Nearest is cli.Cli { count as "-n N" }

pub data Range {
  start: Count = 1,  // the first position to list
  count: Count?,     // list at most N
}

Range is cli.Cli { start as "--from POSITION", count as "-n N" }

// What a command asks for. An arrival's cars and a plan's changes come from standard input.
pub type Action = init | arrival(line: Name) | plan | change(Change) | question(Question)

// What can be asked without changing the yard.
pub type Question =
  | locate(car: Name)
  | ahead(car: Name, nearest: Count?)
  | list(line: Name, Range)
  | tally(line: Name)
  | dry_run(SortRequest)
  | lines
  | check

pub fn Command.action(self) -> Action {
  claim if self is :sort(_, _, options) and options.dry_run { result is :question(_) }

  match self {
    :init => :init
    :arrive(line) => :arrival(line)
    :run => :plan
    :train(name, given) => {
      :change(:add_line(name, :train, Limits {
        weight: given.max_weight,
        length: given.max_length,
      }))
    }
    :track(name, given) => :change(:add_line(name, :track, Limits { length: given.max_length }))
    :cut(car, to, coupling) => :change(coupling.shunt(:to_tail(car), to))
    :couple(line, to, coupling) => :change(coupling.shunt(:whole(line), to))
    :move(first, last, to, coupling) => :change(coupling.shunt(:between(first, last), to))
    :reverse(line) => :change(:reverse(:whole(line)))
    :turn(first, last) => :change(:reverse(:between(first, last)))
    :bill(car, destination) => :change(:bill(car, destination))
    :unbill(car) => :change(:bill(car, none))
    :weigh(car, weight) => :change(:weigh(car, weight.kilograms))
    :depart(train) => :change(:depart(train))
    :remove(line) => :change(:remove_line(line))
    :sort(line, routes, options) => {
      request = options.request(line, routes)
      if options.dry_run { :question(:dry_run(request)) } else { :change(:sort(request)) }
    }
    :locate(car) => :question(:locate(car))
    :ahead(car, nearest) => :question(:ahead(car, nearest.count))
    :list(line, range) => :question(:list(line, range))
    :tally(line) => :question(:tally(line))
    :lines => :question(:lines)
    :check => :question(:check)
  }
}

// What's wrong with a command's words.
pub data BadCommand { message: Text }

// Reads one row of a plan, such as "cut UP123456 Q101 --turn".
pub fn parse_step(row: [u8]) -> Change {
  text = row.utf8() else fail BadCommand { message: "it isn't UTF-8" }
  words = text.words().list()
  refuse_repeats(words)

  command = cli.parse<Command>("yard", words) catch e { fail BadCommand { message: "{e}" } }
  :change(change) = command.action()
    else fail BadCommand { message: "a plan can't have that command" }
  change
}

// Fails at the first option that's given again. std/cli would keep its last value, and even its
// `reject_repeats` lets a flag through.
pub fn refuse_repeats(words: [Str]) {
  var given = Set<Text>()
  for word in words {
    if word == "--" { break }  // The rest are operands.
    name = option_name(word) else continue
    if given.has(name) { fail BadCommand { message: "{name} was given twice" } }
    given.add(name)
  }
}

// A value that looks like an option has to be joined to its own, as in --rest=-x or -n-x.
fn option_name(word: Str) -> Str? {
  match word.bytes {
    ['-', '-', ..] => word.cut('=').0
    ['-', letter, ..] if letter.is_letter() => word.first_bytes(2)
    else => none
  }
}

fn Coupling.shunt(self, block: Block, line: Name) -> Change {
  place: Place = if @behind is some(car) { :behind(car) } else if @head { :head } else { :tail }
  :shunt(block, Placement { line, place, turns: @turn })
}

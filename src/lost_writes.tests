// A write that the disk lost leaves an earlier image of a page, with a good checksum. These tests
// put such images back in the page file.
import system { FakeDisk }
import ./cars { numbered, plain_totals }
import ./journal { Damaged, page_size }
import ./lines { Limits }
import ./model { Model }
import ./names { name }
import ./pages { Fanout }
import ./store
import ./tree { Spot }
import ./yard { Block, Change, Placement }

with Fs, Disk, FileInfo, FileControl = FakeDisk.new()

// Makes the changes and then a checkpoint. Returns the page file.
fn filed_after(changes: [Change]) -> List<u8> {
  {
    var engine = yard.open(store.find("yard"), :writing)
    for change in changes { _ = engine.apply(change) }
  }

  var opened = store.open(store.find("yard"), :writing)
  opened.checkpoint()
  copy Fs.files["yard/pages"]
}

// Track A is page 3 and has C1 and up, starting in page 5. Track B is page 4.
fn two_tracks(car_count: Int) -> List<Change> {
  [
    :add_line(name("A"), :track, Limits {}),
    :add_line(name("B"), :track, Limits {}),
    :arrive(name("A"), numbered(1, car_count)),
  ]
}

fn shunt(block: Block, line: Str) -> Change { :shunt(block, Placement { line: name(line) }) }

fn between(one: Int, other: Int) -> Block { :between(name("C{one}"), name("C{other}")) }

fn put_back(id: Int, earlier: [u8]) {
  start = (id + 1) * page_size
  var file = copy Fs.files["yard/pages"]
  file[start..start + page_size].copy_from(earlier[start..start + page_size])
  Fs.files["yard/pages"] = file
}

fn lose_write(id: Int, change: Change, fanout: Fanout = 16) {
  yard.create("yard", fanout)
  earlier = filed_after(two_tracks(10))
  _ = filed_after([change])
  put_back(id, earlier)
}

test "a leaf and a line that disagree give no position and no totals" {
  lose_write(each(3, 5), shunt(between(2, 3), "B"))
  var engine = yard.open(store.find("yard"), :reading)
  expect engine.find(name("C5")) fails Damaged { what: "page 5 doesn't match the link to it" }
  expect engine.lines() fails Damaged { what: "page 5 doesn't match the link to it" }
  expect engine.find(name("C3")).1.ahead.cars == 1
}

test "a whole line isn't moved or reversed on the word of totals that are out of date" {
  lose_write(3, shunt(between(2, 3), "B"))
  var engine = yard.open(store.find("yard"), :writing)
  _ = engine.apply(:add_line(name("T"), :train, Limits { weight: 9000, length: 9000 }))
  expect engine.apply(
    each(shunt(:whole(name("A")), "T"), Change.reverse(:whole(name("A"))))
  ) fails Damaged { what: "page 5 doesn't match the link to it" }
}

test "a line doesn't show cars that have gone to another" {
  lose_write(3, shunt(:whole(name("A")), "B"))
  var engine = yard.open(store.find("yard"), :reading)
  expect engine.line(name("A")) fails Damaged { what: "page 5 doesn't match the link to it" }
}

test "an index that's out of date doesn't answer for one line with another" {
  yard.create("yard")
  earlier = filed_after(two_tracks(10))
  _ = filed_after([:remove_line(name("B")), :add_line(name("C"), :track, Limits {})])
  put_back(1, earlier)
  var engine = yard.open(store.find("yard"), :writing)
  expect engine.line(name("B")) fails Damaged { what: "page 4 isn't B" }
  expect engine.apply(shunt(between(2, 3), "B")) fails Damaged { what: "page 4 isn't B" }
}

test "the list of lines doesn't show one that was removed, in place of one that was added" {
  yard.create("yard")
  earlier = filed_after(two_tracks(10))
  _ = filed_after([:remove_line(name("B")), :add_line(name("C"), :track, Limits {})])
  put_back(4, earlier)
  var engine = yard.open(store.find("yard"), :reading)
  expect engine.lines() fails Damaged { what: "page 4 isn't C" }
}

test "the list of lines doesn't show one twice" {
  yard.create("yard", 4)
  var present = Set<Track>()
  earlier = filed_after(toggle(edit present, [0, 1, 2, 3, 4, 5]))
  _ = filed_after(toggle(edit present, [6]))  // This splits the index's second leaf.
  put_back(8, earlier)
  var engine = yard.open(store.find("yard"), :reading)
  expect engine.lines() fails Damaged { what: "L4 is out of order in its index" }
}

test "a header that's out of date doesn't hand out a page that has cars" {
  lose_write(0, shunt(between(2, 3), "B"))
  var engine = yard.open(store.find("yard"), :writing)
  expect engine.apply(:add_line(name("C"), :track, Limits {})) fails Damaged {
    what: "page 6 is in use, but isn't counted",
  }

  expect engine.find(name("C3")).1.ahead.cars == 1
}

// Asks every question, and returns how many were answered. Each answer has to be the model's.
fn right_answers(model: Model) -> Int {
  var engine = yard.open(store.find("yard"), :reading), count = 0
  for line_name, plain in model.lines {
    {
      line = engine.line(line_name)
      expect line.totals() == plain_totals(plain.cars)
      listed = engine.cars_in(line, 0, line.totals().cars)
      expect listed == plain.cars
      count += 1
    } catch Damaged(_) {}

    for at, car in plain.cars {
      (line, spot) = engine.find(car.name) catch Damaged(_) { continue }
      expect line.name == line_name and line.totals() == plain_totals(plain.cars)
      expect spot == Spot { car, ahead: plain_totals(plain.cars[..at]) }
      count += 1
    }
  }

  count
}

test "whichever page of a move is lost, each answer is right or reports damage" {
  yard.create("yard", 4)
  setup = two_tracks(50) + [shunt(between(41, 50), "B")]
  change = shunt(each(between(2, 3), between(7, 30), between(14, 40)), "B")
  earlier = filed_after(setup)
  later = filed_after([change])

  var model = Model {}, noticed = 0
  for step in setup + [change] { model = try model.after(step) }
  expect right_answers(model) == 52
  for id in 0..earlier.size / page_size - 1 {
    put_back(id, earlier)
    if right_answers(model) < 52 { noticed += 1 }
    put_back(id, later)
  }

  expect noticed >= 5
}

// Removes each of these tracks if it's there, and otherwise adds it.
fn toggle(edit present: Set<Track>, tracks: [Track]) -> List<Change> {
  var changes = List<Change>()
  for track in tracks {
    if present.add(track) {
      changes.push(:add_line(name("L{track}"), :track, Limits {}))
    } else {
      _ = present.swap_remove(track)
      changes.push(:remove_line(name("L{track}")))
    }
  }

  changes
}

type Track = Int where 0 <= it <= 9

test "whichever page is lost as lines come and go, each is listed once and can be looked up" (
  first: [Track; 12],
  then: [Track; 6],
) {
  yard.create("yard", 4)
  var present = Set<Track>()
  earlier = filed_after(toggle(edit present, first))
  later = filed_after(toggle(edit present, then))
  for id in 0..earlier.size / page_size - 1 {
    put_back(id, earlier)
    var engine = yard.open(store.find("yard"), :reading)
    listed = engine.lines() catch Damaged(_) { [] }
    expect listed.map(line => line.name) == Set.of(listed.map(line => line.name)).keys().sorted()
    for line in listed { expect engine.line(line.name) == line }
    put_back(id, later)
  }
}

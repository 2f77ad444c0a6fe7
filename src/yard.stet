// The engine: a yard of lines, the changes that can be made to it, and what a clerk can ask of it.
part maneuvers, sorts, outcomes, guarantees, proofs/maneuvers, proofs/outcomes, proofs/sorts

import io
import ./audit { Census }
import ./cars { Car, Measure }
import ./contents { Contents }
import ./forests { Forest, cars_of_all, cars_on, faced, forest, listed, rework, tree_on }
import ./index
import ./layouts {
  has_only_set, is_named, is_same_but_for_cars, is_same_line, is_sound, is_sound_with, line_at,
}
import ./journal { Damaged, PageId }
import ./lines { Line }
import ./names { Name }
import ./nodes { Branch, Entry }
import ./pager { Pager, car_index, line_index }
import ./pages { Fanout, Slot, max_fanout }
import ./routing { Move, SortRequest, Receiver, Receivers, sent_to }
import ./store { Access }
import ./tree { Spot }

pub type Change =
  | add_line(name: Name, kind: lines.Kind, limits: lines.Limits)
  | remove_line(line: Name)
  | arrive(line: Name, cars: List<Car>)
  | depart(train: Name)
  | shunt(Block, Placement)
  | reverse(Block)
  | bill(car: Name, bound_for: Name?)
  | weigh(car: Name, weight: Measure)
  | sort(SortRequest)

// What a change has done. Only a sort has a switch list.
pub data Done { pages: Int, switch_list: List<Move> }

// Cars that stand together on one line.
pub type Block =
  | whole(line: Name)
  | to_tail(first: Name)             // that car, and all behind it
  | between(one: Name, other: Name)  // those two cars, in either order, and all between them

pub type Place = head | tail | behind(car: Name)

// Where a block is coupled, and whether it's turned around on the way.
pub data Placement { line: Name, place: Place = :tail, turns: Bool = false }

// Why a change wasn't made, or a question has no answer. Passing a limit is a `lines.OverLimit`.
pub type Refusal =
  | no_line(Name)
  | no_car(Name)
  | line_exists(Name)
  | car_exists(Name)
  | car_repeated(Name)
  | not_empty(Name)
  | not_a_train(Name)
  | no_cars(Name)
  | onto_itself(Name)
  | not_on_line(car: Name, line: Name)
  | in_block(Name)
  | own_route(Name)
  | nothing_to_sort(Name)
  | no_room(Name)

pub fn Refusal.message(self) -> Text {
  match self {
    :no_line(line) => "there's no train or track {line}"
    :no_car(car) => "there's no car {car}"
    :line_exists(line) => "there's already a train or track {line}"
    :car_exists(car) => "{car} is already in the yard"
    :car_repeated(car) => "{car} is listed twice"
    :not_empty(line) => "{line} still has cars"
    :not_a_train(line) => "{line} is a track, and only a train can depart"
    :no_cars(line) => "{line} has no cars"
    :onto_itself(line) => "{line} can't be coupled to itself"
    :not_on_line(car, line) => "{car} isn't on {line}"
    :in_block(car) => "{car} is one of the cars that would move"
    :own_route(line) => "{line} can't be sorted onto itself"
    :nothing_to_sort(line) => "no car on {line} would move"
    :no_room(car) => "there's no room for {car} on any line of its route"
  }
}

pub type Yard { pager: Pager }

pub fn create(path: Path, fanout: Fanout = max_fanout) { pager.create(path, fanout) }

pub fn open(take folder: io.Folder, access: Access) -> Yard {
  Yard { pager: pager.open(folder, access) }
}

// Makes a change whole and durable, or not at all.
pub fn Yard.apply(edit self, change: Change) -> Done {
  // A change that's refused never reaches the journal, and one that's reported has.
  claim before Pager.commit(_) { Yard.stage returned _ }
  claim if succeeds { Pager.commit returned _ }
  claim Pager.commit.calls.size <= 1

  // A change does what it would to plain lists, and leaves a sound yard sound.
  claim if succeeds and @pager.is_faithful and is_sound(old @pager.contents) {
    is_sound(@pager.contents)
      and is_made(old @pager.contents, @pager.contents, change, result.switch_list)
  }

  // A refusal leaves every line as it was at the last commit.
  claim if succeeds { identical(@pager.stored, @pager.contents) }
  claim if fails Refusal(_) or fails lines.OverLimit(_) {
    identical(@pager.contents, old @pager.stored) and identical(@pager.stored, old @pager.stored)
  }

  switch_list = @stage(change) catch failure {
    @pager.abandon()
    fail failure
  }

  Done { pages: @pager.commit(), switch_list }
}

// Call this between changes, or the journal grows without end.
pub fn Yard.checkpoint_if_due(edit self) { @pager.checkpoint_if_due() }

// Writes the change's pages in memory, and returns its switch list. It can be refused at any point.
fn Yard.stage(edit self, change: Change) -> List<Move> {
  claim never uses files except [files.read]
  claim identical(@pager.stored, old @pager.stored)
  claim if succeeds and @pager.is_faithful and is_sound(old @pager.contents) {
    is_sound(@pager.contents) and is_made(old @pager.contents, @pager.contents, change, result)
  }

  match change {
    :add_line(name, kind, limits) => @add_line(Line.new(name, kind, limits))
    :remove_line(line) => @remove_line(line)
    :arrive(line, cars) => @arrive(line, cars)
    :depart(train) => @depart(train)
    :shunt(block, placement) => @shunt(block, placement)
    :reverse(block) => @reverse(block)
    :bill(car, bound_for) => @bill(car, bound_for)
    :weigh(car, weight) => @weigh(car, weight)
    :sort(request) => return @sort(request)
  }

  []
}

fn Yard.add_line(edit self, line: Line) {
  spec before = old @pager.contents
  claim if succeeds and @pager.is_faithful and is_sound(before) and line.root is none {
    is_sound(@pager.contents) and any id: PageId { has_added(before, @pager.contents, line, id) }
  }

  if index.get(edit @pager, line_index, line.name) is not none {
    fail Refusal.line_exists(line.name)
  }

  page = @pager.add(:line(line))
  index.put(edit @pager, line_index, line.name, page)
  proof layouts.setting(before, @pager.contents, page, [])
}

fn Yard.remove_line(edit self, name: Name) {
  spec before = old @pager.contents
  claim if succeeds and @pager.is_faithful and is_sound(before) {
    is_sound(@pager.contents) and is_made(before, @pager.contents, :remove_line(name), [])
  }

  page = @page_of(name)
  if @pager.line(page).root is not none { fail Refusal.not_empty(name) }

  @free_line(name, page)
}

// The line's tree has to be gone already.
fn Yard.free_line(edit self, name: Name, page: PageId) {
  spec before = old @pager.contents
  claim if succeeds { @pager.follows(old @pager) }
  claim if succeeds
      and @pager.is_faithful
      and is_sound_with(forest(before, []), page)
      and is_named(before, page, name) {
    is_sound(@pager.contents) and has_removed(before, @pager.contents, name, page)
  }

  index.remove(edit @pager, line_index, name)
  @pager.free(page)
  proof layouts.setting(before, @pager.contents, page, [])
}

fn Yard.arrive(edit self, name: Name, cars: [Car]) {
  spec before = old @pager.contents
  claim if succeeds and @pager.is_faithful and is_sound(before) {
    is_sound(@pager.contents)
      and any id: PageId { has_arrived(before, @pager.contents, name, cars, id) }
  }

  page = @page_of(name)
  @refuse_twins(cars)
  standing = @pager.line(page).totals().cars
  arriving = tree.build(edit @pager, cars)
  spec built = @pager.contents
  proof layouts.totals_are_true(before, page)
  proof layouts.reworking(forest(before, []), forest(built, listed(arriving)), none)
  @couple(arriving, page, standing)
}

fn Yard.refuse_twins(edit self, cars: [Car]) {
  claim if succeeds { @pager.is_as(old @pager) }

  var seen = Set<Name>()
  for car in cars {
    if not seen.add(car.name) { fail Refusal.car_repeated(car.name) }
    if index.get(edit @pager, car_index, car.name) is not none { fail Refusal.car_exists(car.name) }
  }
}

fn Yard.depart(edit self, name: Name) {
  spec before = old @pager.contents
  claim if succeeds and @pager.is_faithful and is_sound(before) {
    is_sound(@pager.contents) and is_made(before, @pager.contents, :depart(name), [])
  }

  page = @page_of(name)
  train = @pager.line(page)
  if train.kind is not :train { fail Refusal.not_a_train(name) }

  spec lifted = forest(before, listed(train.root))
  if train.root is some(root) { tree.destroy(edit @pager, root) }
  proof layouts.reworking(lifted, forest(@pager.contents, []), page)
  prove if @pager.is_faithful and is_sound(before) {
    is_sound_with(forest(@pager.contents, []), page)
      and layouts.are_lines_kept(before, @pager.contents, page)
  }

  @free_line(name, page)
  prove if @pager.is_faithful and is_sound(before) {
    has_removed(before, @pager.contents, name, page)
  }
}

fn Yard.bill(edit self, name: Name, bound_for: Name?) {
  spec before = old @pager.contents
  claim if succeeds and @pager.is_faithful and is_sound(before) {
    is_sound(@pager.contents)
      and is_amendment(before, @pager.contents, name, :destination(bound_for))
  }

  (line, spot) = @spot_of(name)
  @rewrite_car(line, spot.ahead.cars, Car { ..spot.car, bound_for })
}

fn Yard.weigh(edit self, name: Name, weight: Measure) {
  spec before = old @pager.contents
  claim if succeeds and @pager.is_faithful and is_sound(before) {
    is_sound(@pager.contents) and is_amendment(before, @pager.contents, name, :weight(weight))
  }

  (line, spot) = @spot_of(name)
  @rewrite_car(line, spot.ahead.cars, Car { ..spot.car, weight })
}

// Rewrites the car that has `at` ahead of it, unless that would pass one of the line's limits.
fn Yard.rewrite_car(edit self, line: PageId, at: Int, car: Car) {
  spec before = old @pager.contents
  spec cars = forests.with_car(cars_on(before, line), at, car)
  claim if succeeds { @pager.follows(old @pager) }
  claim if succeeds and @pager.is_faithful and is_sound(before) {
    is_sound(@pager.contents) and has_only_set(before, @pager.contents, line, cars)
  }

  root = @pager.line(line).root else panic("the car is on this line")
  rewritten = tree.rewrite_car(edit @pager, root, at, car)
  spec reworked = forest(@pager.contents, listed(rewritten))
  @set_cars(line, rewritten)
  proof rehanging(before, line, reworked, @pager.contents)
}

// Hangs a tree on the line at `page`, unless that would pass one of its limits.
fn Yard.set_cars(edit self, page: PageId, root: Branch?) {
  spec loose = forest(old @pager.contents, listed(root))
  claim if succeeds { @pager.follows(old @pager) }
  claim if succeeds and @pager.is_faithful { is_hung(loose, page, @pager.contents) }

  line = @pager.line(page).with_root(root)
  @pager.write(page, :line(line))
  if root is some(branch) { tree.attach(edit @pager, branch, page) }
}

// The line now has this tree, and no other page has changed.
spec fn is_hung(loose: Forest, line: PageId, after: Contents) -> Bool {
  layouts.differs_in_line(loose.pages, after, line)
    and is_same_but_for_cars(loose.pages, after, line)
    and tree_on(after, line) == loose.trees
}

fn Yard.page_of(edit self, line: Name) -> PageId {
  claim @pager.is_as(old @pager)
  claim if succeeds and @pager.is_faithful { is_named(@pager.contents, result, line) }

  page = index.get(edit @pager, line_index, line) else fail Refusal.no_line(line)
  _ = @checked_line(Slot { name: line, page })
  page
}

// Returns the line that the index names. A whole line is counted, moved or reversed by its link
// alone, so that link is checked too.
fn Yard.checked_line(edit self, slot: Slot) -> Line {
  line = @pager.line(slot.page)
  if line.name != slot.name { fail Damaged { what: "page {slot.page} isn't {slot.name}" } }
  if line.root is some(root) { tree.check_root(edit @pager, root, slot.page) }
  line
}

fn Yard.spot_of(edit self, car: Name) -> (PageId, Spot) {
  spec pages = old @pager.contents
  claim @pager.is_as(old @pager)
  claim if succeeds and @pager.is_faithful and is_sound(pages) {
    line_at(pages, result.0) is not none
      and result.1.car.name == car
      and result.1.is_in(cars_on(pages, result.0))
  }

  found = tree.find(edit @pager, car) else fail Refusal.no_car(car)
  found
}

pub fn Yard.line(edit self, name: Name) -> Line {
  claim if succeeds { @pager.is_as(old @pager) }
  claim if succeeds and @pager.is_faithful {
    result.name == name and any id: PageId { line_at(@pager.contents, id) == result }
  }

  page = @page_of(name)
  line = @pager.line(page)
  line
}

// In the order of their names.
pub fn Yard.lines(edit self) -> List<Line> {
  index.slots(edit @pager, line_index).map(slot => @checked_line(slot))
}

pub fn Yard.find(edit self, car: Name) -> (Line, Spot) {
  spec pages = old @pager.contents
  claim if succeeds { @pager.is_as(old @pager) }

  // The car is on that line, where a plain list of its cars has it, and faces as it does there.
  claim if succeeds and @pager.is_faithful and is_sound(pages) {
    result.1.car.name == car and any id: PageId {
      line_at(pages, id) == result.0 and result.1.is_in(cars_on(pages, id))
    }
  }

  (page, spot) = @spot_of(car)
  (@pager.line(page), spot)
}

// Returns a line's cars from `start` up to `end`, counting from 0 at its head.
pub fn Yard.cars_in(edit self, line: Line, start: Int, end: Int) -> List<Car> {
  spec pages = old @pager.contents
  claim every id: PageId {
    if succeeds
        and @pager.is_faithful
        and is_sound(pages)
        and line_at(pages, id) == line
        and 0 <= start <= end <= line.totals().cars {
      result == cars_on(pages, id)[start..end]
    }
  }

  prove every id: PageId {
    if is_sound(pages) and line_at(pages, id) == line {
      forest(pages, listed(line.root)).is_sound() and line.totals().cars == cars_on(pages, id).size
    }
  } by {
    layouts.totals_are_true(pages, id)
  }

  tree.cars_in(edit @pager, line.root, start, end)
}

pub fn Yard.check(edit self) -> Census { audit.check(edit @pager) }

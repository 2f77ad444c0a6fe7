// What one page of a line's tree holds, and the arithmetic on it.
//
// The flag that marks a branch as reversed is kept in the link to it and not in its own page. So
// passing a flag down one level changes one page, and none of its children.
import ./cars { Car, Totals }
import ./journal { PageId }

// A link to a page, standing for all the cars below it. If it's reversed, they come in the opposite
// order from the one that the page gives, and each faces the other way.
pub data Branch { page: PageId, totals: Totals, is_reversed: Bool = false }

pub type Entry = car(Car) | branch(Branch)

// A leaf has height 0 and holds cars. Any other node holds branches that are one level lower. The
// parent of a root is the page of its line.
pub data Node { parent: PageId, height: u8, entries: List<Entry> }

pub fn Branch.turned(self) -> Branch { Branch { ..self, is_reversed: not @is_reversed } }

pub fn Entry.totals(self) -> Totals {
  match self {
    :car(car) => car.totals()
    :branch(branch) => branch.totals
  }
}

pub fn Entry.is_reversed(self) -> Bool {
  match self {
    :car(car) => car.is_reversed
    :branch(branch) => branch.is_reversed
  }
}

pub fn Entry.turned(self) -> Entry {
  claim result.totals() == @totals() and result.is_reversed() != @is_reversed()

  match self {
    :car(car) => :car(car.turned())
    :branch(branch) => :branch(branch.turned())
  }
}

pub proof fn turning_twice_changes_nothing(entry: Entry) { claim entry.turned().turned() == entry }

// Returns a page's entries as they are in the line, given the flag on the link to that page.
pub fn oriented(entries: [Entry], is_reversed: Bool) -> List<Entry> {
  claim result.size == entries.size
  claim every at in 0..entries.size {
    result[at] == if is_reversed { entries[entries.size - 1 - at].turned() } else { entries[at] }
  }

  if is_reversed { entries.reversed().map(entry => entry.turned()) } else { copy entries }
}

pub fn has_billed_car(entries: [Entry]) -> Bool {
  entries.any(entry => entry is :car(car) and car.bound_for is not none)
}

pub fn total_of(entries: [Entry]) -> Totals {
  claim result.cars == entries.sum(entry => entry.totals().cars)
  claim result.weight == entries.sum(entry => entry.totals().weight)
  claim result.length == entries.sum(entry => entry.totals().length)

  var total = Totals {}
  for entry in entries { total = total.plus(entry.totals()) }
  total
}

// Finds the entry that holds the car with `ahead` cars ahead of it. Returns its index, and how many
// of those cars are in that entry.
pub fn locate(entries: [Entry], ahead: Int) -> (Int, Int)? {
  require ahead >= 0
  claim if result is some((index, inside)) {
    0 <= index < entries.size
      and 0 <= inside < entries[index].totals().cars
      and entries[..index].sum(entry => entry.totals().cars) + inside == ahead
  } else {
    entries.sum(entry => entry.totals().cars) <= ahead
  }

  var left = ahead
  for index, entry in entries {
    if left < entry.totals().cars { return (index, left) }
    left -= entry.totals().cars
  }

  none
}

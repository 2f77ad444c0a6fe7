// A line is a train or a track: a name, its limits and the root of its tree of cars.
import ./cars { Totals }
import ./names { Name }
import ./nodes { Branch }

pub type Kind = train | track

// In kilograms or centimeters.
pub type Limit = Int where it >= 1

pub data Limits { weight: Limit? = none, length: Limit? = none }

pub table Quantity | unit: Str {
  weight           | "kg"
  length           | "cm"
}

// The line would have had `needed` of something that it may have only `limit` of.
pub data OverLimit { line: Name, quantity: Quantity, needed: Int, limit: Int }

pub fn OverLimit.message(self) -> Text {
  unit = @quantity.unit
  "{@line} would be {@needed} {unit}, over its {@quantity.name} limit of {@limit} {unit}"
}

pub type Line {
  pub readonly name: Name,
  pub readonly kind: Kind,
  pub readonly limits: Limits,
  pub readonly root: Branch? = none,  // none if it has no cars
}
  // No line is ever over a limit, so no page is written that says so.
  claim if @root is some(root) and @limits.weight is some(most) { root.totals.weight <= most }
  claim if @root is some(root) and @limits.length is some(most) { root.totals.length <= most }

pub fn Line.new(name: Name, kind: Kind, limits: Limits) -> Line {
  claim result.name == name and result.kind == kind and result.limits == limits
  claim result.root is none

  Line { name, kind, limits }
}

pub fn Line.totals(self) -> Totals { @root?.totals else Totals {} }

// Returns this line with other cars on it. It's the only way to give a line any.
pub fn Line.with_root(self, root: Branch?) -> Line {
  claim succeeds == (root is none or (root is some(new) and fits(new.totals, @limits)))
  claim if succeeds { result.root == root and result.limits == @limits }

  if root is some(branch) {
    if @limits.weight is some(limit) and branch.totals.weight > limit {
      fail OverLimit { line: @name, quantity: :weight, needed: branch.totals.weight, limit }
    }

    if @limits.length is some(limit) and branch.totals.length > limit {
      fail OverLimit { line: @name, quantity: :length, needed: branch.totals.length, limit }
    }
  }

  Line { ..self, root }
}

spec fn fits(totals: Totals, limits: Limits) -> Bool {
  (if limits.weight is some(most) { totals.weight <= most } else { true })
    and (if limits.length is some(most) { totals.length <= most } else { true })
}

// Why no maneuver loses or repeats a car.
part of yard

spec fn is_car_kept(before: Contents, after: Contents, name: Name, line: PageId) -> Bool {
  opaque

  (not is_only_on(before, name, line) or any id: PageId { is_only_on(after, name, id) })
    and (not is_absent(before, name) or is_absent(after, name))
}

proof fn turning_keeps_copies(name: Name, cars: [Car], is_turned: Bool) {
  claim copies_of(name, faced(cars, is_turned)) == copies_of(name, cars)
}

proof fn reversal_keeps(before: Contents, after: Contents, span: Span, name: Name, line: PageId) {
  claim if span.is_in(before) and has_reversed(before, after, span) {
    is_car_kept(before, after, name, line)
  }

  if span.is_in(before) and has_reversed(before, after, span) {
    turning_keeps_copies(name, span.cars(before), true)
    prove every id: PageId {
      copies_of(name, cars_on(after, id)) == copies_of(name, cars_on(before, id))
    }

    prove is_only_on(before, name, line) == is_only_on(after, name, line)
  }
}

proof fn shunt_keeps(
  before: Contents,
  after: Contents,
  span: Span,
  placement: Placement,
  target: PageId,
  at: Int,
  name: Name,
  line: PageId,
) {
  spec is_ready = span.is_in(before) and has_shunted(before, after, span, placement, target, at)
  claim if is_ready { is_car_kept(before, after, name, line) }

  if is_ready {
    turning_keeps_copies(name, span.cars(before), placement.turns)
    moved = copies_of(name, span.cars(before))
    prove copies_of(name, span.replaced(before, span.line, [])) + moved
      == copies_of(name, cars_on(before, span.line))
    prove copies_of(name, cars_on(after, target))
      == copies_of(name, span.replaced(before, target, [])) + moved
    prove every id: PageId {
      copies_of(name, cars_on(after, id))
        == copies_of(name, cars_on(before, id))
          + (if id == target { moved } else { 0 })
          - (if id == span.line { moved } else { 0 })
    }

    prove 0 <= moved <= copies_of(name, cars_on(before, span.line))
    if is_only_on(before, name, line) {
      prove is_only_on(after, name, if moved > 0 { target } else { line })
    }
  }
}

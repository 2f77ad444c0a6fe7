// Two commands that run at once.
import server/scenarios { check_concurrent }
import ./clerk { fill_yard, reads, with_no_yard, with_yard }
import ./yard_files { put_pages }

test "two clerks at once act as if one went after the other" with scenarios {
  (first, second) = each(
    ("y cut C30 Q", "y move C5 C20 IN"),
    ("y move D E Q", "y move A B Q"),  // Either fits in Q, but not both.
    ("y couple Q IN", "y list IN"),
    ("y sort IN CHI=Q,OUT", "y move E E Q"),  // The move takes some of the sort's room.
    ("y sort IN CHI=Q,OUT", "y sort IN CHI=OUT KC=Q"),
    ("y sort IN CHI=Q,OUT --dry-run", "y bill C CHI"),
    ("y weigh C5 60", "y weigh C20 60"),  // Q has room for either weight, but not both.
    ("y weigh E 101", "y move E E Q"),    // E only fits in Q at its old weight.
    ("y where C20", "y depart Q"),
  )
  with_yard(() => {
    fill_yard()
    check_concurrent(first, second, reads: reads)
  })
}

test "two clerks who both find the receipt lost act as if one went after the other" with scenarios {
  second = each("y where C20", "y cut C30 Q")
  with_yard(() => {
    fill_yard()
    put_pages("y", "")
    check_concurrent("y list IN", second, reads: reads)
  })
}

test "two inits at once make one yard" with scenarios {
  with_no_yard(() => check_concurrent("y init", "y init", reads: ["y check"]))
}

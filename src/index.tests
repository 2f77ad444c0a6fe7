import random
import system { FakeDisk }
import ./names { name }
import ./pager { car_index, new_pager }

with Fs, Disk, FileInfo, FileControl = FakeDisk.new()

fn free_count(edit pager: Pager) -> Int {
  var count = 0, next = pager.header().first_free
  while next is some(id) {
    count += 1
    next = pager.next_free(id)
  }

  count
}

test "an index agrees with a map as it grows and shrinks, and gives its pages back" (seed: u16) {
  var pager = new_pager(4), rng = random.new(seed), model = Map<Name, PageId>()
  for step in 0..600 {
    key = name("N{rng.below(150)}")
    expect get(edit pager, car_index, key) == model.get(key)

    // Removals are rare at first, and common later.
    if model.has(key) and rng.below(400) < step {
      remove(edit pager, car_index, key)
      _ = model.swap_remove(key)
    } else {
      put(edit pager, car_index, key, u32(step))
      model[key] = u32(step)
    }
  }

  in_order = model.keys().sorted()
  expect slots(edit pager, car_index) == in_order.map(key => Slot { name: key, page: model[key] })

  for key in model.keys() { remove(edit pager, car_index, key) }
  expect pager.index_node(car_index) == IndexNode {}
  expect free_count(edit pager) == Int(pager.header().page_count) - 3
}

test "changing what a name stands for writes one page" {
  var pager = new_pager(4)
  for number in 0..100 { put(edit pager, car_index, name("N{number}"), 7) }
  _ = pager.commit()
  put(edit pager, car_index, name("N50"), 8)
  expect pager.commit() == 1
}

test "an index page at the wrong depth, or an empty one, is damage and not a missing name" {
  var pager = new_pager(4)
  for number in 0..5 { put(edit pager, car_index, name("N{number}"), 7) }
  id = pager.index_node(car_index).slots[0].page
  slots: List<Slot> = [Slot { name: name("N0"), page: car_index }]
  pager.write(id, :index(each(IndexNode {}, IndexNode { height: 1, slots })))
  expect get(edit pager, car_index, name("N0")) fails Damaged {
    what: "page {id} doesn't belong where its index has it",
  }
}

test "a name that a lookup would miss isn't listed" {
  var pager = new_pager(4)
  for number in 0..5 { put(edit pager, car_index, name("N{number}"), 7) }
  var root = pager.index_node(car_index)
  root.slots[1].name = name("N1")
  pager.write(car_index, :index(root))
  expect slots(edit pager, car_index) fails Damaged { what: "N1 is out of order in its index" }
}

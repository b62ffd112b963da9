fn at(x: Int) -> Cell { Cell { x, y: 0 } }

test "a log that's met at the nose drops out six cells later, having gone three" {
  var sledge = Sledge { ..Sledge.new(at(1)), rollers: [false; slots] }
  expect sledge.next_cell(:forward) == at(3)
  expect sledge.advance(:east, true) is none
  for _ in 0..5 { expect sledge.advance(:east, false) is none }
  expect sledge.advance(:east, false)?.cell == at(6)
  expect sledge.bell().cell == at(8) and sledge.roller_count() == 0
}

test "the body follows the nose round a bend" {
  var sledge = Sledge.new(at(1))
  _ = sledge.advance(:southeast, true)
  _ = sledge.advance(:south, true)
  expect [sledge.tail().cell, sledge.bell().cell] == [at(2), at(3)]
  expect sledge.nose().cell == Cell { x: 4, y: 1 }
  expect sledge.next_cell(:forward) == Cell { x: 4, y: 2 } and sledge.next_cell(:back) == at(1)
}

test "there's no way back from the start" { expect Sledge.new(at(1)).next_cell(:back) is none }

test "going back undoes going forward" (rollers: [Bool; slots], heading: Heading, meets_log: Bool) {
  before = Sledge { ..Sledge.new(at(1)), rollers }
  var sledge = copy before
  dropped = sledge.advance(heading, meets_log)
  returned = sledge.retreat(dropped is not none)
  expect sledge == before
  expect returned == if meets_log { some(Stretch { cell: at(3), heading }) } else { none }
}

import ./scenes { at, haul_on }

test "nearest goes by the minutes' walk, round walls and the sledge, and through mud" {
  expect nearest(haul_on([".#@...", "......", "....B."]), [at(0, 0), at(5, 0)]) == at(5, 0)
  expect nearest(haul_on([".@...", ".B...", "....."]), [at(1, 2), at(4, 0)]) == at(4, 0)
  expect nearest(haul_on(["~~@...", "....B."]), [at(0, 0), at(5, 0)]) == at(5, 0)
}

test "ties go to the northmost, and then the westmost" {
  haul = haul_on(["...", ".@.", "...", ".B."])
  expect nearest(haul, [at(0, 2), at(2, 0)]) == at(2, 0)
  expect nearest(haul, [at(1, 2), at(2, 1), at(0, 1)]) == at(0, 1)
}

test "there's no way into a wall or the sledge, or to what they shut off" {
  expect nearest(haul_on(["@#.", ".B."]), [at(1, 0), at(0, 1), at(2, 0), at(-1, 0)]) is none
}

test "a route ignores carts" {
  haul = haul_on(["@E=", "...", ".B."])
  expect nearest(haul, [at(1, 1), at(2, 0)]) == at(2, 0) and first_step(haul, at(2, 0)) == :east
}

test "a step that's ruled out is avoided, but only in that direction and from that side" {
  haul = haul_on(["@..", "...", ".B."])
  outward = Set.of([(at(0, 0), at(1, 0))])
  expect nearest(haul, [at(1, 0), at(1, 1)], outward) == at(1, 1)
  expect nearest(haul, [at(1, 0)], outward) == at(1, 0)
    and first_step(haul, at(1, 0), outward) == :south
  expect first_step(haul, at(1, 1), Set.of([(at(1, 0), at(1, 1))])) == :south
  expect first_step(haul, at(1, 1), Set.of([(at(1, 1), at(1, 0))])) == :east
}

test "between equally quick steps it's north, east, south and then west" {
  haul = haul_on(["...", ".@.", "...", ".B."])
  expect first_step(haul, each(at(0, 0), at(2, 0))) == :north
  expect first_step(haul, at(2, 2)) == :east and first_step(haul, at(0, 2)) == :south
}

test "a route goes round mud only when that's as quick" {
  expect first_step(haul_on([".....", "@~...", ".B..."]), at(4, 1)) == :east
  expect first_step(haul_on([".....", "@~~..", ".B..."]), at(4, 1)) == :north
}

import ./scenes { at, haul_on, play }

test "a step takes a minute, or two in mud" {
  var haul = haul_on(["@.,~", ".B.."])
  play(edit haul, "EEE")
  expect haul.player == at(3, 0) and haul.minutes == 4
}

test "walls, the sledge and the edge of the map stop the player, and take no time" {
  var haul = haul_on(["@#.", ".B."])
  before = copy haul
  expect haul.act(:walk(each(:east, :south, :west, :north))) fails :no_way_through
  expect haul == before
}

test "the player carries one log at a time, and a cell holds one" {
  var haul = haul_on(["@oo.", ".B.."])
  expect play(edit haul, "o") fails :no_log_here
  expect play(edit haul, "EoEo") fails :cell_taken
  play(edit haul, "Eo")
  expect haul.logs.map(log => log.cell) == [at(2, 0), at(3, 0)] and not haul.is_carrying
}

test "a freed log is carried round to the front, and the bell comes home" {
  var haul = haul_on(["@........", ".B....XX."])
  play(edit haul, ">>>")
  expect haul.logs.map(log => log.cell) == [at(1, 1)]
  expect play(edit haul, ">") fails :needs_a_log
  play(edit haul, "ESoNEEEEESo>")
  expect haul.player == at(6, 0) and not haul.is_home()
  play(edit haul, ">")
  expect haul.is_home()
  expect play(edit haul, "W") fails :over
}

test "the bell needs three rollers over grass, and four over mud" {
  var grass = haul_on(["@.....", ".B,,,,"]), mud = haul_on(["@.....", ".B~o.."])
  play(edit grass, ">")
  expect play(edit grass, ">") fails :needs_a_log
  play(edit mud, ">")
  expect mud.sledge.roller_count() == 4
  mud = haul_on(["@.....", ".B~..."])
  expect play(edit mud, ">") fails :needs_a_log
}

test "the sledge stops at a wall, and backs up as far as it came" {
  var haul = haul_on(["@....", ".B..#"])
  expect play(edit haul, ">>") fails :wall_in_the_way
  expect haul.sledge.bell().cell == at(2, 1)
  expect play(edit haul, "<<") fails :wall_in_the_way
  expect haul.sledge == Sledge.new(at(1, 1))
}

test "in a narrow lane the player backs away from the sledge, and at its end climbs over" {
  var haul = haul_on([".B.@.#"])
  play(edit haul, ">")
  expect haul.player == at(4, 0)
  play(edit haul, ">")
  expect haul.player == at(1, 0)
}

import ./scenes { at, haul_on, play, run_out }

test "a step takes a minute, or two in mud" {
  var haul = haul_on(["@.,~", ".B.."])
  play(edit haul, "lll")
  expect haul.player == at(3, 0) and haul.minutes == 4
}

test "walls, the sledge and the edge of the map stop the player, and take no time" {
  var haul = haul_on(["@#.", ".B."])
  before = copy haul
  expect haul.act(:walk(each(:east, :south, :west, :north))) fails :no_way_through
  expect haul == before
}

test "houses, the church, hedges, water and trees stop the player and the sledge alike" {
  mark = each("#", "C", "%", "w", "T")
  var haul = haul_on(["..@{mark}", ".B.{mark}"])
  expect play(edit haul, "l") fails :no_way_through
  expect play(edit haul, "E") fails :blocked(:wall)
}

test "the player carries one log at a time, and a cell holds one" {
  var haul = haul_on(["@oo.", ".B.."])
  expect play(edit haul, " ") fails :no_log_here
  expect play(edit haul, "l l ") fails :cell_taken
  play(edit haul, "l ")
  expect haul.logs.map(log => log.cell) == [at(2, 0), at(3, 0)] and not haul.is_carrying
}

test "a freed log is carried round to the front, and the bell comes home" {
  var haul = haul_on(["@........", ".B....XX."])
  play(edit haul, "EEE")
  expect haul.logs.map(log => log.cell) == [at(1, 1)]
  expect play(edit haul, "E") fails :needs_a_log
  play(edit haul, "lj klllllj E")
  expect haul.player == at(6, 0) and not haul.is_home()
  play(edit haul, "E")
  expect haul.is_home()
  expect play(edit haul, "h") fails :over
}

test "the bell needs three rollers over grass, and four over mud" {
  var grass = haul_on(["@.....", ".B,,,,"]), mud = haul_on(["@.....", ".B~o.."])
  play(edit grass, "E")
  expect play(edit grass, "E") fails :needs_a_log
  play(edit mud, "E")
  expect mud.sledge.roller_count() == 4
  mud = haul_on(["@.....", ".B~..."])
  expect play(edit mud, "E") fails :needs_a_log
}

test "a sledge that's too short of rollers for the mud can back off and take on more" {
  var haul = haul_on(["@..o...", ".B.~o.."])
  expect play(edit haul, "EE") fails :needs_more_logs
  play(edit haul, "blll j EE")
  expect haul.sledge.bell().cell == at(3, 1)
}

test "the sledge stops at a wall, and backs up as far as it came" {
  var haul = haul_on(["@....", ".B..#"])
  expect play(edit haul, "EE") fails :blocked(:wall)
  expect haul.sledge.bell().cell == at(2, 1)
  expect play(edit haul, "bb") fails :blocked(:wall)
  expect haul.sledge == Sledge.new(at(1, 1))
}

test "in a narrow lane the player backs away from the sledge, and at its end climbs over" {
  var haul = haul_on([".B.@.#"])
  play(edit haul, "E")
  expect haul.player == at(4, 0)
  play(edit haul, "E")
  expect haul.player == at(1, 0)
}

test "two angled logs take the sledge round a corner, on the course that was shown" {
  var haul = haul_on([".B.o@.", "....o.", "......", "......"])
  play(edit haul, "hxljxxl")
  expect haul.course().map(stretch => stretch.cell) == [at(3, 0), at(4, 1), at(4, 2), at(4, 3)]
  play(edit haul, "EEE")
  expect haul.sledge.nose() == Stretch { cell: at(4, 2), heading: :south }
}

test "a log is laid square to the course, even beyond a bend" {
  var haul = haul_on([".B.o@.", "....o."])
  play(edit haul, "hxlj  ")
  expect haul.log_at(at(4, 1))?.angle == :rising
}

test "a log that lies end on blocks the sledge" {
  var haul = haul_on([".B.o@."])
  expect play(edit haul, "z") fails :no_log_here
  expect play(edit haul, "hzzlE") fails :blocked(:log_end_on)
  expect haul.course().is_empty()
}

test "backing off an angled log leaves it as it lay, and straightens the sledge" {
  var haul = haul_on([".B.o@.", "......"])
  play(edit haul, "hxlEb")
  expect haul.logs == [Log { cell: at(3, 0), angle: :rising }]
  expect haul.sledge == Sledge.new(at(1, 0))
}

test "on a slope the sledge runs by itself, as far as the level" {
  var haul = haul_on(["@......", ".B>>..."])
  play(edit haul, "E")
  expect play(edit haul, "l") fails :running
  expect run_out(edit haul) == 2
  expect haul.sledge.bell().cell == at(4, 1) and not haul.is_over() and haul.minutes == 2
}

test "heaved up a slope with nothing to hold it, the sledge runs back" {
  var haul = haul_on(["@......", ".B<<..."])
  play(edit haul, "E")
  expect run_out(edit haul) == 1 and haul.sledge == Sledge.new(at(1, 1))
}

test "straight across a slope it stays where it is" {
  var haul = haul_on(["@......", each(".Bvv...", ".B^^...")])
  play(edit haul, "E")
  expect not haul.is_loose()
}

test "a runaway that meets a wall cracks the bell" {
  var haul = haul_on(["@.....", ".B>>>#"])
  play(edit haul, "E")
  expect run_out(edit haul) == 1 and haul.is_cracked
  expect play(edit haul, "l") fails :over
}

test "a wedge catches the sledge, and holds it until it's pulled" {
  var haul = haul_on([".....@..", ".B>>>>>."])
  play(edit haul, "jwkE")
  expect run_out(edit haul) == 1 and not haul.is_cracked and not haul.is_loose()
  expect play(edit haul, "E") fails :blocked(:wedge)
  play(edit haul, "jw")
  expect haul.is_running() and haul.spare_wedges() == 2
}

test "a wedge on the uphill side holds nothing" {
  var haul = haul_on(["@.......", ".B>>>>>."])
  play(edit haul, "lllljwkEhhhhjwklllljw")
  expect haul.wedges == [at(0, 1)] and haul.is_running()
}

test "there are only so many wedges, and they don't share a cell with a log" {
  var haul = haul_on(["@..o", ".B.."])
  expect play(edit haul, "wlwlw") fails :no_wedge_left
  expect play(edit haul, "lw") fails :cell_taken
  expect play(edit haul, " hh ") fails :cell_taken
}

test "a runaway grounds when its rollers run out, and can be jacked up onto another" {
  var haul = haul_on(["@.........", ".B>>>>>>>>"])
  play(edit haul, "E")
  expect run_out(edit haul) == 3 and haul.sledge.roller_count() == 1
  expect play(edit haul, "E") fails :grounded
  play(edit haul, "lj lll")
  expect haul.sledge.rollers[5]
  expect haul.sledge.roller_count() == 2 and not haul.is_carrying and haul.player == at(3, 1)
  expect haul.minutes == 22 and haul.is_running()
}

test "a log can't be pushed under a sledge that has enough" {
  var haul = haul_on(["@o.", ".B."])
  expect play(edit haul, "l j") fails :no_way_through
}

test "a rope to a tree uphill holds the sledge until it has gone past the tree" {
  var haul = haul_on(["..@T....", "........", ".B<<<<<."])
  play(edit haul, "rEE")
  expect haul.sledge.bell().cell == at(3, 2) and not haul.is_loose()
  play(edit haul, "E")
  expect run_out(edit haul) == 1 and not haul.is_loose()
}

test "a rope to a tree downhill holds nothing until the sledge draws level with it" {
  var haul = haul_on(["...@T...", "........", ".B>>>>>."])
  play(edit haul, "rE")
  expect run_out(edit haul) == 2 and haul.sledge.bell().cell == at(4, 2)
  play(edit haul, "r")
  expect haul.is_running() and haul.spare_ropes() == 1
}

test "a rope pays out seven cells and no more" {
  var haul = haul_on(["..@.........", ".T...B>>>o>."])
  play(edit haul, "rEEE")
  expect play(edit haul, "E") fails :rope_at_its_end
  expect haul.sledge.bell().cell == at(8, 1) and not haul.is_loose()
}

test "tying needs a tree that's beside the player and near the bell, and a spare rope" {
  var haul = haul_on(["T...T.....T", "..@........", ".B........."])
  expect play(edit haul, "r") fails :no_tree_here
  expect play(edit haul, "lllllllr") fails :tree_too_far
  expect play(edit haul, "hhhhrhhhhr") fails :no_rope_left
  expect haul.ropes == [at(4, 0)]
}

test "a cart goes a cell a minute, and turns at the end of its road" {
  var haul = haul_on(["E==.", ".B.@"])
  for x in [1, 2, 2, 1, 0, 0, 1] {
    play(edit haul, ".")
    expect haul.carts[0].cell == at(x, 0)
  }
}

test "a cart knocks a loose log off the road, once the player has left it" {
  var haul = haul_on(["....@o.", ".B.....", "E======", "......."])
  play(edit haul, "l jj .")
  expect haul.logs == [Log { cell: at(5, 2), angle: :upright }]
  play(edit haul, "k")
  expect haul.logs == [Log { cell: at(5, 3), angle: :rising }] and haul.carts[0].cell == at(5, 2)
}

test "a cart and the sledge block each other, until the carter gives up" {
  var haul = haul_on(["@..=.", "...S.", ".B.=.", "...=."])
  expect play(edit haul, ".E") fails :blocked(:cart)
  play(edit haul, "....E")
  expect haul.carts[0].cell == at(3, 0)
  play(edit haul, "....")
  expect haul.carts == [Cart { cell: at(3, 1), heading: :south, waited: 3 }]
  play(edit haul, "..")
  expect haul.carts[0].cell == at(3, 0)
}

test "a runaway that meets a cart cracks the bell" {
  var haul = haul_on(["@....S", ".B>>>="])
  play(edit haul, "E")
  _ = run_out(edit haul)
  expect haul.is_cracked and haul.sledge.nose().cell == at(4, 1)
}

test "the sledge can't slip between two walls that touch at a corner, and the dots stop there" {
  var haul = haul_on(["...@..", each(".B.o#.", ".B.ow."), each("...%..", "...T.."), "......"])
  play(edit haul, "jxkE")
  before = copy haul
  expect play(edit haul, "E") fails :blocked(:wall)
  expect haul == before and haul.course().is_empty()
}

test "it can round the corner of one wall, as the player can" {
  var haul = haul_on(each(["...@..", ".B.o#.", "......"], ["...@..", ".B.o..", "...#.."]))
  play(edit haul, "jxkE")
  expect haul.course().map(stretch => stretch.cell) == [at(4, 2)]
  play(edit haul, "E")
  expect haul.sledge.nose().cell == at(4, 2)
}

test "a runaway cracks the bell on two walls that touch at a corner" {
  var haul = haul_on(["....@..", ".B>>o#.", "....#..", "......."])
  play(edit haul, "jxkE")
  expect run_out(edit haul) == 1 and haul.is_cracked and haul.sledge.nose().cell == at(4, 1)
}

test "it waits for a cart that touches a wall or another cart at a corner" {
  var haul = haul_on(["...@..", ".B.oE.", each("...#..", "...E.."), "......"])
  expect play(edit haul, "jxkEE") fails :blocked(:cart)
}

test "it waits too if the cart closes the gap once the nose, or the bell, is through" {
  var haul = haul_on(["...@...", ".B.o#..", "E===...", ".......", "......."])
  play(edit haul, each("jxkEE....", "jxkEEE.."))
  expect haul.carts[0].cell == at(3, 2)
  heave = each("E", "b")
  expect play(edit haul, heave) fails :blocked(:cart)
  play(edit haul, "..{heave}")
}

test "a runaway cracks the bell if a cart has closed the gap on its tail" {
  var haul = haul_on(["...@...", ".B.o#..", "E===>..", ".......", "......."])
  play(edit haul, "jxkEE..E")
  haul.run()
  expect haul.is_cracked and haul.sledge.tail().cell == at(3, 1)
}

test "a log that lies end on still holds the sledge while a cart stands beside it" {
  var haul = haul_on(["...@..", ".B>oE.", "...#o.", "......"])
  play(edit haul, "jxklljjhzlE")
  expect haul.obstacle(:forward) == :log_end_on and not haul.is_loose()
}

test "a slope pulls on a sledge that crosses it at a slant, whichever way it falls" {
  (mark, way) = each((">", Way.forward), ("v", Way.forward), ("<", Way.back), ("^", Way.back))
  var haul = haul_on(["...@...", ".B.o...", "....{mark}..", ".......", "......."])
  play(edit haul, "jxkEEE")
  expect haul.sledge.bell() == Stretch { cell: at(4, 2), heading: :southeast }
  haul.run()
  expect haul.sledge.bell().cell == if way is :forward { at(5, 3) } else { at(3, 1) }
}

test "on a bend the pull goes by the bell's heading, and not the nose's" {
  var haul = haul_on(["...@..", ".Bvo..", "......"])
  play(edit haul, "jxkE")
  expect haul.sledge.nose().heading is :southeast and haul.downhill() is none
}

test "a rope doesn't hold if the bell would stay just as far from its tree" {
  var haul = haul_on(["...@...", ".B.o...", "....>T.", ".......", "......."])
  play(edit haul, "jxkljrkEEE")
  expect haul.ropes == [at(5, 2)] and run_out(edit haul) == 1
  expect haul.sledge.bell().cell == at(5, 3)
}

test "going back, the rope's reach is measured from where the bell would be" {
  var haul = haul_on(["........@...", ".B.......T.."])
  expect play(edit haul, "Erb") fails :rope_at_its_end
  expect haul.ropes == [at(9, 1)] and haul.sledge.bell().cell == at(2, 1)

  haul = haul_on(["..@.........", ".T...B......"])
  expect play(edit haul, "rEEEE") fails :rope_at_its_end
  play(edit haul, "b")
  expect haul.sledge.bell().cell == at(7, 1)
}

test "on a bend, a log behind is end on if it points along the tail" {
  // The tail points east, and the nose southeast. The log is laid square to the nose.
  var haul = haul_on(["..@o..", ".B.o..", "......"])
  play(edit haul, "l jxkEhhhj x")
  expect haul.log_at(at(0, 1))?.angle == :flat
  expect play(edit haul, "b") fails :blocked(:log_end_on)
  play(edit haul, "xb")
  expect haul.sledge.bell().cell == at(1, 1) and haul.sledge.rollers[0]
}

test "the dots stop at a wedge" {
  var haul = haul_on([".B..@."])
  play(edit haul, "w")
  expect haul.course().map(stretch => stretch.cell) == [at(3, 0)]
}

test "the player steps aside from a sledge that comes at a slant" {
  var haul = haul_on(["...@..", ".B.o..", "......", "......"])
  play(edit haul, "jxjlEE")
  expect haul.sledge.nose().cell == at(4, 2) and haul.player == at(5, 2)
}

test "every cart goes a cell for each minute that an action takes" {
  var haul = haul_on(["E===.S", "E===.=", ".B..@="])
  play(edit haul, "E")
  expect haul.carts.map(cart => cart.cell) == [at(2, 0), at(2, 1), at(5, 2)]
}

test "a cart knocks a log to its left if there's no room on its right" {
  var haul = haul_on(["....@o.", ".B.....", "E======", "#######"])
  play(edit haul, "l jj .l")
  expect haul.logs == [Log { cell: at(5, 1), angle: :rising }]
}

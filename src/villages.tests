import ./game { Game }
import ./grid { Cell, Heading }
import ./hand { Direction, follow }
import ./village { Village, fall_of, height, width }

fn route(name: Str) -> List<Direction> {
  match name {
    "Foundry Green" => [:haul_to(17, 9, :northeast), :haul_to(21, 5, :east), :haul_to(28, 5, :east)]
    "Crook Lane" => [
      :haul_to(14, 4, :southeast),
      :haul_to(15, 5, :south),
      :haul_to(15, 10, :southeast),
      :haul_to(16, 11, :east),
      :haul_to(28, 11, :northeast),
      :haul_to(29, 10, :north),
      :haul_to(29, 6, :north),
    ]
    "Church Hill" => [
      :haul_to(10, 7, :east),
      :rope(15, 5),
      :haul_to(16, 7, :east),
      :set_wedge,
      :rope(15, 5),
      :rope(21, 9),
      :pull_wedge,
      :haul_to(22, 7, :east),
      :set_wedge,
      :rope(21, 9),
      :rope(27, 5),
      :pull_wedge,
      :haul_to(31, 7, :east),
    ]
    "Marsh End" => [:haul_to(31, 9, :east)]
    "Market Cross" => [
      :haul_to(13, 4, :southeast),
      :haul_to(18, 9, :east),
      :haul_to(22, 9, :northeast),
      :haul_to(27, 4, :east),
      :haul_to(31, 4, :east),
    ]
    "High Tor" => [
      :rope(7, 1),
      :haul_to(14, 3, :east),
      :set_wedge,
      :rope(7, 1),
      :rope(13, 5),
      :pull_wedge,
      :haul_to(19, 3, :southeast),
      :rope(13, 5),
      :haul_to(20, 4, :south),
      :haul_to(20, 9, :southeast),
      :haul_to(21, 10, :east),
      :haul_to(32, 10, :northeast),
      :haul_to(33, 9, :north),
      :haul_to(33, 8, :north),
      :rope(36, 3),
      :haul_to(33, 2, :north),
    ]
    else => panic("a village has no route")
  }
}

test "every village can be finished within its par, without a warning" {
  village = all[each(0..all.size)]
  var game = Game.new(village)
  follow(edit game, route(village.name))
  expect game.haul.is_home() and game.haul.minutes <= village.par
}

test "Marsh End can be finished the long way round too" {
  var game = Game.new(all[3])
  follow(edit game, [
    :haul_to(7, 9, :northeast),
    :haul_to(13, 3, :east),
    :haul_to(25, 3, :southeast),
    :haul_to(31, 9, :southeast),
  ])
  expect game.haul.is_home() and game.haul.minutes <= all[3].par
}

test "every plan fills the map" {
  for village in all {
    expect village.plan.size == height and village.plan.all(row => row.size == width)
  }
}

test "there are digits enough for the trees within a rope's reach of any cell" {
  trees = all[each(0..all.size)].cells_marked('T')
  for y in 0..height {
    for x in 0..width {
      expect trees.count(tree => tree.distance_squared(Cell { x, y }) <= 7 * 7) <= 9
    }
  }
}

test "where there's a rope, no cell is next to two trees" {
  for village in all.filter(village => village.ropes > 0) {
    cells = village.cells_marked('T').flat_map(tree => tree.around())
    expect Set.of(cells).size == cells.size
  }
}

// Between two slopes that faced each other, a runaway would rock to and fro for ever.
test "slopes that fall different ways never touch" {
  village = all[each(0..all.size)]
  for y in 0..height {
    for x in 0..width {
      fall = fall_of(village.ground(Cell { x, y })) else continue
      for side in Heading.all {
        beside = fall_of(village.ground(Cell { x, y }.step(side)))
        expect beside is none or beside == fall
      }
    }
  }
}

test "in High Tor the sledge can't get through the corner of the hedge" {
  var game = Game.new(all[5])
  follow(edit game, route("High Tor")[..11])
  follow(edit game, [:haul_to(23, 10, :northeast), :haul_to(24, 9, :northeast)])
  expect game.request(:heave(:forward)) fails :blocked(:wall)
}

test "in Crook Lane it can't get between the houses behind the tower" {
  // The bell starts by the tower here, since the lane would bring it home first.
  plan = all[1].plan.map(row => row.replace("B", ".").replace("XXX,,####", "XXB.o####"))
  var game = Game.new(Village { ..all[1], plan })
  follow(edit game, [:haul_to(32, 7, :southeast)])
  expect game.request(:heave(:forward)) fails :blocked(:wall)
}

test "in Market Cross the bell can't follow the nose between a house and a cart" {
  var game = Game.new(all[4])
  follow(edit game, [
    :haul_to(13, 4, :southeast),
    :haul_to(15, 6, :south),
    :haul_to(15, 8, :southwest),
  ])

  // Let a cart go by, put the nose across its road, and wait for it to come back.
  for _ in 0..31 { game.request(:wait) }
  game.request(:heave(:forward))
  for _ in 0..25 { game.request(:wait) }
  expect game.haul.carts.any(cart => cart.cell == Cell { x: 15, y: 9 })
  expect game.request(:heave(:forward)) fails :blocked(:cart)
}

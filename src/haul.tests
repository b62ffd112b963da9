fn haul_on(plan: List<Text>) -> Haul { Haul.new(Village { name: "Test", plan }) }

test "a step takes a minute" {
  var haul = haul_on(["@.,"])
  haul.act(:walk(:east))
  haul.act(:walk(:east))
  expect haul.player == Cell { x: 2, y: 0 } and haul.minutes == 2
}

test "walls and the edge of the map stop the player, and take no time" {
  var haul = haul_on(["@#", "T."])
  expect haul.act(:walk(each(:east, :south, :west, :north))) fails :no_way_through
  expect haul.player == Cell { x: 0, y: 0 } and haul.minutes == 0
}

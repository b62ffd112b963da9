// One haul through one village: where everything is, and what the player may do about it.
import ./cart { Cart }
import ./grid { Cell, Heading, Side }
import ./log { Log, square_to }
import ./sledge { Sledge, Stretch, Way, one_if }
import ./terms
import ./village { Village, pull_along }

const heave_minutes = 2
const jack_minutes = 15
pub const rope_length = 7
const course_length = 9

pub type Action = walk(Side) | lift_or_lay | turn_log(Turn) | wedge | rope | heave(Way) | wait

pub table Turn | eighths: Int {
  left         | -1
  right        | 1
}

// What can stand in the sledge's way.
pub type Obstacle = wall | wedge | log_end_on | cart

// Why an action can't be done. A refusal changes nothing and takes no time.
pub type Refusal =
  | no_way_through
  | no_log_here
  | cell_taken
  | no_wedge_left
  | no_tree_here
  | no_rope_left
  | tree_too_far
  | rope_at_its_end
  | blocked(Obstacle)
  | grounded         // It hasn't enough rollers now.
  | needs_a_log      // It would have enough after the move only with a log in its path.
  | needs_more_logs  // Not even then.
  | running
  | over

pub type Haul {
  pub readonly village: Frozen<Village>,
  pub readonly sledge: Sledge,
  pub readonly player: Cell,
  pub readonly is_carrying: Bool = false,
  // The loose logs, which are neither carried nor under the sledge.
  pub readonly logs: List<Log>,
  pub readonly wedges: List<Cell> = [],
  // The trees that have a rope from the bell tied to them.
  pub readonly ropes: List<Cell> = [],
  pub readonly carts: List<Cart>,
  pub readonly is_cracked: Bool = false,
  pub readonly minutes: Int = 0,
}
  // **Nothing is lost or made.**
  claim every method { @log_count() == (old self).log_count() }
  claim @wedges.size <= @village.wedges and @ropes.size <= @village.ropes
  claim every method { identical(@village, (old self).village) }

  // Each rope goes to a tree of its own, and reaches it.
  claim every tree in @ropes {
    terms.mark_at(@village, tree) == 'T'
      and terms.is_in_reach(tree, @sledge.bell().cell)
      and @ropes.count_of(tree) == 1
  }

  // **Half as far.** These are all the ways in which the sledge or its rollers can change.
  claim every method {
    @sledge == (old self).sledge
      or terms.has_rolled((old self).sledge, :forward, @sledge)
      or terms.has_rolled((old self).sledge, :back, @sledge)
      or terms.is_jacked_up((old self).sledge, @sledge)
  }

  // **Enough rollers.** However the sledge is moved, it stood on enough.
  claim every method {
    if @sledge.track != (old self).sledge.track { terms.has_enough_rollers(old self) }
  }

  // **Nothing passes through anything.** A cell holds one thing, and the player can only share it
  // with a log or a wedge. No step of the sledge's track goes through a wall.
  claim every cell: Cell { terms.bulk_at(self, cell) + terms.litter_at(self, cell) <= 1 }
  claim terms.bulk_at(self, @player) == 0
  claim every i in 1..@sledge.track.size {
    not terms.is_walled_off(@village, @sledge.track[i - 1].cell, @sledge.track[i].cell)
      and terms.is_gentle_bend(@sledge.track[i - 1].heading, @sledge.track[i].heading)
  }

  // However the sledge is moved, no part of it goes between a cart and a wall, or two carts.
  claim every method {
    not terms.is_squeeze(old self, (old @sledge).nose().cell, @sledge.nose().cell)
      and not terms.is_squeeze(old self, (old @sledge).bell().cell, @sledge.bell().cell)
      and not terms.is_squeeze(old self, (old @sledge).tail().cell, @sledge.tail().cell)
  }

spec fn Haul.log_count(self) -> Int {
  @logs.size + @sledge.roller_count() + if @is_carrying { 1 } else { 0 }
}

pub fn Haul.new(village: Village) -> Haul {
  claim terms.downhill(result) is none

  [player] = village.cells_marked('@') else panic("a plan needs one player")
  [bell] = village.cells_marked('B') else panic("a plan needs one bell")
  if not (village.is_bare(bell.step(:west)) and village.is_bare(bell.step(:east))) {
    panic("a plan needs room for the sledge")
  }

  logs = village.cells_marked('o').map(cell => Log { cell, angle: :upright })
  carts = carts_marked(village, 'E', :east) + carts_marked(village, 'S', :south)
  prove terms.mark_at(village, player) == '@' and terms.mark_at(village, bell) == 'B'
  prove every cell: Cell {
    logs.count(log => log.cell == cell) == one_if(terms.mark_at(village, cell) == 'o')
  }

  Haul { village: Frozen.of(village), sledge: Sledge.new(bell), player, logs, carts }
}

fn carts_marked(village: Village, mark: u8, heading: Side) -> List<Cart> {
  claim if mark != '%' {
    every cell: Cell {
      result.count(cart => cart.cell == cell) == one_if(terms.mark_at(village, cell) == mark)
    }
  }

  village.cells_marked(mark).map(cell => Cart { cell, heading })
}

pub fn Haul.is_home(self) -> Bool { @village.ground(@sledge.bell().cell) is :tower_floor }

pub fn Haul.is_over(self) -> Bool {
  claim result == terms.is_over(self)

  @is_cracked or @is_home()
}

pub fn Haul.spare_wedges(self) -> Int { @village.wedges - @wedges.size }
pub fn Haul.spare_ropes(self) -> Int { @village.ropes - @ropes.size }

pub fn Haul.rollers_needed(self) -> Int { @village.ground(@sledge.bell().cell).rollers }

pub fn Haul.has_enough_rollers(self) -> Bool {
  claim result == terms.has_enough_rollers(self)

  @sledge.roller_count() >= @rollers_needed()
}

fn Haul.find_log(self, cell: Cell) -> Size? { @logs.find_where(log => log.cell == cell) }

pub fn Haul.log_at(self, cell: Cell) -> Log? { @logs[try @find_log(cell)] }

// A cell has room for one log or one wedge.
fn Haul.is_littered(self, cell: Cell) -> Bool { @find_log(cell) is not none or @wedges.has(cell) }

pub fn Haul.has_cart(self, cell: Cell) -> Bool { @carts.any(cart => cart.cell == cell) }

fn Haul.is_filled(self, cell: Cell) -> Bool { @village.ground(cell).is_solid or @has_cart(cell) }

pub fn Haul.is_walkable(self, cell: Cell) -> Bool {
  not @is_filled(cell) and not @sledge.covers(cell)
}

pub fn Haul.obstacle(self, way: Way) -> Obstacle? {
  claim (result is some(:wall | :wedge | :log_end_on)) == terms.is_chocked(self, way)
  claim (result == :wall) == terms.meets_wall(self, way)
  claim (result is none) == terms.is_clear(self, way)

  next = @sledge.next_cell(way) else return :wall
  leading = @sledge.leading(way)
  if @village.bars(leading.cell, next) { return :wall }
  if @wedges.has(next) { return :wedge }
  if @heading_over(next, leading.heading) is none { return :log_end_on }

  // Carts come last, so that one that's passing can't hide what holds the sledge.
  if @has_cart(next) or @has_no_gap(leading.cell, next) or @is_pinched() { :cart } else { none }
}

fn Haul.has_no_gap(self, from: Cell, to: Cell) -> Bool {
  (one, other) = from.flanks(to)
  @is_filled(one) and @is_filled(other)
}

// A cart can close a gap that the sledge is part way through, and then it can't go either way.
fn Haul.is_pinched(self) -> Bool {
  bell = @sledge.bell().cell
  @has_no_gap(bell, @sledge.nose().cell) or @has_no_gap(@sledge.tail().cell, bell)
}

// Where the sledge would point after entering this cell, or none if a log lies end on there.
fn Haul.heading_over(self, cell: Cell, heading: Heading) -> Heading? {
  if @log_at(cell) is some(log) { log.angle.steer(heading) } else { heading }
}

// The next few cells that the nose would enter, as the logs now lie.
pub fn Haul.course(self) -> List<Stretch> {
  var course = List<Stretch>(), last = @sledge.nose()
  while course.size < course_length {
    cell = last.cell.step(last.heading)
    if @village.bars(last.cell, cell) or @wedges.has(cell) { break }
    heading = @heading_over(cell, last.heading) else break
    last = Stretch { cell, heading }
    course.push(last)
  }

  course
}

// Only the ground under the bell pulls on the sledge.
pub fn Haul.downhill(self) -> Way? {
  claim result == terms.downhill(self)

  bell = @sledge.bell()
  pull_along(@village.ground(bell.cell), bell.heading)
}

fn rope_reaches(tree: Cell, bell: Cell) -> Bool {
  tree.distance_squared(bell) <= rope_length * rope_length
}

// The founder takes in the slack after every heave, so a rope keeps the sledge from running any
// further from its tree. It does nothing to keep it from running nearer.
fn Haul.rope_holds(self, tree: Cell, way: Way) -> Bool {
  tree.distance_squared(@sledge.bell_after(way)) > tree.distance_squared(@sledge.bell().cell)
}

pub fn Haul.is_roped(self, way: Way) -> Bool {
  claim result == terms.is_roped(self, way)

  @ropes.any(tree => @rope_holds(tree, way))
}

// A cart is no restraint: it would drive off, or be hit.
fn Haul.is_held(self, way: Way) -> Bool {
  @obstacle(way) is some(:wall | :wedge | :log_end_on) or @is_roped(way)
}

// Whether it's on a slope with nothing to hold it.
pub fn Haul.is_loose(self) -> Bool {
  claim result == terms.is_loose(self)

  @downhill() is some(way) and not @is_held(way)
}

pub fn Haul.is_running(self) -> Bool {
  claim result == terms.is_running(self)

  @is_loose() and @has_enough_rollers() and not @is_over()
}

// Whether the action that led here from `before` needs a warning.
pub fn Haul.is_released_since(self, before: Haul) -> Bool {
  @is_running() or @is_loose() and not before.is_loose()
}

// Fails if the player can do nothing at all just now.
pub fn Haul.check_in_play(self) {
  if @is_over() { fail Refusal.over }
  if @is_running() { fail Refusal.running }
}

// Lets a running sledge go one cell. That's too quick for the player, the carts or the clock.
pub fn Haul.run(edit self) {
  // **It runs downhill unless held.** Otherwise nothing changes.
  spec was = old self
  claim if terms.is_running(was) and terms.downhill(was) is some(way) {
    if terms.meets_cart(was, way) {
      @is_cracked and @sledge == was.sledge and @player == was.player
    } else {
      terms.has_rolled(was.sledge, way, @sledge)
        and terms.has_swapped_logs(was, way, self)
        and terms.makes_way(was, way, @player)
        and @is_cracked == terms.hits_wall(self, way)
    }
  } else {
    identical(self, was)
  }

  claim @wedges == was.wedges and @ropes == was.ropes and @carts == was.carts
  claim @minutes == was.minutes

  // The bell never runs uphill, or away from a tree that it's tied to.
  spec from = was.sledge.bell().cell
  claim terms.drop(@village, from, @sledge.bell().cell) >= 0
  claim every tree in @ropes {
    terms.distance_squared(tree, @sledge.bell().cell) <= terms.distance_squared(tree, from)
  }

  if not @is_running() { return }
  way = @downhill() else panic("a running sledge is on a slope")
  if @obstacle(way) == :cart {
    @is_cracked = true
    return
  }

  @roll(way)
  @is_cracked =
    @downhill() == way and @has_enough_rollers() and @obstacle(way) == :wall and not @is_roped(way)
}

pub fn Haul.act(edit self, action: Action) {
  claim if fails { identical(self, old self) }

  claim if terms.is_over(old self) or terms.is_running(old self) {
    fails
  } else if action is :heave(way) {
    succeeds == terms.may_heave(old self, way)
  }

  // The founder's reason for refusing is true, so he only asks for a log if one would do.
  claim if fails Refusal(reason) and action is :heave(way) { terms.explains(reason, old self, way) }

  // **A heave rolls the sledge the way that was called.** Nothing else moves it or its rollers.
  claim if succeeds {
    match action {
      :heave(way) => terms.has_rolled(old @sledge, way, @sledge)
      :walk(side) if old @is_carrying and not @is_carrying => not terms.has_enough_rollers(old self)
        and terms.is_jacked_up(old @sledge, @sledge)
        and any part in @sledge.track.last_items(3) { terms.is_step(@player, side, part.cell) }
      else => @sledge == old @sledge
    }
  }

  claim if succeeds {
    @minutes == old @minutes + terms.minutes_for(old self, action, self)
  }

  // Only a run cracks the bell.
  claim @is_cracked == old @is_cracked

  // A wedge or a rope only comes or goes by the player's hand, one at a time.
  claim if succeeds and action is :wedge {
    terms.is_toggled(old @wedges, @player, @wedges)
  } else {
    @wedges == old @wedges
  }

  claim if succeeds and action is :rope {
    any tree: Cell {
      terms.is_around(@player, tree) and terms.is_toggled(old @ropes, tree, @ropes)
    }
  } else {
    @ropes == old @ropes
  }

  // The player only moves by walking a step, or to get out of the sledge's way.
  claim match action {
    :walk(side) => @player == old @player or terms.is_step(old @player, side, @player)
    :heave(way) => fails or terms.makes_way(old self, way, @player)
    else => @player == old @player
  }

  @check_in_play()
  minutes = match action {
    :walk(heading) => @walk(heading)
    :lift_or_lay => @lift_or_lay()
    :turn_log(turn) => @turn_log(turn)
    :wedge => @set_or_pull_wedge()
    :rope => @tie_or_untie()
    :heave(way) => @heave(way)
    :wait => 1
  }

  @minutes += minutes
  for _ in 0..minutes {
    for index in 0..@carts.size { @drive(index) }
  }
}

// What this haul would become.
pub fn Haul.after(self, action: Action) -> Haul {
  var after = copy self
  after.act(action)
  after
}

// Each action returns the minutes that it took.

fn Haul.walk(edit self, heading: Side) -> Int {
  next = @player.step(heading)
  if @sledge.covers(next) and @is_carrying and not @has_enough_rollers() { return @jack_up() }
  if not @is_walkable(next) { fail Refusal.no_way_through }
  @player = next
  @village.ground(next).walk_minutes
}

// The founder raises a grounded sledge just enough for the player to push a log under it.
fn Haul.jack_up(edit self) -> Int {
  require @is_carrying
  proved require not terms.has_enough_rollers(self)

  @sledge.add_roller()
  @is_carrying = false
  jack_minutes
}

fn Haul.lift_or_lay(edit self) -> Int {
  if @is_carrying {
    if @is_littered(@player) { fail Refusal.cell_taken }
    passing = @course().first_where(stretch => stretch.cell == @player) else @sledge.nose()
    @logs.push(Log { cell: @player, angle: square_to(passing.heading) })
  } else {
    _ = @logs.remove(@find_log(@player) else fail Refusal.no_log_here)
  }

  @is_carrying = not @is_carrying
  1
}

fn Haul.turn_log(edit self, turn: Turn) -> Int {
  edit log = @logs[@find_log(@player) else fail Refusal.no_log_here]
  log.angle = log.angle.turned(turn.eighths)
  1
}

fn Haul.set_or_pull_wedge(edit self) -> Int {
  claim if succeeds { terms.is_toggled(old @wedges, @player, @wedges) }

  if @wedges.find(@player) is some(index) {
    _ = @wedges.remove(index)
  } else {
    if @is_littered(@player) { fail Refusal.cell_taken }
    if @spare_wedges() == 0 { fail Refusal.no_wedge_left }
    @wedges.push(@player)
  }

  1
}

fn Haul.tie_or_untie(edit self) -> Int {
  claim if succeeds {
    any tree: Cell {
      terms.is_around(@player, tree) and terms.is_toggled(old @ropes, tree, @ropes)
    }
  }

  tree = @tree_at_hand(@player) else fail Refusal.no_tree_here
  if @ropes.find(tree) is some(index) {
    _ = @ropes.remove(index)
  } else {
    if @spare_ropes() == 0 { fail Refusal.no_rope_left }
    if not rope_reaches(tree, @sledge.bell().cell) { fail Refusal.tree_too_far }
    @ropes.push(tree)
  }

  1
}

// The tree that a player on this cell would tie or untie. One that's tied comes first.
pub fn Haul.tree_at_hand(self, cell: Cell) -> Cell? {
  around = cell.around()
  @ropes.first_where(tree => around.has(tree))
    else around.first_where(other => @village.ground(other) is :tree)
}

// In reading order.
pub fn Haul.trees_in_reach(self) -> List<Cell> {
  @village.cells_marked('T').filter(tree => rope_reaches(tree, @sledge.bell().cell))
}

// The founder won't lever the sledge off its rollers, since it's slow work to get it back on.
fn Haul.heave(edit self, way: Way) -> Int {
  claim succeeds == terms.may_heave(old self, way)
  claim if fails Refusal(reason) { terms.explains(reason, old self, way) }
  claim if succeeds {
    terms.has_rolled(old @sledge, way, @sledge)
      and terms.has_swapped_logs(old self, way, self)
      and terms.makes_way(old self, way, @player)
  }

  if @obstacle(way) is some(obstacle) { fail Refusal.blocked(obstacle) }
  if not @has_enough_rollers() { fail Refusal.grounded }
  if @ropes.any(tree => not rope_reaches(tree, @sledge.bell_after(way))) {
    fail Refusal.rope_at_its_end
  }

  var moved = copy self
  moved.roll(way)
  shortfall = moved.rollers_needed() - moved.sledge.roller_count()
  has_log_in_path = @find_log(moved.sledge.leading(way).cell) is not none
  if shortfall == 1 and not has_log_in_path { fail Refusal.needs_a_log }
  if shortfall > 0 { fail Refusal.needs_more_logs }
  self = moved
  heave_minutes
}

// Moves the sledge one cell, onto any log that lies there. The way has to be clear.
fn Haul.roll(edit self, way: Way) {
  proved require @has_enough_rollers()
  proved require terms.is_clear(self, way)
  proved require every tree in @ropes { terms.is_in_reach(tree, terms.leading(@sledge, way).cell) }

  claim terms.has_rolled(old @sledge, way, @sledge) and terms.has_swapped_logs(old self, way, self)
  claim terms.makes_way(old self, way, @player)
  claim @sledge.roller_count() == terms.rollers_after(old self, way)

  next = @sledge.next_cell(way) else panic("the way isn't clear")
  leading = @sledge.leading(way)
  heading = @heading_over(next, leading.heading) else panic("the way isn't clear")
  met = @find_log(next)
  spec was = self
  spec left = @sledge.trailing(way).cell
  prove not @sledge.covers(next)
  prove terms.bulk_at(self, next) == 0
  prove terms.litter_at(self, next) == one_if(met is not none)

  // With no room to step aside, the player scrambles over the sledge.
  if @player == next {
    @player = @room_beside(next, leading.heading) else @sledge.trailing(way).cell
  }

  dropped = match way {
    :forward => @sledge.advance(heading, met is not none)
    :back => @sledge.retreat(met is not none)
  }

  prove every cell: Cell {
    terms.bulk_at(self, cell)
      == terms.bulk_at(was, cell) + one_if(cell == next) - one_if(cell == left)
  }

  if met is some(index) { _ = @logs.remove(index) }
  if dropped is some(stretch) {
    @logs.push(Log { cell: stretch.cell, angle: square_to(stretch.heading) })
  }

  prove every cell: Cell {
    terms.litter_at(self, cell)
      == terms.litter_at(was, cell)
        - one_if(cell == next and met is not none)
        + one_if(cell == left and dropped is not none)
  }
}

// A cell next to this one, out of the line of travel if possible.
fn Haul.room_beside(self, cell: Cell, travel: Heading) -> Cell? {
  claim if result is some(room) {
    terms.is_beside(cell, room) and terms.bulk_at(self, room) == 0
  }

  sides = [-2, 2, -1, 1, -3, 3, 0, 4].map(eighths => travel.turned(eighths))
  side = try sides.first_where(side => not side.is_diagonal() and @is_walkable(cell.step(side)))
  cell.step(side)
}

// Carters wait for people, the sledge, wedges and each other, but their wheels knock a log aside.
fn Haul.drive(edit self, index: Size) {
  // A cart goes a cell at a time, and keeps to the road.
  claim @carts.size == old @carts.size
  claim every i in 0..@carts.size {
    spec from = (old @carts)[i].cell
    spec to = @carts[i].cell
    to == from
      or i == index and terms.is_beside(from, to) and terms.mark_at(@village, to) is '=' | 'E' | 'S'
  }

  cart = @carts[index]
  next = cart.ahead()
  if @village.ground(next) is not :road {
    @carts[index] = cart.turned_back()
    return
  }

  @knock_log_aside(next, cart.heading)
  @carts[index] = if @is_clear(next) { cart.driven_on() } else { cart.kept_waiting() }
}

fn Haul.is_clear(self, cell: Cell) -> Bool {
  @is_walkable(cell) and not @is_littered(cell) and cell != @player
}

// The log stays if the player is standing over it, or there's no room on either side.
fn Haul.knock_log_aside(edit self, cell: Cell, travel: Heading) {
  index = @find_log(cell) else return
  if cell == @player { return }
  sides = [2, -2].map(eighths => cell.step(travel.turned(eighths)))
  side = sides.first_where(side => @is_clear(side)) else return
  @logs[index] = Log { cell: side, angle: @logs[index].angle.turned(1) }
}

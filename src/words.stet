// What the game says to the player.
import ./app { KeyRefusal }
import ./errand { ErrandRefusal, max_minutes }
import ./game { Forecast, Stop }
import ./haul { Haul, Obstacle, Refusal, rope_length }

pub const story = """
  The new bell is out of its mold, and weighs far too much to lift.
  The founder has the lever. You have the logs.
  """

pub const help = """
  Get the bell ▟▙ onto the ++ under the church tower. Errands do the walking:
  f  fetch a spare log, and lay it on the first bare dot or jack the sledge up
  c  chock the sledge with a wedge just downhill, or pull the one that's there
  t  number the trees ♣ in reach, then press a digit to tie or untie at one

  Arrows, hjkl  walk                      Enter  have the founder heave
  Space         lift or lay a log         b      have him heave it back
  z  x          turn the log underfoot    .      wait a minute
  w             set or pull a wedge       u      undo an action or an errand
  r             tie or untie at a tree ♣  U      redo    R  start over    q  menu

  Rollers  go one cell while the sledge goes two, and drop out behind. Lay them
           on the dots ahead. The bell needs 2 under it in a lane, 3 on grass
           and 4 in mud ~~. If it's aground, walk into it with a log.
  Corners  The sledge swings square to each log that it rides onto, by half a
           corner at most. The dots show where it will go.
  Slopes   Their arrows point downhill. With the bell on one, the sledge runs
           unless it's held, and a crash cracks the bell. You're warned first.
  Wedges   stop the sledge. Set one in the cell just downhill of it.
  Ropes    reach {rope_length} cells from the bell, and hold while their tree is uphill.
           The founder can heave either way on a rope.
  Carts Θ  block the way, and knock loose logs off the road.
  Par earns ♪♪♪, and half as long again earns ♪♪. Time passes only when you act.
  """

// The keys that each page lists.
pub const menu_keys = "↑ ↓ choose  Enter haul  ? help  q quit"
pub const help_keys = "Press any key to go back."
pub const game_keys = "u undo  U redo  ? help  q menu"
pub const errand_keys = "f fetch  c chock  t tie or untie"

pub const action_keys =
  "←↓↑→ hjkl walk  Enter heave  b back  Space lift/lay  z x angle  w wedge  r rope"

// The messages below the side view.
pub const walking = "On your way. You needn't wait to press the next key."
pub const which_tree = "Which tree? Press its digit to tie or untie there. Any other key cancels."
pub const warning_keys = "Let it go?  y yes  n no"
pub const running = "It's running away!"
pub const cracked = "The bell has cracked, and the founder isn't speaking to you."
pub const cracked_keys = "u take it back  R start over"
pub const home = "The bell is home!  n next village  R start over"

pub fn too_small(columns: Int, rows: Int) -> Text {
  "The village needs {columns} columns and {rows} rows. Enlarge the window, or press q to quit."
}

pub fn time_taken(haul: Haul) -> Text {
  "Home in {haul.minutes} minutes, against a par of {haul.village.par}."
}

pub fn peals(minutes: Int, par: Int) -> Str {
  if minutes <= par { "♪♪♪" } else if 2 * minutes <= 3 * par { "♪♪" } else { "♪" }
}

expect [100, 101, 150, 151].map(minutes => peals(minutes, 100).char_count()) == [3, 2, 2, 1]

// Returns none if the screen already gives the reason, by saying that it's running, cracked or
// home.
pub fn refusal(refused: KeyRefusal) -> Str? {
  match refused {
    :action(reason) => action_refusal(reason)
    :errand(reason) => errand_refusal(reason)
    :nothing_to_redo => "There's nothing to redo."
  }
}

table action_refusal(reason: Refusal) -> Str? {
  :no_way_through       => "You can't get through there."
  :no_log_here          => "There's no log at your feet."
  :cell_taken           => "There's already something lying here."
  :no_wedge_left        => "You have no wedge to spare."
  :no_tree_here         => "Stand beside a tree to tie or untie a rope."
  :no_rope_left         => "You have no rope to spare."
  :tree_too_far         => "The rope won't reach from the bell to this tree."
  :rope_at_its_end      => "The rope is at its end. Get another hold on the sledge, and untie it."
  :blocked(:wall)       => "The sledge can't go any further that way."
  :blocked(:wedge)      => "A wedge is in the sledge's way."
  :blocked(:log_end_on) => "A log lies end on to the sledge. Turn it or lift it."
  :blocked(:cart)       => "A cart is in the way. Let it pass."
  :grounded             => "It's aground. Walk into the sledge with a log to jack it up."
  :needs_a_log          => "It would run short of rollers. Lay a log just in its path."
  :needs_more_logs      => "It would run short of rollers even with a log. Back off, and take on more."
  :running or :over     => none
}

const too_long = "That errand would take over {max_minutes} minutes."

table errand_refusal(reason: ErrandRefusal) -> Str {
  :no_spare_log     => "No log is spare. Those on the dots or holding the sledge stay put."
  :no_bare_dot      => "There's no bare dot to lay a log on."
  :no_pull          => "Nothing pulls the sledge, so there's nowhere to chock it."
  :no_tree_in_reach => "No tree is within a rope's reach of the bell."
  :no_way_there     => "There's no way for you to get there."
  :cart_shut_in     => "A cart is shut in, and there's no way round it."
  :hands_full       => "A log lies where the wedge goes, and your hands are full. Lay yours down."
  :too_long         => too_long
}

table stop_words(stop: Stop) -> Str {
  :level    => "come to rest"
  :held     => "be caught"
  :grounded => "run aground"
  :cracked  => "CRASH, cracking the bell"
}

pub fn warning(forecast: Forecast) -> Text {
  outcome = match (forecast.cells, forecast.stop) {
    (0, :grounded) => "stay only because it's aground"
    (0, stop) => stop_words(stop)
    (cells, stop) => "run {cells.with_noun("cell", "cells")} and {stop_words(stop)}"
  }

  "Nothing would hold the sledge! It would {outcome}."
}

table obstacle_name(obstacle: Obstacle) -> Str {
  :wall       => "wall"
  :wedge      => "wedge"
  :log_end_on => "log"
  :cart       => "cart"
}

// Says what keeps the sledge from running, or that nothing does.
pub fn hold(haul: Haul) -> Text {
  way = haul.downhill() else return "no pull either way"
  pull = if way is :forward { "pulls on" } else { "pulls back" }
  if haul.is_loose() { return "{pull}, NOT HELD" }
  var holds = List<Str>()
  if haul.is_roped(way) { holds.push("rope") }
  if haul.obstacle(way) is some(obstacle) and obstacle != :cart {
    holds.push(obstacle_name(obstacle))
  }

  "{pull}, held by {holds.join(" & ")}"
}

// What to do about a sledge that's aground or unheld, or else the village's own advice.
pub fn advice(haul: Haul) -> Str {
  if haul.is_running() {
    "Take it back with u, and hold the sledge with a rope or a wedge first."
  } else if haul.is_loose() {
    "It's aground, and nothing holds it on the slope. Chock it with c, or tie it to a tree uphill with t. Then f fetches a log and jacks it up."
  } else if not haul.has_enough_rollers() {
    "It's aground. Press f to fetch a log and jack it up, or walk into it with one, until it has enough rollers."
  } else {
    haul.village.advice
  }
}

// What would come of a heave now.
pub table NextHeave | text: Str {
  ready             | "ready"
  lets_it_run       | "would let it run"
  blocked           | "blocked"
  grounded          | "aground"
  needs_a_log       | "needs a log in front"
  needs_more_logs   | "needs to back off for more logs"
  rope_at_its_end   | "the rope is at its end"
  running           | "it's running"
  over              | "all done"
}

pub fn next_heave(haul: Haul) -> NextHeave {
  after = haul.after(:heave(:forward)) catch reason {
    return match reason {
      :blocked(_) => :blocked
      :grounded => :grounded
      :needs_a_log => :needs_a_log
      :needs_more_logs => :needs_more_logs
      :rope_at_its_end => :rope_at_its_end
      :running => :running
      else => :over
    }
  }

  if after.is_released_since(haul) { :lets_it_run } else { :ready }
}

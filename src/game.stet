// Stands between the player and a haul. It warns before the last restraint is released, and can
// take actions back.
import ./errand { Errand, Step, plan }
import ./haul { Action, Haul }
import ./terms
import ./village { Village }

pub type Game {
  pub readonly haul: Haul,
  // What the haul will become if the player answers yes to the warning.
  pub readonly warning: Haul? = none,
  // The haul before each action or errand that was done.
  past: List<Haul> = [],
}
  // Nothing moves while a warning waits, and undo never sets the sledge running.
  claim if @warning is not none { not terms.is_running(@haul) }
  claim every before in @past { not terms.is_running(before) }

pub fn Game.of(haul: Haul) -> Game { Game { haul } }
pub fn Game.new(village: Village) -> Game { Game.of(Haul.new(village)) }

// The action is tried on a copy, so every way of letting the sledge go is caught: pulling a wedge,
// untying, heaving onto a slope or past a tree, or jacking it back onto its rollers.
pub fn Game.request(edit self, action: Action) {
  // **Always warned.** No action sets the sledge running, or leaves it newly unheld on a slope,
  // without a yes.
  claim if terms.is_running(@haul) { terms.is_running(old @haul) }
  claim if terms.is_loose(@haul) { terms.is_loose(old @haul) }
  claim if fails or @warning is not none { identical(@haul, old @haul) }

  // There are no false alarms.
  claim if @warning is some(after) { terms.is_loose(after) }

  // An action that the haul allows is either done or asked about.
  claim if (old @haul).after(action) returns after {
    succeeds and identical(@warning else @haul, after)
  } else {
    fails
  }

  @warning = none
  after = @haul.after(action)
  if after.is_released_since(@haul) {
    @warning = after
  } else {
    @past.push(replace(edit @haul, after))
  }
}

// Does the whole errand at once, or all that comes before an action that needs a warning. Returns
// the steps that were taken.
pub fn Game.send_on(edit self, errand: Errand) -> List<Step> {
  // **An errand is only ordinary actions,** which neither move the sledge nor let it go.
  claim if succeeds {
    terms.is_done_by_hand(old @haul, result, @haul) and terms.is_left_safe(old @haul, @haul)
  }

  // **A refused errand changes nothing.**
  claim if fails { identical(self, old self) }

  // One undo takes it all back, and there are no false alarms.
  claim if succeeds {
    identical(@past, if result.is_empty() { old @past } else { old @past + [old @haul] })
  }

  claim if succeeds and @warning is some(after) { terms.is_loose(after) }

  trip = plan(@haul, errand)
  if not trip.steps.is_empty() { @past.push(replace(edit @haul, trip.end)) }
  @warning = trip.warning
  trip.steps
}

pub fn Game.confirm(edit self) {
  claim identical(@haul, old @warning else old @haul) and @warning is none

  if @warning.take() is some(after) { @past.push(replace(edit @haul, after)) }
}

pub fn Game.decline(edit self) {
  claim identical(@haul, old @haul) and identical(@past, old @past) and @warning is none

  @warning = none
}

pub fn Game.run(edit self) {
  claim if terms.is_running(old @haul) {
    terms.has_run(old @haul, @haul)
  } else {
    identical(self, old self)
  }

  @haul.run()
}

// Takes back the last action or errand, along with any run that followed it.
pub fn Game.undo(edit self) {
  claim identical(@haul, (old @past).last() else old @haul) and @warning is none

  @warning = none
  if @past.pop() is some(before) { @haul = before }
}

// This can be undone too, unless the sledge is running.
pub fn Game.start_over(edit self) {
  claim terms.downhill(@haul) is none and @warning is none

  @warning = none
  before = replace(edit @haul, Haul.new(@haul.village.value))
  if not before.is_running() { @past.push(before) }
}

pub type Stop = level | held | grounded | cracked

pub data Forecast { cells: Int, stop: Stop }

// How far the sledge would run from here, and why it would stop.
pub fn forecast(haul: Haul) -> Forecast {
  var end = copy haul
  while end.is_running() { end.run() }

  stop: Stop = if end.is_cracked {
    :cracked
  } else if not end.has_enough_rollers() {
    :grounded
  } else if end.downhill() is none {
    :level
  } else {
    :held
  }

  Forecast { cells: (end.sledge.track.size - haul.sledge.track.size).abs(), stop }
}

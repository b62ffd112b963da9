// Stands between the player and a haul. It warns before the last restraint is released, and can
// take actions back and put them back.
import ./errand { Errand, Step, plan }
import ./haul { Action, Haul }
import ./terms
import ./village { Village }

// `after` is what the haul will become if the player answers yes.
pub data Warning { after: Haul, forecast: Forecast, is_for_redo: Bool = false }

// A change that stands: an action, an errand or a start over. It keeps the forecast of any warning
// that it had, since a haul doesn't show how far the sledge has run.
pub data Done { before: Haul, warned_of: Forecast? = none }

// A change that undo took back. `after` is the haul as undo found it, perhaps part way through a
// run.
pub data Undone { after: Haul, warned_of: Forecast? = none }

pub data NothingToRedo {}

pub type Game {
  pub readonly haul: Haul,
  pub readonly warning: Warning? = none,
  // Undo takes the last of `past`, and redo the last of `undone`.
  pub readonly past: List<Done> = [],
  pub readonly undone: List<Undone> = [],
}
  // Nothing moves while a warning waits, and undo never sets the sledge running.
  claim if @warning is not none { not terms.is_running(@haul) }
  claim every change in @past { not terms.is_running(change.before) }

  // A run is always the latest thing that was done, so it can be undone, and there's nothing to put
  // back after one.
  claim if terms.is_running(@haul) { not @past.is_empty() and @undone.is_empty() }
  claim every i in 1..@undone.size { not terms.is_running(@undone[i].after) }

  // **Every change that let the sledge go has a warning to give again.**
  claim every i in 0..@past.size {
    @past[i].warned_of is not none
      or terms.is_harmless(@past[i].before, @past.get(i + 1)?.before else @haul)
  }

  claim every i in 0..@undone.size {
    @undone[i].warned_of is not none
      or terms.is_harmless(@undone.get(i + 1)?.after else @haul, @undone[i].after)
  }

  // A redo's warning is about the very change that it would put back.
  claim if @warning is some(warning) and warning.is_for_redo {
    identical(@undone.last(), some(Undone { after: warning.after, warned_of: warning.forecast }))
  }

  // **Nothing comes from another village.**
  claim every method { identical(@haul.village, (old @haul).village) }
  claim every other in @past { identical(other.before.village, @haul.village) }
  claim every other in @undone { identical(other.after.village, @haul.village) }
  claim if @warning is some(warning) { identical(warning.after.village, @haul.village) }

pub fn Game.of(haul: Haul) -> Game {
  require not haul.is_running()

  Game { haul }
}

pub fn Game.new(village: Village) -> Game { Game.of(Haul.new(village)) }

// The action is tried on a copy, so every way of letting the sledge go is caught: pulling a wedge,
// untying, heaving onto a slope or past a tree, or jacking it back onto its rollers.
pub fn Game.request(edit self, action: Action) {
  // **Always warned.** No action sets the sledge running, or leaves it newly unheld on a slope,
  // without a yes.
  claim if terms.is_running(@haul) { terms.is_running(old @haul) }
  claim if terms.is_loose(@haul) { terms.is_loose(old @haul) }
  claim if fails or @warning is not none { identical(@haul, old @haul) }

  // There are no false alarms.
  claim if @warning is some(warning) { terms.is_loose(warning.after) }

  // An action that the haul allows is either done or asked about.
  claim if (old @haul).after(action) returns after {
    succeeds and identical(@warning?.after else @haul, after)
  } else {
    fails
  }

  @warning = none
  after = @haul.after(action)
  if after.is_released_since(@haul) { @warning = warning_of(after) } else { @do_anew(after) }
}

// Does the whole errand at once, or all that comes before an action that needs a warning. Returns
// the steps that were taken.
pub fn Game.send_on(edit self, errand: Errand) -> List<Step> {
  // **An errand is only ordinary actions,** which neither move the sledge nor let it go.
  claim if succeeds {
    terms.is_done_by_hand(old @haul, result, @haul) and terms.is_left_safe(old @haul, @haul)
  }

  // **A refused errand changes nothing.**
  claim if fails { identical(self, old self) }

  // One undo takes it all back, and there are no false alarms.
  claim if succeeds {
    identical(
      @past,
      if result.is_empty() { old @past } else { old @past + [Done { before: old @haul }] },
    )
  }

  claim if succeeds and @warning is some(warning) { terms.is_loose(warning.after) }

  trip = plan(@haul, errand)
  if not trip.steps.is_empty() { @do_anew(trip.end) }
  @warning = trip.stops_short_of.map(after => warning_of(after))
  trip.steps
}

fn warning_of(take after: Haul) -> Warning { Warning { forecast: forecast(after), after } }

pub fn Game.confirm(edit self) {
  claim identical(@haul, (old @warning)?.after else old @haul) and @warning is none

  warning = @warning.take() else return
  if warning.is_for_redo { @put_back() } else { @do_anew(warning.after, warning.forecast) }
}

pub fn Game.decline(edit self) {
  claim identical(@haul, old @haul) and identical(@past, old @past) and @warning is none

  @warning = none
}

pub fn Game.run(edit self) {
  claim if terms.is_running(old @haul) {
    terms.has_run(old @haul, @haul)
  } else {
    identical(self, old self)
  }

  @haul.run()
}

// Takes back the last action or errand, along with any run that followed it.
pub fn Game.undo(edit self) {
  claim identical(@haul, (old @past).last()?.before else old @haul) and @warning is none

  @warning = none
  Done { before, warned_of } = @past.pop() else return
  @undone.push(Undone { after: replace(edit @haul, before), warned_of })
}

// Puts back what undo last took away, or first repeats its warning if it had one.
pub fn Game.redo(edit self) {
  claim fails == (old @undone).is_empty()
  claim if fails { identical(self, old self) }
  claim if succeeds {
    identical(some(@warning?.after else @haul), (old @undone).last()?.after)
  }

  // It warns just when the player was warned, and of the same thing.
  claim if succeeds { @warning?.forecast == (old @undone).last()?.warned_of }

  change = @undone.last() else fail NothingToRedo {}
  @warning = none
  if change.warned_of is some(first) {
    @warning = Warning { after: change.after, forecast: first, is_for_redo: true }
  } else {
    @put_back()
  }
}

// This can be undone too. During a run, it takes the place of the action that let the sledge go.
pub fn Game.start_over(edit self) {
  claim terms.downhill(@haul) is none and @warning is none

  if @haul.is_running() { @undo() }
  @do_anew(Haul.new(@haul.village.value))
}

fn Game.do_anew(edit self, take after: Haul, warned_of: Forecast? = none) {
  proved require not terms.is_running(@haul)
  proved require warned_of is not none or terms.is_harmless(@haul, after)
  proved require identical(after.village, @haul.village)

  @warning = none
  @undone.clear()
  @past.push(Done { before: replace(edit @haul, after), warned_of })
}

fn Game.put_back(edit self) {
  proved require @warning is none and not @undone.is_empty()

  Undone { after, warned_of } = @undone.pop() else panic("there's something to put back")
  @past.push(Done { before: replace(edit @haul, after), warned_of })
}

// **Redo puts back exactly what undo took away.** The whole game is as it was, with all else that
// can be undone or put back, so the same goes for any number of undos.
pub fn redo_reverses_undo(before: Game) -> ProofOnly<Bool> {
  require before.warning is none and not before.past.is_empty()

  claim succeeds and result

  var game = copy before
  game.undo()
  game.redo()
  game.confirm()
  proof_only(identical(game, before))
}

pub fn undo_reverses_redo(before: Game) -> ProofOnly<Bool> {
  require before.warning is none and not before.undone.is_empty()

  claim succeeds and result

  var game = copy before
  game.redo()
  game.confirm()
  game.undo()
  proof_only(identical(game, before))
}

// **Redo gives the warning that the action first had,** however much of the run was watched.
pub fn redo_repeats_warning(warned: Game, beats: Size) -> ProofOnly<Bool> {
  require warned.warning is some(warning) and not warning.is_for_redo

  claim succeeds and result

  var game = copy warned
  game.confirm()
  for _ in 0..beats { game.run() }
  game.undo()
  game.redo()
  proof_only(game.warning?.forecast == warned.warning?.forecast)
}

pub type Stop = level | held | grounded | cracked

pub data Forecast { cells: Int, stop: Stop }

// How far the sledge would run from here, and why it would stop.
fn forecast(haul: Haul) -> Forecast {
  var end = copy haul
  while end.is_running() { end.run() }

  stop: Stop = if end.is_cracked {
    :cracked
  } else if not end.has_enough_rollers() {
    :grounded
  } else if end.downhill() is none {
    :level
  } else {
    :held
  }

  Forecast { cells: (end.sledge.track.size - haul.sledge.track.size).abs(), stop }
}

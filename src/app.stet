// Which page is showing, and what each key does there.
import extra/tui { Key }
import ./errand { Errand, ErrandRefusal, numbered_trees }
import ./game { Game, NothingToRedo, Undone }
import ./grid { Cell }
import ./haul { Action, Haul, Refusal }
import ./playback { Playback }
import ./terms
import ./village { Village }
import ./villages

pub type Page = menu | haul

// A village keeps its haul while the player is elsewhere. `best` is the quickest that was finished.
pub data Visit { game: Game, best: Int? = none }

// Why a key did nothing.
pub type KeyRefusal = action(Refusal) | errand(ErrandRefusal) | nothing_to_redo

pub type App {
  pub readonly visits: List<Visit>,
  pub readonly selected: Size = 0,
  pub readonly page: Page = :menu,
  pub readonly shows_help: Bool = false,
  // The trees that t has numbered. There are none unless it was the last key.
  pub readonly trees: List<Cell> = [],
  // The errand that the player is watching.
  pub readonly playback: Playback? = none,
  // Whether an errand has brought a warning that hasn't been on the screen yet.
  pub readonly is_warning_unseen: Bool = false,
  // Why the last key did nothing.
  pub readonly refusal: KeyRefusal? = none,
  pub readonly has_quit: Bool = false,
}
  // A warning can't be left behind in a village that isn't on the screen.
  claim every i in 0..@visits.size {
    if @visits[i].game.warning is not none { i == @selected and @page is :haul }
  }

  // A warning that's behind a walk doesn't count as seen.
  claim every i in 0..@visits.size {
    if @visits[i].game.warning is not none and @playback is not none { @is_warning_unseen }
  }

  // Trees are only numbered on the haul's page, and never over a warning.
  claim @trees.is_empty()
    or @page is :haul and every visit in @visits { visit.game.warning is none }

  // A refusal doesn't outlast the state of things that it was about.
  claim every pub method {
    if @refusal is not none {
      @selected == old @selected and every i in 0..min(@visits.size, old @visits.size) {
        identical(@visits[i].game.haul, (old @visits)[i].game.haul)
      }
    }
  }

// What a key may do to one village's game. Only y accepts a warning, and only once it's been shown
// and while the help isn't hiding it. With no warning, no key sets the sledge running. Nor does any
// leave it newly unheld or crack the bell, except that undo can go back to when it was aground and
// unheld, or cracked before a start over.
spec fn heeds_warning(before: Game, is_in_sight: Bool, key: Key, after: Game) -> Bool {
  if before.warning is some(warning) {
    if is_in_sight and key is :char('y') {
      identical(after.haul, warning.after) and after.warning is none
    } else if is_in_sight and key is :char('n') | :char('q') | :escape {
      identical(after.haul, before.haul) and after.warning is none
    } else {
      identical(after, before)
    }
  } else {
    is_undo = key is :char('u') | :backspace
    (terms.is_running(before.haul) or not terms.is_running(after.haul))
      and (terms.is_loose(before.haul) or not terms.is_loose(after.haul) or is_undo)
      and (before.haul.is_cracked or not after.haul.is_cracked or is_undo)
  }
}

// What a key may do to one village's history: the changes that stand, those that are waiting to be
// put back, and the warning that each had. A y counts as a redo only if it answers U's own warning.
spec fn keeps_history(before: Game, key: Key, after: Game) -> Bool {
  is_redo = if before.warning is some(warning) { warning.is_for_redo } else { key is :char('U') }
  if after.warning is some(raised) and raised.is_for_redo != is_redo { return false }
  if identical(after.haul, before.haul) and identical(after.past, before.past) {
    // A key that does nothing forgets nothing.
    identical(after.undone, before.undone)
  } else if key is :char('u') | :backspace {
    is_one_undo(from: before, to: after)
  } else if is_redo {
    // A redo is an undo in reverse.
    is_one_undo(from: after, to: before)
  } else {
    is_new_change(before, after)
  }
}

// One more change is waiting to be put back. It has the haul that was taken away, and the warning
// that the last change had.
spec fn is_one_undo(from: Game, to: Game) -> Bool {
  from.past.last() is some(last)
    and identical(to.undone, from.undone + [Undone { after: from.haul, warned_of: last.warned_of }])
}

// All that was waiting is forgotten. The new change keeps just the warning that was accepted for
// it, and the earlier ones are left alone.
spec fn is_new_change(before: Game, after: Game) -> Bool {
  after.undone.is_empty()
    and after.past.last()?.warned_of == before.warning?.forecast
    and every i in 0..after.past.size - 1 { identical(some(after.past[i]), before.past.get(i)) }
}

table action_for(key: Key) -> Action? {
  :up or :char('k')    => :walk(:north)
  :down or :char('j')  => :walk(:south)
  :left or :char('h')  => :walk(:west)
  :right or :char('l') => :walk(:east)
  :char(' ')           => :lift_or_lay
  :char('z')           => :turn_log(:left)
  :char('x')           => :turn_log(:right)
  :char('w')           => :wedge
  :char('r')           => :rope
  :char('.')           => :wait
  :enter               => :heave(:forward)
  :char('b')           => :heave(:back)
  else                 => none
}

pub fn App.of(choices: [Village]) -> App {
  App { visits: choices.map(village => Visit { game: Game.new(village) }) }
}

pub fn App.new() -> App { App.of(villages.all) }

pub fn App.game(self) -> read Game { @visits[@selected].game }

pub fn App.shown_haul(self) -> read Haul {
  if @playback is some(playback) { playback.haul() } else { @game().haul }
}

pub fn App.shows_warning(self) -> Bool {
  @game().warning is not none and @playback is none and not @shows_help
}

pub fn App.press(edit self, key: Key) {
  // **Always warned.**
  claim @visits.size == old @visits.size
  spec is_in_sight = not old @shows_help and not old @is_warning_unseen
  claim every i in 0..@visits.size {
    heeds_warning((old @visits)[i].game, is_in_sight, key, @visits[i].game)
  }

  // **Nothing stale is put back,** and each village keeps its own redo.
  claim every i in 0..@visits.size {
    spec before = (old @visits)[i].game
    keeps_history(before, key, @visits[i].game)
      and (i == old @selected or identical(@visits[i].game, before))
  }

  // Only an errand's warning has to wait to be seen.
  claim if @is_warning_unseen and not old @is_warning_unseen {
    key is :char('f') | :char('c') or not (old @trees).is_empty()
  }

  @refusal = none
  @playback = none
  if @shows_help {
    @shows_help = false
  } else if not @trees.is_empty() {
    @choose_tree(key)
  } else if key is :char('?') {
    @shows_help = true
  } else if @page is :menu {
    @press_in_menu(key)
  } else {
    @press_in_haul(key)
  }

  @note_best()
}

pub fn App.run(edit self) {
  // The timer only moves a sledge that's already running, so it can't answer a warning.
  claim @visits.size == old @visits.size
  claim every i in 0..@visits.size {
    spec before = (old @visits)[i].game
    terms.is_running(before.haul) or identical(@visits[i].game, before)
  }

  claim every i in 0..@visits.size {
    identical(@visits[i].game.undone, (old @visits)[i].game.undone)
      and identical(@visits[i].game.past, (old @visits)[i].game.past)
  }

  // **It runs downhill unless held.** Each beat reaches the sledge of the village that's chosen.
  spec chosen = (old @visits)[old @selected].game.haul
  claim if terms.is_running(chosen) { terms.has_run(chosen, @visits[old @selected].game.haul) }

  @refusal = none
  @visits[@selected].game.run()
  @note_best()
}

pub fn App.watch(edit self, now: Duration) {
  claim identical(@visits, old @visits)

  if edit @playback is some(playback) and not playback.advance(now) { @playback = none }
}

// **Typing speed doesn't matter.** A key does the same however much of a walk has been watched.
pub fn watching_changes_nothing(app: App, now: Duration, key: Key) -> ProofOnly<Bool> {
  claim result

  var hasty = copy app, patient = copy app
  patient.watch(now)
  hasty.press(key)
  patient.press(key)
  proof_only(identical(hasty, patient))
}

pub fn App.note_warning_seen(edit self) {
  claim identical(@visits, old @visits)
  claim if @playback is not none or @shows_help { @is_warning_unseen == old @is_warning_unseen }

  if @shows_warning() { @is_warning_unseen = false }
}

fn App.press_in_menu(edit self, key: Key) {
  proved require @page is :menu

  match key {
    :up | :char('k') => @move_selection(-1)
    :down | :char('j') => @move_selection(1)
    :enter | :char(' ') => @page = :haul
    :char('q') => @has_quit = true
    else => {}
  }
}

fn App.move_selection(edit self, by: Int) {
  proved require @page is :menu

  @selected = (@selected + by).floor_mod(@visits.size)
}

fn App.press_in_haul(edit self, key: Key) {
  proved require @page is :haul and @trees.is_empty() and @playback is none
  proved require @refusal is none

  // These repeat the claims of `press`, and App's own about refusals, as steps toward proving them.
  // Without them the prover has to take every key on every page at once, and gives up.
  claim @visits.size == old @visits.size
  claim every i in 0..@visits.size {
    heeds_warning((old @visits)[i].game, not old @is_warning_unseen, key, @visits[i].game)
  }

  claim every i in 0..@visits.size {
    spec before = (old @visits)[i].game
    keeps_history(before, key, @visits[i].game)
      and (i == old @selected or identical(@visits[i].game, before))
  }

  claim if @refusal is not none {
    @selected == old @selected
      and every i in 0..@visits.size { identical(@visits[i].game.haul, (old @visits)[i].game.haul) }
  }

  edit game = @visits[@selected].game

  // A warning takes only its own keys, so that a key that's held down can't answer it.
  if game.warning is not none {
    if @is_warning_unseen { return }
    if key is :char('y') { game.confirm() }
    if key is :char('n') | :char('q') | :escape { game.decline() }
    return
  }

  match key {
    :char('f') => @send_on(:fetch)
    :char('c') => @send_on(:chock)
    :char('t') => @number_trees()
    :char('u') | :backspace => game.undo()
    :char('U') => game.redo() catch NothingToRedo(_) { @refusal = :nothing_to_redo }
    :char('R') => game.start_over()
    :char('q') | :escape => @page = :menu
    :char('n') if game.haul.is_home() => {
      @page = :menu
      @move_selection(1)
    }
    else => if action_for(key) is some(action) {
      game.request(action) catch reason { @refusal = :action(reason) }
    }
  }
}

fn App.number_trees(edit self) {
  proved require @page is :haul and every visit in @visits { visit.game.warning is none }

  @trees = numbered_trees(@game().haul) catch failure {
    @refusal = match failure {
      Refusal(reason) => :action(reason)
      ErrandRefusal(reason) => :errand(reason)
    }

    return
  }
}

// Any key but a tree's digit only cancels.
fn App.choose_tree(edit self, key: Key) {
  proved require @page is :haul

  trees = replace(edit @trees, [])
  :char(digit) = key else return
  number = digit.to_digit(10) else return
  if trees.get(Int(number) - 1) is some(tree) { @send_on(:rope(tree)) }
}

fn App.send_on(edit self, errand: Errand) {
  proved require @page is :haul and @trees.is_empty()

  edit game = @visits[@selected].game
  steps = game.send_on(errand) catch failure {
    @refusal = match failure {
      Refusal(reason) => :action(reason)
      ErrandRefusal(reason) => :errand(reason)
    }

    return
  }

  @is_warning_unseen = game.warning is not none
  @playback = Playback.of(steps)
}

fn App.note_best(edit self) {
  edit visit = @visits[@selected]
  minutes = visit.game.haul.minutes
  if visit.game.haul.is_home() { visit.best = min(visit.best else minutes, minutes) }
}

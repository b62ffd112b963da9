// The sledge and the rollers beneath it. This is only the motion: haul.stet says when it may move.
//
// The sledge covers the last three cells of its track, with the bell on the middle one. Rollers
// travel half as far as the load, so their places are counted in half cells, called slots. A move
// of one cell carries each roller half a cell over the ground, which leaves it one slot further
// back under the sledge.
import ./grid { Cell, Heading }
import ./terms

pub const length = 3
pub const slots = 6

pub type Way = forward | back

// One cell of the track, and the direction in which the sledge's nose left it or will leave it.
pub data Stretch { cell: Cell, heading: Heading }

pub type Sledge {
  pub readonly track: List<Stretch>,
  // Slot 0 is the rear half of the tail's cell, and slot 5 is the front half of the nose's.
  pub readonly rollers: [Bool; slots],
}
  claim @track.size >= length
  claim every i in 1..@track.size {
    terms.is_step(@track[i - 1].cell, @track[i - 1].heading, @track[i].cell)
  }

// The sledge starts facing east, with a roller in each of its cells.
pub fn Sledge.new(bell: Cell) -> Sledge {
  cells = [bell.step(:west), bell, bell.step(:east)]
  Sledge {
    track: cells.map(cell => Stretch { cell, heading: :east }),
    rollers: [false, true, false, true, false, true],
  }
}

pub fn Sledge.nose(self) -> Stretch { @track[@track.size - 1] }
pub fn Sledge.bell(self) -> Stretch { @track[@track.size - 2] }
pub fn Sledge.tail(self) -> Stretch { @track[@track.size - 3] }

// The end that goes first in a move, and the end that goes last.
pub fn Sledge.leading(self, way: Way) -> Stretch {
  if way is :forward { @nose() } else { @tail() }
}

pub fn Sledge.trailing(self, way: Way) -> Stretch {
  if way is :forward { @tail() } else { @nose() }
}

pub fn Sledge.covers(self, cell: Cell) -> Bool {
  cell == @nose().cell or cell == @bell().cell or cell == @tail().cell
}

// The cell that a move would enter. Going back retraces the track, so there's none at its start.
pub fn Sledge.next_cell(self, way: Way) -> Cell? {
  claim every cell: Cell { terms.is_next(self, way, cell) == (result == cell) }

  match way {
    :forward => @nose().cell.step(@nose().heading)
    :back => @track.get(@track.size - length - 1)?.cell
  }
}

pub fn Sledge.bell_after(self, way: Way) -> Cell { @leading(way).cell }

pub fn Sledge.roller_count(self) -> Int { @rollers.count(is_there => is_there) }

pub spec fn one_if(is_so: Bool) -> Int {
  if is_so { 1 } else { 0 }
}

// Whether there's a roller this many half cells from the start of the track.
pub spec fn Sledge.has_roller_at(self, half_cells: Int) -> Bool {
  slot = half_cells - 2 * (@track.size - length)
  0 <= slot < slots and @rollers[slot]
}

// Moves one cell forward, and leaves the nose pointing along `heading`. `meets_log` says whether a
// log lay in that cell. Returns where a roller dropped out behind, if one did.
pub fn Sledge.advance(edit self, heading: Heading, meets_log: Bool) -> Stretch? {
  claim terms.has_rolled(old self, :forward, self)
  claim @nose().heading == heading
  claim if result is some(place) { place == (old self).tail() }
  claim (result is not none) == (old @rollers)[0]
  claim @roller_count() + one_if(result is not none)
    == (old self).roller_count() + one_if(meets_log)

  left = @tail()
  [last, a, b, c, d, e] = @rollers
  @track.push(Stretch { cell: @nose().cell.step(@nose().heading), heading })
  @rollers = [a, b, c, d, e, meets_log]
  if last { left } else { none }
}

// The reverse of `advance`. Returns where a roller dropped out in front, if one did.
pub fn Sledge.retreat(edit self, meets_log: Bool) -> Stretch? {
  require @track.size > length

  claim terms.has_rolled(old self, :back, self)
  claim if result is some(place) { place == (old self).nose() }
  claim (result is not none) == (old @rollers)[slots - 1]
  claim @roller_count() + one_if(result is not none)
    == (old self).roller_count() + one_if(meets_log)

  left = @nose()
  [a, b, c, d, e, first] = @rollers
  @track.truncate(@track.size - 1)
  @rollers = [meets_log, a, b, c, d, e]
  if first { left } else { none }
}

// Puts a roller in the free slot that's nearest the nose, where it will last longest.
pub fn Sledge.add_roller(edit self) {
  proved require @roller_count() < slots

  claim terms.is_jacked_up(old self, self)

  slot = @rollers.find_last_where(is_there => not is_there) else panic("a slot is free")
  @rollers[slot] = true
}

// **Half as far.** While the sledge advances two cells, each roller that stays beneath it advances
// two half cells, and no other roller appears among them.
pub fn rollers_advance_one_cell_in_two(
  before: Sledge,
  moves: [(Heading, Bool); 2],
) -> ProofOnly<Bool> {
  claim result

  var after = copy before
  _ = after.advance(moves[0].0, moves[0].1)
  _ = after.advance(moves[1].0, moves[1].1)
  spec tail = 2 * (before.track.size - length)
  proof_only(
    after.track.size == before.track.size + 2 and every at in tail + 2..tail + slots {
      after.has_roller_at(at + 2) == before.has_roller_at(at)
    }
  )
}

// The same holds when it goes back.
pub fn rollers_retreat_one_cell_in_two(before: Sledge, meets_log: [Bool; 2]) -> ProofOnly<Bool> {
  require before.track.size >= length + 2

  claim result

  var after = copy before
  _ = after.retreat(meets_log[0])
  _ = after.retreat(meets_log[1])
  spec tail = 2 * (before.track.size - length)
  proof_only(
    after.track.size == before.track.size - 2 and every at in tail..tail + slots - 2 {
      after.has_roller_at(at - 2) == before.has_roller_at(at)
    }
  )
}

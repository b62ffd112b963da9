// One haul through one village: where everything is, and what the player may do about it.
import ./grid { Cell, Heading }
import ./village { Village }

pub type Action = walk(Heading)

// Why an action can't be done. A refused action changes nothing and takes no time.
pub type Refusal = no_way_through

pub type Haul {
  pub readonly village: Frozen<Village>,
  pub readonly player: Cell,
  pub readonly minutes: Int = 0,
}

pub fn Haul.new(village: Village) -> Haul {
  [player] = village.cells_marked('@') else panic("a plan needs one player")
  Haul { village: Frozen.of(village), player }
}

pub fn Haul.act(edit self, action: Action) {
  match action {
    :walk(heading) => @walk(heading)
  }

  @minutes += 1
}

fn Haul.walk(edit self, heading: Heading) {
  next = @player.step(heading)
  if @village.ground(next).is_solid { fail Refusal.no_way_through }
  @player = next
}

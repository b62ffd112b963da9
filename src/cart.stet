// A cart plies up and down one straight road.
import ./grid { Cell, Side }

// How many minutes a carter waits before turning back. Otherwise a cart and the sledge could face
// each other for ever.
const patience = 3

pub data Cart { cell: Cell, heading: Side, waited: Int = 0 }

pub fn Cart.ahead(self) -> Cell { @cell.step(@heading) }

pub fn Cart.driven_on(self) -> Cart { Cart { cell: @ahead(), heading: @heading } }

pub fn Cart.turned_back(self) -> Cart { Cart { cell: @cell, heading: @heading.turned(4) } }

pub fn Cart.kept_waiting(self) -> Cart {
  if @waited < patience { Cart { ..self, waited: @waited + 1 } } else { @turned_back() }
}

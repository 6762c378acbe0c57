// Where a pointer is in the workshop. A view marks its own element, as in
// `data-zone={Zone.pile.name}`, and only this file measures them.
import browser
import extra/sortable/dragging { Point }

// The bench is the big wheel's canvas. The axle is the row of cards with its heading and buttons.
pub type Zone = bench | axle | cards | pile

// A zone's edges, in pixels from the window's top left corner.
data Edges { left: F64, right: F64, top: F64, bottom: F64 }

pub fn Zone.has(self, pointer: Point) -> Bool { @distance_to(pointer) == 0.0 }

pub fn Zone.distance_to(self, pointer: Point) -> F64 {
  Edges { left, right, top, bottom } = @edges()
  (pointer.x - pointer.x.clamp(left, right)).hypot(pointer.y - pointer.y.clamp(top, bottom))
}

// How far the pointer is across and down the zone. Both are from 0 to 1 if it's inside.
pub fn Zone.fractions(self, pointer: Point) -> (F64, F64) {
  Edges { left, right, top, bottom } = @edges()
  ((pointer.x - left) / (right - left), (pointer.y - top) / (bottom - top))
}

// The cards' zone is the smallest box that holds them all. That takes in the gap that's shown, but
// not the card in hand, which extra/sortable marks as lifted.
fn Zone.edges(self) -> Edges {
  parts = if self == :cards { " > li:not(.lifted)" } else { "" }
  elements = document.query_selector_all("[data-zone={@name}]{parts}")
  boxes = elements.map(element => element.get_bounding_client_rect())
  (left, right) = extent(boxes.flat_map(box => [box.left, box.right]))
  (top, bottom) = extent(boxes.flat_map(box => [box.top, box.bottom]))
  Edges { left, right, top, bottom }
}

fn extent(edges: [F64]) -> (F64, F64) {
  (some(low), some(high)) = (edges.min(), edges.max()) else panic("the zone is on the page")
  (low, high)
}

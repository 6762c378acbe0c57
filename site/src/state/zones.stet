// Where a pointer is in the workshop. A view marks its own element, as in
// `data-zone={Zone.pile.name}`, and only this file measures them.
import browser
import page { Rect }
import extra/sortable/dragging { Point }

// The bench is the big wheel's canvas. The axle is the row of cards with its heading and buttons.
pub type Zone = bench | axle | cards | pile

pub fn Zone.has(self, pointer: Point) -> Bool { @distance_to(pointer) == 0.0 }

pub fn Zone.distance_to(self, pointer: Point) -> F64 {
  Rect { x, y, width, height } = @box()
  (pointer.x - pointer.x.clamp(x, x + width)).hypot(pointer.y - pointer.y.clamp(y, y + height))
}

// How far the pointer is across and down the zone. Both are from 0 to 1 if it's inside.
pub fn Zone.fractions(self, pointer: Point) -> (F64, F64) {
  Rect { x, y, width, height } = @box()
  ((pointer.x - x) / width, (pointer.y - y) / height)
}

fn Zone.box(self) -> Rect {
  if self == :cards { return round_the_cards() }
  page.rect("[data-zone={@name}]") else panic("the zone is on the page")
}

// The smallest box that holds them all. That takes in the gap that's shown, but not the card in
// hand, which extra/sortable marks as lifted.
fn round_the_cards() -> Rect {
  cards = document.query_selector_all("[data-zone=cards] > li:not(.lifted)")
  boxes = cards.map(card => card.get_bounding_client_rect())
  (x, width) = extent(boxes.flat_map(box => [box.left, box.right]))
  (y, height) = extent(boxes.flat_map(box => [box.top, box.bottom]))
  Rect { x, y, width, height }
}

fn extent(edges: [F64]) -> (F64, F64) {
  (some(low), some(high)) = (edges.min(), edges.max()) else panic("there's a card")
  (low, high - low)
}

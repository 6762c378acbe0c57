// Presses and drags, by mouse or by finger.
import test_tabs { BrowserTab, css, wait }

pub type Pointer = mouse | finger

// A spot is in pixels from its target's top left corner.
pub type Spot = (F64, F64)

pub fn Pointer.press(self, tab: BrowserTab, target: Str, spot: Spot) {
  if self == :finger { return tab.finger_down(target, spot.0, spot.1) }
  tab.point_at(target, spot.0, spot.1)
  tab.pointer_down()
}

pub fn Pointer.move_to(self, tab: BrowserTab, target: Str, spot: Spot) {
  match self {
    :mouse => tab.point_at(target, spot.0, spot.1)
    :finger => tab.finger_move(target, spot.0, spot.1)
  }
}

pub fn Pointer.let_go(self, tab: BrowserTab) {
  match self {
    :mouse => tab.pointer_up()
    :finger => tab.finger_up()
  }
}

// Presses at the first spot, moves through the others, and lets go.
pub fn Pointer.drag(self, tab: BrowserTab, target: Str, spots: [Spot]) {
  @press(tab, target, spots[0])
  for spot in spots[1..] { @move_to(tab, target, spot) }
  @let_go(tab)
}

// Where a point of the wheel is on the bench's canvas, which is 1,600 mm across.
pub fn on_bench(tab: BrowserTab, degrees: F64, radius: F64 = 300.0) -> Spot {
  half = tab.bounding_box(css("#bench")).width / 2.0
  (angle, reach) = (degrees.to_radians(), half * radius / 800.0)
  (half + reach * angle.sin(), half + reach * angle.cos())
}

pub fn point_at_bench(tab: BrowserTab, degrees: F64) {
  Pointer.mouse.move_to(tab, css("#bench"), on_bench(tab, degrees))
}

// Presses the mouse at the first angle, and moves it through the others without letting go.
pub fn hold_and_turn(tab: BrowserTab, angles: [F64]) {
  Pointer.mouse.press(tab, css("#bench"), on_bench(tab, angles[0]))
  for degrees in angles[1..] { point_at_bench(tab, degrees) }
}

// Drags the mouse through points of the wheel, each given as its degrees and its radius. With just
// one point, that's a click.
pub fn drag_on_bench(tab: BrowserTab, points: [(F64, F64)]) {
  spots = points.map(((degrees, radius)) => on_bench(tab, degrees, radius: radius))
  Pointer.mouse.drag(tab, css("#bench"), spots)
}

// A finger has to rest on a card to lift it.
pub fn pick_up(tab: BrowserTab, pointer: Pointer, card: Str, x: F64 = 20.0) {
  pointer.press(tab, card, (x, 70.0))
  if pointer == :finger { wait(1s) }
}

// Clicking and dragging wedges, in the pile and on the bench. A drag changes nothing until its
// drop.
import extra/sortable/dragging
import widgets/toasts
import ../paint/bench { angle_on_bench, spot_on_bench }
import ../rules/aiming { Grab, grab, wedge_at }
import ../rules/routes { RoadNumber }
import ../rules/wheel { Wheel }
import ../words
import ./drops { WedgeDrop }
import ./game

// `drop` is what letting go would do now.
pub data Held { id: Size, drop: WedgeDrop }

// A wedge from the pile has no `grab`, and goes by its middle.
data Press { road: RoadNumber, id: Size, grab: Grab? = none }

// The keyboard can change the road at any time after a press, and the wedge doesn't belong to the
// new one.
var grip: (Press, Held)? = none

pub live held: Held? = if @grip is some((press, it)) and press.road == game.number {
  it
} else {
  none
}

// The latest press on the bench, if it was on a wedge. Its click may come anywhere on the canvas.
var bench_press: Press? = none

// The browser sends a click after a drag too, and that one mustn't flip or add anything.
var has_dragged = false

live drag = dragging.drag<Press>(
  on.lift: carry(value),
  on.follow: follow(),
  on.drop: put_down(),
  on.cancel: @grip = none,
)

pub live pointer = @drag.pointer

// The wheel as it would be if the held wedge were dropped now.
pub live preview = after_drop(game.wheel, @held)

task let_go_on_escape {
  run while @held is not none

  await Window.wait_for_key("Escape")
  @drag.stop()
  @grip = none
  @has_dragged = true
}

fn after_drop(take wheel: Wheel, in_hand: Held?) -> Wheel {
  Held { id, drop } = in_hand else return wheel
  match drop {
    :to_axle(at) => wheel.place(id, at)
    :to_pile => if wheel.position(id) is some(at) { wheel.remove(at) }
  }

  wheel
}

pub fn press_pile(id: Size, event: PointerEvent) {
  if @held is none { @has_dragged = false }

  // A wedge that's on the wheel leaves a disabled button here, and that still hears a press.
  if not game.wheel.has(id) { @drag.begin(Press { road: game.number, id }, event.handle) }
}

pub fn click_pile(id: Size, event: PointerEvent) {
  is_from_keyboard = event.click_count == 0
  if is_from_keyboard or not @has_dragged { place(id, game.wheel.slots.size) }
}

pub fn press_bench(event: PointerEvent) {
  if @held is none { @has_dragged = false }
  @bench_press = none
  id = wedge_under(event) else return
  angle = angle_on_bench(event.x / event.width, event.y / event.height)
  press = Press { road: game.number, id, grab: grab(game.wheel, id, angle) }
  @bench_press = press
  @drag.begin(press, event.handle, on_handle: true)
}

pub fn click_bench() {
  press = @bench_press.take() else return
  if not @has_dragged and press.road == game.number { game.flip(press.id) }
}

fn wedge_under(event: PointerEvent) -> Size? {
  wedge_at(game.wheel, try spot_on_bench(event.x / event.width, event.y / event.height))
}

fn carry(press: Press) {
  if press.road != game.number { return }
  drop = drops.of_wedge(game.wheel, press.id, press.grab, @pointer)
  @grip = (press, Held { id: press.id, drop })

  // Until a wedge from the pile has been to the axle, this may be only a click that wobbled.
  if drop != :to_pile or game.wheel.has(press.id) { @has_dragged = true }
}

fn follow() {
  if @grip is some((press, _)) { carry(press) }
}

fn put_down() {
  dropped = copy @held
  @grip = none
  Held { id, drop } = dropped else return
  match drop {
    :to_axle(at) => place(id, at)
    :to_pile => game.remove(id)
  }
}

fn place(id: Size, at: Size) {
  if game.wheel.has(id) or game.wheel.can_add(id) {
    game.place(id, at)
  } else {
    toasts.show(words.too_wide(game.wheel, id))
  }
}

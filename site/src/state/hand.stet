// Clicking and dragging the wedges in the pile and on the big wheel. A drag changes nothing until
// its drop, and drops.stet says what that does. For the cards, see card_hand.stet.
import extra/sortable/dragging
import widgets/toasts
import ../paint/bench { angle_on_bench, spot_on_bench }
import ../rules/aiming { Grab, grab, wedge_at }
import ../rules/routes { RoadNumber }
import ../rules/wheel { Wheel }
import ../words
import ./drops { WedgeDrop }
import ./game

// The keyboard can change the road at any time after a press, and the wedge doesn't belong to the
// new one. Only a wedge from the big wheel has a `grab`. `drop` is what letting go would do now.
pub data Grip { road: RoadNumber, id: Size, grab: Grab? = none, drop: WedgeDrop = :to_pile }

// The browser sends a click after a drag too. It counts while `clicking`, when nothing is lifted,
// and while `wobbling`, when a wedge from the pile is lifted but hasn't been to the axle. Once a
// drag is over, the gesture is `dragged` until the next press.
type Gesture = clicking | wobbling(Grip) | dragging(Grip) | dragged

var gesture: Gesture = :clicking

// The road and the wedge that a click on the big wheel is for. It may come anywhere on the canvas.
var to_flip: (RoadNumber, Size)? = none

live drag = dragging.drag<Grip>(
  on.lift: carry(value),
  on.follow: if @held is some(grip) { carry(grip) },
  on.drop: put_down(),
  on.cancel: let_go(),
)

pub live pointer = @drag.pointer

pub live held: Grip? = match @gesture {
  :wobbling(grip) | :dragging(grip) if grip.road == game.number => grip
  else => none
}

live is_drag = @gesture is :dragged or (@gesture is :dragging(_) and @held is not none)

// The wheel as it would be if the held wedge were dropped now.
pub live preview = after_drop(game.wheel, @held)

task let_go_on_escape {
  run while @held is not none

  await Window.wait_for_key("Escape")
  @drag.stop()
  @gesture = :dragged
}

pub fn press_pile(id: Size, event: PointerEvent) {
  start_afresh()

  // A wedge that's on the wheel leaves a disabled button here, and that still hears a press.
  if not game.wheel.has(id) { @drag.begin(Grip { road: game.number, id }, event.handle) }
}

pub fn click_pile(id: Size, event: PointerEvent) {
  is_from_keyboard = event.click_count == 0
  if is_from_keyboard or not @is_drag { place(id, game.wheel.slots.size) }
}

pub fn press_bench(event: PointerEvent) {
  start_afresh()
  (across, down) = (event.x / event.width, event.y / event.height)
  pressed = wedge_under(across, down)
  @to_flip = pressed.map(id => (game.number, id))
  if pressed is some(id) {
    grabbed = grab(game.wheel, id, angle_on_bench(across, down))
    @drag.begin(Grip { road: game.number, id, grab: grabbed }, event.handle, on_handle: true)
  }
}

pub fn click_bench() {
  (road, id) = @to_flip.take() else return
  if not @is_drag and road == game.number { game.flip(id) }
}

// A second pointer's press leaves the first one's drag alone.
fn start_afresh() {
  if @gesture is :dragged { @gesture = :clicking }
}

fn wedge_under(across: F64, down: F64) -> Size? {
  wedge_at(game.wheel, try spot_on_bench(across, down))
}

fn carry(grip: Grip) {
  if grip.road != game.number { return }
  moved = Grip { ..grip, drop: drops.of_wedge(game.wheel, grip.id, grip.grab, @pointer) }
  has_been_to_axle = @is_drag or moved.drop != :to_pile or game.wheel.has(grip.id)
  @gesture = if has_been_to_axle { :dragging(moved) } else { :wobbling(moved) }
}

fn let_go() {
  @gesture = if @is_drag { :dragged } else { :clicking }
}

fn put_down() {
  dropped = copy @held
  let_go()
  Grip { id, drop, .. } = dropped else return
  match drop {
    :to_axle(at) => place(id, at)
    :to_pile => game.remove(id)
  }
}

fn place(id: Size, at: Size) {
  if game.wheel.has(id) or game.wheel.can_add(id) {
    game.place(id, at)
  } else {
    toasts.show(words.too_wide(game.wheel, id))
  }
}

fn after_drop(take wheel: Wheel, grip: Grip?) -> Wheel {
  Grip { id, drop, .. } = grip else return wheel
  match drop {
    :to_axle(at) => wheel.place(id, at)
    :to_pile => if wheel.position(id) is some(at) { wheel.remove(at) }
  }

  wheel
}

// The road that's being played, and the player's wheel for it.
import storage
import extra/undo
import ../rules/progress { Progress }
import ../rules/routes { RoadNumber }
import ../rules/tips { Tip, followed }
import ../rules/trials { Setup, Trial }
import ../rules/wheel { Slot, Wheel }

live saved = storage.slot("progress", Progress())

// Each tab has its own road, so this only starts from the saved one.
pub var number: RoadNumber = @saved.value.last_road

pub live is_save_unreadable = @saved.is_unreadable
pub live progress = @saved.value
pub live attempt = @progress.attempt(@number)
pub live route = routes.route(@number)
pub live wheel = @route.puzzle.wheel(@attempt.slots)
pub live setup = Setup { number: @number, slots: @wheel.slots }

type History = undo.History<List<Slot>>

// Each road's undo steps, and the wheel that they led to.
var histories = Map<Int, (History, List<Slot>)>()

// The steps don't apply once another tab has changed that wheel, since they'd erase its work.
pub live history = match @histories.get(@number) {
  some((steps, slots)) if slots == @attempt.slots => steps
  else => History.new()
}

pub fn go_to(road: RoadNumber) {
  // Going to another road never changes a wheel, a win or a score.
  claim never uses Progress.keep_wheel
  claim never uses Progress.count_ride
  claim never uses Progress.count_tip

  if road == @number { return }
  @number = road
  @saved.change(it => it.visit(road))
}

pub fn count_ride(trial: Trial) { @saved.change(it => it.count_ride(trial)) }

// This is false if another tab turns out to have changed the wheel.
pub fn count_tip() -> Bool {
  (road, seen) = (@number, copy @attempt.slots)
  @saved.change(it => it.count_tip(road, seen))
}

pub fn place(id: Size, at: Size) { rebuild((edit it) => it.place(id, at)) }

pub fn flip(id: Size) {
  if @wheel.position(id) is some(at) { rebuild((edit it) => it.flip(at)) }
}

pub fn remove(id: Size) {
  if @wheel.position(id) is some(at) { rebuild((edit it) => it.remove(at)) }
}

pub fn clear() { rebuild((edit it) => it = Wheel(it.wedges)) }

pub fn follow(tip: Tip) { rebuild((edit it) => it = followed(it, tip)) }

pub fn undo_step() {
  var slots = copy @wheel.slots, steps = copy @history
  if steps.undo(edit slots) { keep(slots, steps) }
}

pub fn redo_step() {
  var slots = copy @wheel.slots, steps = copy @history
  if steps.redo(edit slots) { keep(slots, steps) }
}

fn rebuild(change: fn(edit Wheel)) {
  var changed = copy @wheel, steps = copy @history
  change(edit changed)
  if changed.slots == @wheel.slots { return }
  steps.record(@wheel.slots)
  keep(changed.slots, steps)
}

fn keep(slots: [Slot], take steps: History) {
  (road, seen) = (@number, copy @attempt.slots)
  @histories[road] = (steps, slots)
  @saved.change(it => it.keep_wheel(road, seen, slots))
}

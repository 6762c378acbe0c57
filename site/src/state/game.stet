// The road that's being played, and the player's wheel for it.
import storage
import extra/undo
import ../rules/progress { Progress }
import ../rules/routes { RoadNumber }
import ../rules/trials { Trial }
import ../rules/wheel { Slot, Wheel }

pub var history = undo.History<List<Slot>>.new()
live saved = storage.slot("progress", Progress(), on.outside_change: @history.clear())

// Each tab has its own road, so this only starts from the saved one.
pub var number: RoadNumber = @saved.value.last_road

pub live progress = @saved.value
pub live attempt = @progress.attempt(@number)
pub live route = routes.route(@number)
pub live wheel = @route.puzzle.wheel(@attempt.slots)

pub fn go_to(road: RoadNumber) {
  if road == @number { return }
  @number = road
  @history.clear()
  @saved.change(it => it.visit(road))
}

pub fn count_ride(trial: Trial) { @saved.change(it => it.count_ride(trial)) }

pub fn place(id: Size, at: Size) { rebuild((edit it) => it.place(id, at)) }

pub fn flip(id: Size) {
  if @wheel.position(id) is some(at) { rebuild((edit it) => it.flip(at)) }
}

pub fn remove(id: Size) {
  if @wheel.position(id) is some(at) { rebuild((edit it) => it.remove(at)) }
}

pub fn clear() { rebuild((edit it) => it = Wheel(it.wedges)) }

pub fn undo_step() {
  var slots = copy @wheel.slots
  if @history.undo(edit slots) { keep(slots) }
}

pub fn redo_step() {
  var slots = copy @wheel.slots
  if @history.redo(edit slots) { keep(slots) }
}

fn rebuild(change: fn(edit Wheel)) {
  var changed = copy @wheel
  change(edit changed)
  if changed.slots == @wheel.slots { return }
  @history.record(@wheel.slots)
  keep(changed.slots)
}

fn keep(slots: [Slot]) {
  road = @number
  @saved.change(it => it.keep_wheel(road, slots))
}

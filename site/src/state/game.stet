// The road that's being played, and the player's wheel for it.
import extra/undo
import ../rules/routes { RoadNumber }
import ../rules/wheel { Slot, Wheel }

pub var number: RoadNumber = 1
var slots: List<Slot> = []
pub var history = undo.History<List<Slot>>.new()

pub live route = routes.route(@number)
pub live wheel = @route.puzzle.wheel(@slots)

pub fn place(id: Size, at: Size) { rebuild((edit it) => it.place(id, at)) }

pub fn flip(id: Size) {
  if @wheel.position(id) is some(at) { rebuild((edit it) => it.flip(at)) }
}

pub fn remove(id: Size) {
  if @wheel.position(id) is some(at) { rebuild((edit it) => it.remove(at)) }
}

pub fn clear() { rebuild((edit it) => it = Wheel(it.wedges)) }

pub fn undo_step() { @history.undo(edit @slots) }
pub fn redo_step() { @history.redo(edit @slots) }

fn rebuild(change: fn(edit Wheel)) {
  var changed = copy @wheel
  change(edit changed)
  if changed.slots == @wheel.slots { return }
  @history.record(@wheel.slots)
  @slots = changed.slots
}

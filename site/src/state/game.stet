// The road that's being played, and the player's wheel for it.
import ../rules/routes { RoadNumber }
import ../rules/wheel { Slot, Wheel }

pub var number: RoadNumber = 1
var slots: List<Slot> = []

pub live route = routes.route(@number)
pub live wheel = @route.puzzle.wheel(@slots)

pub fn place(id: Size, at: Size) { rebuild((edit it) => it.place(id, at)) }

fn rebuild(change: fn(edit Wheel)) {
  var changed = copy @wheel
  change(edit changed)
  @slots = changed.slots
}

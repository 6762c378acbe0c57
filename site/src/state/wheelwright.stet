// The tip that was last asked for in this tab.
import ../rules/advice { Advice }
import ../rules/progress { Progress }
import ../rules/tips { Tip }
import ./game
import ./showing

var latest: Advice? = none

pub live tip: Tip? = @latest?.tip_about(game.number, game.wheel.slots)
pub live ticked = game.wheel.slots[..@tip?.ticks(game.wheel) else 0].map(slot => slot.id)
pub live can_ask = @tip is none and not showing.is_rolling

// A tip that has gone doesn't come back with its wheel or its road.
task forget {
  run while @latest is not none and @tip is none

  dismiss()
}

pub fn ask() {
  // Asking changes no wheel, and doesn't roll it.
  claim never uses Progress.keep_wheel
  claim never uses showing.roll
  claim never uses showing.skip

  if @can_ask and game.count_tip() { @latest = Advice(game.route, game.wheel.slots) }
}

pub fn follow() {
  claim never uses showing.roll
  claim never uses showing.skip

  if @tip is some(tip) { game.follow(tip) }
}

pub fn dismiss() { @latest = none }

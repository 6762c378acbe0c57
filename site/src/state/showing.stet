// The latest roll, and how much of it has been shown.
import ../rules/playback { Playback, steps_per_second }
import ../rules/trials { Trial }
import ./game
import ./roll_control
import ./sound
import ./wheelwright

const longest_frame_ms = 250.0

var latest: Trial? = none

// A ride is only shown with the wheel and the road that it was made on.
pub live playback: Playback? = match @latest {
  some(trial) if trial.setup() == game.setup => trial.playback
  else => none
}

// Once the wheel has been changed, its last trace stays as a reminder.
pub live outdated: Playback? = match @latest {
  some(trial) if trial.number == game.number and @playback is none => trial.playback
  else => none
}

pub live is_rolling = @playback is some(shown) and not shown.has_arrived

pub live has_won = @playback is some(shown) and shown.has_arrived and shown.ride.is_win()
pub live lit_jolts = @playback?.lit_jolts() else []

// Only roll_control.stet calls this, since it decides which presses roll.
pub fn roll() {
  fresh = Trial.start(game.route, game.wheel.slots) else return
  sound.wake()
  wheelwright.dismiss()
  @latest = fresh
  if Window.matches_media("(prefers-reduced-motion: reduce)") {
    set_clock(fresh.playback.end())
  } else {
    play()
  }
}

pub fn skip() {
  if @is_rolling and @playback is some(shown) { set_clock(F64(shown.last_step() + 1)) }
}

// Parks the cart at a step of a ride that's over.
pub fn inspect(step: Int) {
  if @playback is none or @is_rolling { return }
  play.stop()
  set_clock(F64(step))
}

action play() {
  restart if running

  var last_frame = await Window.next_frame()
  loop {
    now = await Window.next_frame()
    shown = @playback else break
    if shown.clock >= shown.end() { return }
    set_clock(shown.clock + steps_per_second * min(now - last_frame, longest_frame_ms) / 1000.0)
    has_just_arrived = not shown.has_arrived and not @is_rolling
    if has_just_arrived and @latest is some(trial) { roll_control.rest(trial.setup()) }
    last_frame = now
  }

  cut_short()
}

// Undo can bring a ride back, and it mustn't come back frozen in the middle. So one that had
// arrived jumps to its end, and one that hadn't is dropped.
fn cut_short() {
  trial = @latest.take() else return
  if trial.playback.has_arrived { @latest = trial.moved_to(trial.playback.end()) }
}

fn set_clock(clock: F64) {
  before = @playback else return
  trial = @latest?.moved_to(clock) else return
  after = trial.playback
  @latest = copy trial
  if after.jolts_struck() > before.jolts_struck() { sound.thud() }
  if after.has_arrived and not before.has_arrived {
    game.count_ride(trial)
    if after.ride.is_win() { sound.chime() }
  }
}

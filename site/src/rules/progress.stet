// What's saved between visits.
import json { Json }
import ./ride { roll }
import ./routes { RoadNumber, puzzle_for }
import ./trials { Trial }
import ./wheel { Slot }

// `rolls` counts the rides that reached the finish, up to and including the first win, and `tips`
// the wheelwright's tips before it.
pub data Attempt { slots: List<Slot> = [], rolls: Size = 0, is_won: Bool = false, tips: Size = 0 }
pub Attempt is Json

pub type Progress { pub readonly last_road: RoadNumber = 1, attempts: Map<Int, Attempt> = Map() }
  // Nothing but a ride changes which roads are won.
  claim every method except [count_ride] {
    every road: RoadNumber { @attempt(road).is_won == (old self).attempt(road).is_won }
  }
  // Nothing but a tip changes a count of tips.
  claim every method except [count_tip] {
    every road: RoadNumber { @attempt(road).tips == (old self).attempt(road).tips }
  }
  // Once a road is won, its score never changes.
  claim every method {
    every road: RoadNumber { keeps_a_won_score((old self).attempt(road), @attempt(road)) }
  }

spec fn keeps_a_won_score(before: Attempt, after: Attempt) -> Bool {
  if before.is_won {
    after.is_won and after.rolls == before.rolls and after.tips == before.tips
  } else {
    true
  }
}

pub Progress is Json

pub fn Progress.new() -> Progress {
  claim every road: RoadNumber { not result.attempt(road).is_won }

  Progress {}
}

pub fn Progress.attempt(self, number: RoadNumber) -> Attempt {
  @attempts.get(number) else Attempt {}
}

pub fn Progress.first_unwon(self, from: RoadNumber) -> RoadNumber {
  claim result >= from and not @attempt(result).is_won
  claim every road in from..result { @attempt(road).is_won }

  var number = from
  while @attempt(number).is_won { number += 1 }

  number
}

pub fn Progress.visit(edit self, number: RoadNumber) {
  claim @last_road == number and @attempts == old @attempts

  @last_road = number
}

// `seen` is the wheel that the player changed. A tab that has missed another's save has an old one.
pub fn Progress.keep_wheel(edit self, number: RoadNumber, seen: [Slot], slots: [Slot]) {
  // A wheel is replaced only by someone who has seen it, and then always.
  spec before = old @attempt(number)
  claim if before.slots == seen { @attempt(number).slots == slots }
  claim if before.slots != seen { @attempt(number).slots == before.slots }
  claim @attempt(number).rolls == before.rolls
  claim keeps_other_roads(old self, self, number)

  if @attempt(number).slots != seen { return }
  @attempts.get_or_insert(number, Attempt {}).slots = slots
}

pub fn Progress.count_ride(edit self, trial: Trial) {
  spec before = old @attempt(trial.number)

  // A road becomes won just when a whole wheel from its pile has ridden it to the flag, without
  // leaving its band.
  claim if puzzle_for(trial.number) returns puzzle {
    if puzzle.wheel(trial.slots).rim() is some(rim) {
      path = roll(rim, puzzle.road, puzzle.band).path
      is_level = every pose in path { pose.height.abs() <= puzzle.band }
      @attempt(trial.number).is_won == (before.is_won or (trial.playback.has_arrived and is_level))
    } else {
      false
    }
  }

  spec is_counted = trial.playback.has_arrived and not before.is_won
  claim @attempt(trial.number).rolls == before.rolls + (if is_counted { 1 } else { 0 })
  claim @attempt(trial.number).slots == before.slots
  claim keeps_other_roads(old self, self, trial.number)

  if not trial.playback.has_arrived { return }
  edit attempt = @attempts.get_or_insert(trial.number, Attempt {})
  if attempt.is_won { return }
  attempt.rolls += 1
  attempt.is_won = trial.playback.ride.is_win()
}

// `seen` is the wheel that was asked about. If that's no longer the saved one, there's no tip to
// show or to count, and this returns false.
pub fn Progress.count_tip(edit self, number: RoadNumber, seen: [Slot]) -> Bool {
  spec before = old @attempt(number)
  claim result == (before.slots == seen)
  claim @attempt(number).tips == before.tips + (if result and not before.is_won { 1 } else { 0 })
  claim @attempt(number).slots == before.slots and @attempt(number).rolls == before.rolls
  claim keeps_other_roads(old self, self, number)

  if @attempt(number).slots != seen { return false }
  if not @attempt(number).is_won { @attempts.get_or_insert(number, Attempt {}).tips += 1 }
  true
}

spec fn keeps_other_roads(before: Progress, after: Progress, number: RoadNumber) -> Bool {
  every road: Int {
    road == number or after.attempts.get(road) == before.attempts.get(road)
  }
}

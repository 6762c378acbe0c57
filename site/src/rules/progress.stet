// What's saved between visits.
import json { Json }
import ./routes { RoadNumber }
import ./wheel { Slot }

// `rolls` counts the rides that reached the finish, up to and including the first win.
pub data Attempt { slots: List<Slot> = [], rolls: Size = 0, is_won: Bool = false }
pub Attempt is Json

pub data Progress { last_road: RoadNumber = 1, attempts: Map<Int, Attempt> = Map() }
pub Progress is Json

pub fn Progress.attempt(self, number: RoadNumber) -> Attempt {
  @attempts.get(number) else Attempt {}
}

pub fn Progress.first_unwon(self, from: RoadNumber) -> RoadNumber {
  var number = from
  while @attempt(number).is_won { number += 1 }

  number
}

pub fn Progress.keep_wheel(edit self, number: RoadNumber, slots: [Slot]) {
  claim keeps_wins(old self, self)

  @attempts.get_or_insert(number, Attempt {}).slots = slots
}

pub fn Progress.count_ride(edit self, number: RoadNumber, is_win: Bool) {
  claim keeps_wins(old self, self)
  claim @attempt(number).is_won == (is_win or old @attempt(number).is_won)

  edit attempt = @attempts.get_or_insert(number, Attempt {})
  if attempt.is_won { return }
  attempt.rolls += 1
  attempt.is_won = is_win
}

spec fn keeps_wins(before: Progress, after: Progress) -> Bool {
  every number, attempt in before.attempts {
    not attempt.is_won or after.attempts.get(number)?.is_won == true
  }
}

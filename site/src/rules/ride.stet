// One roll from the start line to the finish, and its verdict.
import ./jolts { Jolt, culprit, find_jolts, lurch_at }
import ./rim { Rim }
import ./road { Road }
import ./rolling { Pose, settle, touching_height, trace_path }
import ./wedge { full_turn }

pub data Ride { path: List<Pose>, jolts: List<Jolt> }

pub fn roll(rim: Rim, road: Road, band: Size) -> Ride {
  claim result.path == trace_path(rim, road) and result.jolts == find_jolts(result.path, band)

  // Any wheel that keeps the axle within the band wins, and no other does.
  claim result.is_win() == every pose in result.path { -band <= pose.height <= band }

  path = trace_path(rim, road)
  Ride { jolts: find_jolts(path, band), path }
}

pub fn Ride.is_win(self) -> Bool { @jolts.is_empty() }

// The farthest that the axle gets from the level line, up or down.
pub fn Ride.worst_height(self) -> Int { @path.map(pose => pose.height.abs()).max() else 0 }

// A later jolt is one that begins after the first turn. It has no number.
pub fn is_later(jolt: Jolt) -> Bool { jolt.steps.first >= full_turn }

// The jolts that are numbered and counted, which are those that begin in the first turn. They're
// the start of the ride's own list, so a jolt's position, and so its number, is the same in both.
pub fn Ride.listed_jolts(self) -> [Jolt] {
  claim result.size <= @jolts.size and every at, jolt in result { jolt == @jolts[at] }

  @jolts[..@jolts.find_where(jolt => is_later(jolt)) else @jolts.size]
}

// The jolts that have a button: the listed ones, or else just the first later one, for Show me.
pub fn Ride.offered_jolts(self) -> [Jolt] {
  claim if @listed_jolts().size > 0 { result == @listed_jolts() }
  claim if @listed_jolts().size == 0 and @jolts.size > 0 { result == [@jolts[0]] }

  listed = @listed_jolts()
  if listed.is_empty() and not @is_win() { @jolts[..1] } else { listed }
}

// The farthest that a listed jolt takes the axle from the level line, up or down.
pub fn Ride.worst_listed_height(self) -> Int? {
  claim (result is none) == @listed_jolts().is_empty()
  claim if result is some(worst) {
    (any jolt in @listed_jolts() { @path[jolt.peak].height.abs() == worst })
      and every jolt in @listed_jolts() { @path[jolt.peak].height.abs() <= worst }
  }

  @listed_jolts().map(jolt => @path[jolt.peak].height.abs()).max()
}

// A step's culprit never fits the road. For it to touch, the axle would have to be outside the
// band.
pub proof fn the_blame_is_fair(rim: Rim, road: Road, band: Size, step: Int) {
  spec pose = settle(rim, road, step)
  claim if lurch_at(pose, band) is some(lurch) {
    not (-band <= touching_height(rim, road, step, culprit(lurch, step, pose)) <= band)
  }
}

// A jolt is listed, whole and in its own place, if and only if it begins before 360°.
pub proof fn the_first_turn_is_listed(rim: Rim, road: Road, band: Size) {
  spec ride = roll(rim, road, band)
  claim every at, jolt in ride.jolts { (at < ride.listed_jolts().size) == (jolt.steps.first < 360) }
}

// Wherever the axle leaves the band in the first turn, there's a jolt to pick, and the summary
// doesn't make it sound smaller than it is.
pub proof fn no_early_trouble_is_hidden(rim: Rim, road: Road, band: Size) {
  claim if roll(rim, road, band) returns ride and ride.worst_listed_height() returns size {
    every step, pose in ride.path {
      if step < 360 and pose.height.abs() > band {
        (any jolt in ride.listed_jolts() { jolt.steps.first <= step <= jolt.steps.last })
          and size is some(worst)
          and pose.height.abs() <= worst
      }
    }
  }

  the_first_turn_is_listed(rim, road, band)
}

// One roll from the start line to the finish, and its verdict.
import ./jolts { Jolt, culprit, find_jolts, lurch_at }
import ./rim { Rim }
import ./road { Road }
import ./rolling { Pose, settle, touching_height, trace_path }
import ./wedge { full_turn }

pub data Ride { path: List<Pose>, jolts: List<Jolt> }

pub fn roll(rim: Rim, road: Road, band: Size) -> Ride {
  claim result.path == trace_path(rim, road) and result.jolts == find_jolts(result.path, band)

  // Any wheel that keeps the axle within the band wins, and no other does.
  claim result.is_win() == every pose in result.path { -band <= pose.height <= band }

  path = trace_path(rim, road)
  Ride { jolts: find_jolts(path, band), path }
}

pub fn Ride.is_win(self) -> Bool { @jolts.is_empty() }

// The farthest that the axle gets from the level line, up or down.
pub fn Ride.worst_height(self) -> Int { @path.map(pose => pose.height.abs()).max() else 0 }

// The jolts that the player is told of, which are those that begin in the first turn. They're the
// start of the ride's own list, so a jolt's position, which gives its number, is the same in both.
pub fn Ride.listed_jolts(self) -> [Jolt] {
  @jolts[..@jolts.find_where(jolt => jolt.steps.first >= full_turn) else @jolts.size]
}

// The farthest that a listed jolt takes the axle from the level line, up or down.
pub fn Ride.worst_listed_height(self) -> Int? {
  @listed_jolts().map(jolt => @path[jolt.peak].height.abs()).max()
}

// A step's culprit never fits the road. For it to touch, the axle would have to be outside the
// band.
pub proof fn the_blame_is_fair(rim: Rim, road: Road, band: Size, step: Int) {
  spec pose = settle(rim, road, step)
  claim if lurch_at(pose, band) is some(lurch) {
    not (-band <= touching_height(rim, road, step, culprit(lurch, step, pose)) <= band)
  }
}

// Finds where an axle's path leaves the level band, and which stretch of rim is to blame.
import ./rolling { Pose }

pub type Lurch = bump | drop

// Both ends are included.
pub data Stretch { first: Int, last: Int }

// A run of steps that are all on one side of the band. `peak` is the step that's farthest out, and
// `rim` has the degrees that are to blame, in order. It's in several parts if the wheel stepped
// from one point to another, over rim that never touched the road.
pub data Jolt { lurch: Lurch, steps: Stretch, peak: Int, rim: List<Stretch> }

pub fn Stretch.has(self, number: Int) -> Bool { @first <= number <= @last }

fn just(number: Int) -> Stretch { Stretch { first: number, last: number } }

// The band reaches this far above and below the level line, and its edges count as inside.
pub fn lurch_at(pose: Pose, band: Size) -> Lurch? {
  if pose.height > band { :bump } else if pose.height < -band { :drop } else { none }
}

// A bump is the fault of the degree that props the wheel up. In a drop, the degree that the wheel
// rests on is saving it from worse, so the fault is with the one under the axle, which falls short.
pub fn culprit(lurch: Lurch, step: Int, pose: Pose) -> Int {
  match lurch {
    :bump => pose.contact
    :drop => step
  }
}

pub fn find_jolts(path: [Pose], band: Size) -> List<Jolt> {
  // No step outside the band is missed, and no jolt is made up or split in two.
  claim every step in 0..path.size {
    lurch_at(path[step], band) is none
      or any jolt in result { jolt.steps.first <= step <= jolt.steps.last }
  }

  claim every jolt in result { describes(jolt, path, band) }
  claim every at in 1..result.size { result[at - 1].steps.last < result[at].steps.first }

  // No rim is blamed unless the cart stood on it in that bump, or it hung short in that drop.
  claim every jolt in result {
    every part in jolt.rim {
      every degree in part.first..=part.last {
        any step in jolt.steps.first..=jolt.steps.last {
          degree == if path[step].height > 0 { path[step].contact } else { step }
        }
      }
    }
  }

  var jolts = List<Jolt>(), step = 0
  while step < path.size {
    if lurch_at(path[step], band) is some(lurch) {
      jolt = follow_jolt(path, band, step, lurch)
      step = jolt.steps.last
      jolts.push(jolt)
    }

    step += 1
  }

  jolts
}

fn follow_jolt(path: [Pose], band: Size, start: Int, lurch: Lurch) -> Jolt {
  require 0 <= start < path.size and lurch_at(path[start], band) == lurch
  claim result.steps.first == start and describes(result, path, band)

  var steps = just(start), peak = start
  for step in start + 1..path.size {
    if lurch_at(path[step], band) != lurch { break }
    steps.last = step
    if path[step].height.abs() > path[peak].height.abs() { peak = step }
  }

  var culprits = List<Int>()
  for step in start..=steps.last { culprits.push(culprit(lurch, step, path[step])) }

  Jolt { lurch, steps, peak, rim: stretches_of(culprits) }
}

// Joins neighbors, so that there's a gap between each stretch and the next.
fn stretches_of(degrees: [Int]) -> List<Stretch> {
  claim every degree in degrees { is_in_one(result, degree) }
  claim every part in result {
    part.first <= part.last and every degree in part.first..=part.last { degrees.has(degree) }
  }

  claim every at in 1..result.size { result[at - 1].last + 1 < result[at].first }

  var parts = List<Stretch>()
  in_order = degrees.sorted()
  for at, degree in in_order {
    invariant every done in 0..at { is_in_one(parts, in_order[done]) }

    if parts.size > 0 and degree <= parts[parts.size - 1].last + 1 {
      parts[parts.size - 1].last = degree
    } else {
      parts.push(just(degree))
    }

    prove parts[parts.size - 1].first <= degree <= parts[parts.size - 1].last
  }

  parts
}

spec fn is_in_one(parts: [Stretch], degree: Int) -> Bool {
  any part in parts { part.first <= degree <= part.last }
}

// Every step is outside the band, and the next isn't on that side. None is farther out than the
// peak. The rim has every step's culprit, and no other degree.
pub spec fn describes(jolt: Jolt, path: [Pose], band: Size) -> Bool {
  (first, last) = (jolt.steps.first, jolt.steps.last)
  0 <= first <= jolt.peak <= last < path.size
    and (last + 1 == path.size or lurch_at(path[last + 1], band) != jolt.lurch)
    and every step in first..=last {
      lurch_at(path[step], band) == jolt.lurch
        and path[step].height.abs() <= path[jolt.peak].height.abs()
        and is_in_one(jolt.rim, culprit(jolt.lurch, step, path[step]))
    }
    and every part in jolt.rim {
      part.first <= part.last and every degree in part.first..=part.last {
        any step in first..=last { culprit(jolt.lurch, step, path[step]) == degree }
      }
    }
}

// Finds where an axle's path leaves the level band, and which stretch of rim is to blame.
import ./rolling { Pose }

pub type Lurch = bump | drop

// Both ends are included.
pub data Stretch { first: Int, last: Int }

// A run of steps that are all on one side of the band. `peak` is the step that's farthest out, and
// `rim` covers the degrees that are to blame.
pub data Jolt { lurch: Lurch, steps: Stretch, peak: Int, rim: Stretch }

pub fn Stretch.has(self, number: Int) -> Bool { @first <= number <= @last }

fn Stretch.reaching(self, number: Int) -> Stretch {
  Stretch { first: min(@first, number), last: max(@last, number) }
}

fn just(number: Int) -> Stretch { Stretch { first: number, last: number } }

// The band reaches this far above and below the level line, and its edges count as inside.
pub fn lurch_at(pose: Pose, band: Size) -> Lurch? {
  if pose.height > band { :bump } else if pose.height < -band { :drop } else { none }
}

// A bump is the fault of the degree that props the wheel up. In a drop, the degree that the wheel
// rests on is saving it from worse, so the fault is with the one under the axle, which falls short.
pub fn culprit(lurch: Lurch, step: Int, pose: Pose) -> Int {
  match lurch {
    :bump => pose.contact
    :drop => step
  }
}

pub fn find_jolts(path: [Pose], band: Size) -> List<Jolt> {
  // No step outside the band is missed, and no jolt is made up or split in two.
  claim every step in 0..path.size {
    lurch_at(path[step], band) is none
      or any jolt in result { jolt.steps.first <= step <= jolt.steps.last }
  }

  claim every jolt in result { describes(jolt, path, band) }
  claim every at in 1..result.size { result[at - 1].steps.last < result[at].steps.first }

  // No rim is blamed unless the cart stood on it in that bump, or it hung short in that drop.
  claim every jolt in result {
    every degree in jolt.rim.first..=jolt.rim.last {
      any step in jolt.steps.first..=jolt.steps.last {
        degree == if path[step].height > 0 { path[step].contact } else { step }
      }
    }
  }

  var jolts = List<Jolt>(), step = 0
  while step < path.size {
    if lurch_at(path[step], band) is some(lurch) {
      jolt = follow_jolt(path, band, step, lurch)
      jolts.push(jolt)
      step = jolt.steps.last
    }

    step += 1
  }

  jolts
}

fn follow_jolt(path: [Pose], band: Size, start: Int, lurch: Lurch) -> Jolt {
  require 0 <= start < path.size and lurch_at(path[start], band) == lurch
  claim result.steps.first == start and describes(result, path, band)

  rim = just(culprit(lurch, start, path[start]))
  var jolt = Jolt { lurch, steps: just(start), peak: start, rim }
  for step in start + 1..path.size {
    pose = path[step]
    if lurch_at(pose, band) != lurch { break }
    jolt.steps.last = step
    jolt.rim = jolt.rim.reaching(culprit(lurch, step, pose))
    if pose.height.abs() > path[jolt.peak].height.abs() { jolt.peak = step }
  }

  jolt
}

pub spec fn describes(jolt: Jolt, path: [Pose], band: Size) -> Bool {
  next = jolt.steps.last + 1
  describes_so_far(jolt, path, band)
    and (next == path.size or lurch_at(path[next], band) != jolt.lurch)
}

// Every step is outside the band, none is farther out than the peak, and the stretch of rim is the
// shortest one that has every step's culprit.
spec fn describes_so_far(jolt: Jolt, path: [Pose], band: Size) -> Bool {
  (first, last) = (jolt.steps.first, jolt.steps.last)
  0 <= first <= jolt.peak <= last < path.size
    and every step in first..=last {
      lurch_at(path[step], band) == jolt.lurch
        and path[step].height.abs() <= path[jolt.peak].height.abs()
        and jolt.rim.first <= culprit(jolt.lurch, step, path[step]) <= jolt.rim.last
    }
    and any step in first..=last { culprit(jolt.lurch, step, path[step]) == jolt.rim.first }
    and any step in first..=last { culprit(jolt.lurch, step, path[step]) == jolt.rim.last }
}

// Keeps the jolts' numbers off each other, and off whatever else has to be read.
import ./shapes { Point }

pub data Disc { center: Point, radius: F64 }

pub fn Disc.is_clear_of(self, others: [Disc]) -> Bool {
  others.all(other => @center.distance_to(other.center) > @radius + other.radius)
}

// Moves a disc a step at a time, until it's clear.
pub fn Disc.slid(self, step: Point, others: [Disc]) -> Disc {
  var disc = self
  while not disc.is_clear_of(others) { disc.center = disc.center.plus(step) }

  disc
}

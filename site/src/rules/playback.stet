// A moment in the showing of a ride.
import ./jolts { Jolt, describes, find_jolts }
import ./ride { Ride, roll }
import ./rim { Rim }
import ./road { Road }

pub const steps_per_second = 130.0
const settling_steps = 3.0 * steps_per_second

// `clock` counts steps. It runs on past the finish, while things settle. Until the cart has
// arrived, the rest of the ride is kept from the player.
pub data Playback { ride: Frozen<Ride>, clock: F64 = 0.0, has_arrived: Bool = false }

pub fn Playback.moved_to(self, clock: F64) -> Playback {
  Playback { ride: @ride, clock, has_arrived: @has_arrived or clock >= F64(@last_step()) }
}

pub fn Playback.last_step(self) -> Int { @ride.path.size - 1 }
pub fn Playback.end(self) -> F64 { F64(@last_step()) + settling_steps }
pub fn Playback.step(self) -> Int { @clock.floor().to_int_clamped(0, @last_step()) }

pub fn Playback.last_seen(self) -> Int {
  if @has_arrived { @last_step() } else { @step() }
}

pub fn Playback.seen_jolts(self) -> List<Jolt> {
  @ride.jolts.filter(jolt => jolt.steps.first <= @last_seen())
}

// How many jolts the cart has run into. One on the start line counts once the cart has moved off.
pub fn Playback.jolts_struck(self) -> Size {
  claim if @has_arrived { result == @ride.jolts.size }

  @ride.jolts.count(jolt => @has_arrived or F64(jolt.steps.first) < @clock)
}

// The position of the jolt that the cart is in. There's none once it's past the finish.
pub fn Playback.current_jolt(self) -> Size? {
  if @clock > F64(@last_step()) { return none }
  @ride.jolts.find_where(jolt => jolt.steps.has(@step()))
}

// While the cart is in a jolt, only that one is lit, since their stretches of rim may overlap.
pub fn Playback.lit_jolts(self) -> List<Jolt> {
  // Only the ride's own jolts are lit, none before the cart gets there, and all past the finish.
  claim every jolt in result {
    @ride.jolts.has(jolt) and (@has_arrived or jolt.steps.first <= @step())
  }

  claim if @has_arrived and @clock > F64(@ride.path.size - 1) {
    every jolt in @ride.jolts { jolt.steps.first >= @ride.path.size or result.has(jolt) }
  }

  // If the cart is in a jolt, that one is lit alone.
  spec is_in_one = any jolt in @ride.jolts { jolt.steps.first <= @step() <= jolt.steps.last }
  claim if @clock <= F64(@ride.path.size - 1) and is_in_one {
    result.size == 1 and result[0].steps.first <= @step() <= result[0].steps.last
  }

  if @current_jolt() is some(current) { [@ride.jolts[current]] } else { @seen_jolts() }
}

// Every lost ride has a button, and no win has. With the cart parked at the worst step of a
// button's jolt, that jolt alone is lit, and it has some rim to light.
pub proof fn a_loss_can_be_seen(rim: Rim, road: Road, band: Size, parked: Playback) {
  require parked.ride == Frozen.of(roll(rim, road, band))

  spec is_lost = any pose in parked.ride.path { pose.height.abs() > band }
  claim if parked.ride.offered_jolts() returns offered { is_lost == (offered.size > 0) }
  claim every jolt in parked.ride.offered_jolts() {
    if parked.step() == jolt.peak and parked.clock <= F64(parked.last_step()) {
      if parked.lit_jolts() returns lit { lit == [jolt] and jolt.rim.size > 0 }
    }
  }

  spec offered = parked.ride.offered_jolts()
  prove every at in 0..offered.size {
    if parked.step() == offered[at].peak and parked.clock <= F64(parked.last_step()) {
      if parked.lit_jolts() returns lit { lit == [offered[at]] and offered[at].rim.size > 0 }
    }
  } by {
    a_peak_lights_its_jolt(parked, band, at)
  }
}

proof fn a_peak_lights_its_jolt(parked: Playback, band: Size, at: Size) {
  require parked.ride.jolts == find_jolts(parked.ride.path, band) and at < parked.ride.jolts.size

  spec jolt = parked.ride.jolts[at]
  claim if parked.step() == jolt.peak and parked.clock <= F64(parked.last_step()) {
    if parked.lit_jolts() returns lit { lit == [jolt] and jolt.rim.size > 0 }
  }

  prove describes(jolt, parked.ride.path, band)
  earlier_jolts_end_first(parked.ride.jolts, at)
}

proof fn earlier_jolts_end_first(jolts: [Jolt], at: Size) {
  require at < jolts.size
  require every jolt in jolts { jolt.steps.first <= jolt.steps.last }
  require every next in 1..jolts.size { jolts[next - 1].steps.last < jolts[next].steps.first }
  claim every earlier in 0..at { jolts[earlier].steps.last < jolts[at].steps.first }

  if at > 0 { earlier_jolts_end_first(jolts, at - 1) }
}

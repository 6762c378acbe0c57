// The large picture of the wheel that's being assembled.
import ../rules/aiming { Polar }
import ../rules/jolts { culprit }
import ../rules/wedge { full_turn, millimeter }
import ../rules/playback { Playback }
import ../rules/rim { Rim }
import ../rules/wheel { Wheel }
import ./colors
import ./highlights { paint_badge, paint_blame }
import ./pen { Pen }
import ./shapes { around, point, to_mm }
import ./spacing { Disc }
import ./wheels { letter_disc, paint_gap, paint_hub, paint_letters, paint_wedges }

// How many millimeters the canvas shows on each side of the axle.
const reach = 800.0
const dial_radius = 760.0
const badge_radius = 50.0
const letter_size = 84.0
const round_the_arrow = Disc { center: point(0.0, 750.0), radius: 65.0 }

// How far beyond the rim a number may go.
const inner_ring = 95.0
const outer_ring = 200.0

pub fn paint_bench(pen: Pen, wheel: Wheel, playback: Playback?) {
  middle = point(pen.width / 2.0, pen.height / 2.0)
  pen.at(middle, scale: middle.x / reach, () => {
    paint_dial(pen)
    paint_gap(pen, wheel)
    label_gap(pen, wheel)
    paint_wedges(pen, wheel.mounted(), 0.0)
    paint_letters(pen, wheel.mounted(), 0.0, letter_size)
    paint_hub(pen)
    if playback is some(shown) {
      paint_blame(pen, wheel.mounted(), shown, 0.0)
      number_stretches(pen, wheel, shown)
    }
  })
}

// Finds a point of the canvas, given as fractions of its size. It's none if that's off the dial.
pub fn spot_on_bench(across: F64, down: F64) -> Polar? {
  (x, y) = ((2.0 * across - 1.0) * reach, (2.0 * down - 1.0) * reach)
  if x.hypot(y) > reach { return none }
  degree = angle_on_bench(across, down).floor().to_int_clamped().floor_mod(full_turn)
  Polar { degree, radius: x.hypot(y).to_int_clamped() * millimeter }
}

// How many degrees that point is round from the arrow, from -180 to 180.
pub fn angle_on_bench(across: F64, down: F64) -> F64 {
  (across - 0.5).atan2(down - 0.5).to_degrees()
}

// The dial has a tick every five degrees, and an arrow at the edge that starts on the road.
fn paint_dial(pen: Pen) {
  for degree in 10..355 by 5 {
    length = if degree % 30 == 0 { 40.0 } else { 14.0 }
    tick = [around(F64(degree), dial_radius - length), around(F64(degree), dial_radius)]
    pen.line(tick, colors.faint, 6.0)
  }

  pen.polygon([point(0.0, 700.0), point(-42.0, 775.0), point(42.0, 775.0)], colors.brass)
}

fn label_gap(pen: Pen, wheel: Wheel) {
  middle = around(F64(wheel.degrees()) + F64(wheel.gap()) / 2.0, 350.0)
  if wheel.gap() >= 30 { pen.write("{wheel.gap()}°", middle, 72.0, colors.cream) }
}

fn number_stretches(pen: Pen, wheel: Wheel, playback: Playback) {
  for (at, badge) in numbers_on_bench(wheel, playback) {
    paint_badge(pen, at, playback.ride.jolts[at], badge)
  }
}

// A listed jolt's number goes by the degree that's to blame at its worst. Jolts can share that
// degree, so a number takes the nearest spot that has room.
pub fn numbers_on_bench(wheel: Wheel, playback: Playback) -> List<(Size, Disc)> {
  rim = wheel.rim() else return []
  var placed = List<(Size, Disc)>()
  var taken = wheel.mounted().map(mounted => letter_disc(mounted, 0.0, letter_size))
  taken.push(round_the_arrow)
  for at, jolt in playback.ride.listed_jolts() {
    if not playback.lit_jolts().has(jolt) { continue }
    badge = room_near(rim, culprit(jolt.lurch, jolt.peak, playback.ride.path[jolt.peak]), taken)
    placed.push((at, badge))
    taken.push(badge)
  }

  placed
}

// If the dial were ever full, a number would overlap another rather than be left out.
fn room_near(rim: Rim, worst: Int, taken: [Disc]) -> Disc {
  for shift in 0..=180 {
    for ring in [inner_ring, outer_ring] {
      for degree in [worst + shift, worst - shift] {
        badge = badge_at(rim, degree, ring)
        if badge.is_clear_of(taken) { return badge }
      }
    }
  }

  badge_at(rim, worst, inner_ring)
}

fn badge_at(rim: Rim, degree: Int, beyond_rim: F64) -> Disc {
  distance = min(to_mm(rim.radius(degree)) + beyond_rim, reach - badge_radius)
  Disc { center: around(F64(degree), distance), radius: badge_radius }
}

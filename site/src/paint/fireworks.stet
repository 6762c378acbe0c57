// The fireworks for a win.
import ../rules/playback { Playback, steps_per_second }
import ./camera { Camera }
import ./colors
import ./pen { Pen }
import ./shapes { around, point, scatter }

const burst_count = 9
const seconds_between_bursts = 0.2
const burst_seconds = 1.3

pub fn paint_fireworks(pen: Pen, camera: Camera, playback: Playback) {
  if not playback.ride.is_win() { return }
  seconds = (playback.clock - F64(playback.last_step())) / steps_per_second
  for burst in 0..burst_count {
    age = (seconds - F64(burst) * seconds_between_bursts) / burst_seconds
    if not (0.0 < age < 1.0) { continue }

    // Stepping by four spreads the bursts over the sky, in no obvious order.
    across = (F64(burst * 4 % burst_count) + 0.5) / F64(burst_count)
    x = camera.left + (camera.right - camera.left) * across
    y = -1250.0 + 450.0 * scatter(burst, 7) + 120.0 * age * age
    pen.at(point(x, y), () => paint_burst(pen, age, colors.of_wedge(burst % 7)))
  }
}

// `age` runs from 0 to 1.
fn paint_burst(pen: Pen, age: F64, color: Str) {
  spread = 520.0 * (1.0 - (1.0 - age).powi(3))
  pen.faded(1.0 - age * age, () => {
    for spark in 0..30 {
      (degrees, reach) = (F64(spark) * 12.0, if spark % 2 == 0 { spread } else { spread * 0.65 })
      pen.line([around(degrees, reach * 0.65), around(degrees, reach)], color, 15.0)
      pen.disc(around(degrees, reach), 14.0, colors.cream)
    }
  })
}

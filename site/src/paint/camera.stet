// Which part of the street the canvas shows. The street's origin is where the level line crosses
// the start line.
import ../rules/road { Road }
import ../rules/rolling { finish_line }
import ./shapes { to_mm }

pub const ground = 880.0
const least_height = 2520.0
const margin = 850.0

// `scale` is in pixels for each millimeter.
pub data Camera { left: F64, right: F64, top: F64, scale: F64 }

// A wide canvas shows the whole course. A narrow one shows at least one repeat, and follows the
// cart.
pub fn Camera.new(width: F64, height: F64, road: Road, cart_x: F64) -> Camera {
  scale = min(height / least_height, width / (to_mm(road.period()) + margin + 100.0))
  (across, finish) = (width / scale, to_mm(finish_line(road)))
  last_left = finish + margin - across
  left = if last_left <= -margin {
    (finish - across) / 2.0
  } else {
    (cart_x - across / 2.0).clamp(-margin, last_left)
  }

  Camera { left, right: left + across, top: ground - height / scale, scale }
}

// The numbers of the things in an evenly spaced row that may be in view.
pub fn Camera.in_view(self, spacing: F64) -> List<Int> {
  first = (@left / spacing).floor().to_int_clamped() - 1
  last = (@right / spacing).ceil().to_int_clamped()
  List.filled_by(last - first + 1, at => first + at)
}

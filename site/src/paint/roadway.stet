// The road, the level band over it and the finish line.
import browser
import ../rules/road { Road }
import ../rules/rolling { finish_line }
import ../rules/wedge { full_turn }
import ./camera { Camera, ground }
import ./colors
import ./pen { Pen }
import ./shapes { Point, point, to_mm }

pub fn paint_road(pen: Pen, road: Road, camera: Camera) {
  surface = surface_points(road, camera)
  pen.polygon(surface + [point(camera.right, ground), point(camera.left, ground)], colors.road)
  pen.within_shape(() => paint_bricks(pen, camera))
  pen.line(surface, colors.curb, 16.0)
}

fn surface_points(road: Road, camera: Camera) -> List<Point> {
  var points = List<Point>()
  for repeat in camera.in_view(to_mm(road.period())) {
    for step in repeat * full_turn..(repeat + 1) * full_turn {
      x = road.template.distance(step)
      if camera.left - 20.0 <= to_mm(x) <= camera.right + 20.0 {
        points.push(point(to_mm(x), to_mm(road.depth_at(x))))
      }
    }
  }

  points
}

// The courses are level and 100 mm apart, which helps in judging the road's depth.
fn paint_bricks(pen: Pen, camera: Camera) {
  for course in 2..9 {
    top = F64(course) * 100.0
    pen.box(camera.left, top, camera.right, top + 7.0, colors.mortar)
    for number in camera.in_view(260.0) {
      x = F64(number) * 260.0 + F64(course % 2) * 130.0
      pen.box(x, top, x + 7.0, top + 100.0, colors.mortar)
    }
  }
}

pub fn paint_band(pen: Pen, band: Size, camera: Camera) {
  pen.faded(0.3, () => pen.box(camera.left, -to_mm(band), camera.right, to_mm(band), colors.level))
}

pub fn paint_finish(pen: Pen, road: Road) {
  x = to_mm(finish_line(road))
  pen.line([point(x, ground), point(x, -700.0)], colors.cream, 18.0)
  for row in 0..3 {
    for column in 0..5 {
      (left, top) = (x + F64(column) * 66.0, -690.0 + F64(row) * 66.0)
      color = if (row + column) % 2 == 0 { colors.cream } else { colors.ink }
      pen.box(left, top, left + 66.0, top + 66.0, color)
    }
  }
}

// The few strokes that every picture is made from.
import browser
import math { pi, tau }
import ./shapes { Point }

// The width and the height are in CSS pixels.
pub data Pen { context: CanvasRenderingContext2D, width: F64, height: F64 }

// Wipes a canvas, and gives it one pixel for each of the screen's.
pub fn Pen.on(canvas: HTMLCanvasElement) -> Pen? {
  context = try canvas.get_context("2d")
  (width, height) = (F64(canvas.client_width), F64(canvas.client_height))
  if width == 0.0 or height == 0.0 { return none }
  ratio = window.device_pixel_ratio
  (columns, rows) = ((width * ratio).to_int_clamped(), (height * ratio).to_int_clamped())
  if canvas.width != columns { canvas.width = columns }
  if canvas.height != rows { canvas.height = rows }
  context.set_transform(ratio, 0, 0, ratio, 0, 0)
  context.clear_rect(0, 0, width, height)
  context.line_cap = :round
  context.line_join = :round
  Pen { context, width, height }
}

// Draws about another origin. `turn` is in degrees, clockwise.
pub fn Pen.at(self, place: Point, draw: fn(), scale: F64 = 1.0, turn: F64 = 0.0) {
  @context.save()
  @context.translate(place.x, place.y)
  @context.scale(scale, scale)
  @context.rotate(turn.to_radians())
  draw()
  @context.restore()
}

pub fn Pen.faded(self, opacity: F64, draw: fn()) {
  @context.save()
  @context.global_alpha = @context.global_alpha * opacity
  draw()
  @context.restore()
}

// Draws only inside the shape that was drawn last.
pub fn Pen.within_shape(self, draw: fn()) {
  @context.save()
  @context.clip()
  draw()
  @context.restore()
}

fn Pen.follow(self, points: [Point]) {
  @context.begin_path()
  for point in points { @context.line_to(point.x, point.y) }
}

pub fn Pen.polygon(self, points: [Point], color: Str) {
  @follow(points)
  @context.close_path()
  @fill(color)
}

pub fn Pen.disc(self, center: Point, radius: F64, color: Str) {
  @context.begin_path()
  @context.arc(center.x, center.y, radius, 0, tau)
  @fill(color)
}

// The lower half of a disc.
pub fn Pen.half_disc(self, center: Point, radius: F64, color: Str) {
  @context.begin_path()
  @context.arc(center.x, center.y, radius, 0, pi)
  @fill(color)
}

pub fn Pen.box(self, left: F64, top: F64, right: F64, bottom: F64, color: Str) {
  @context.fill_style = color
  @context.fill_rect(left, top, right - left, bottom - top)
}

pub fn Pen.line(self, points: [Point], color: Str, width: F64, dash: F64 = 0.0) {
  @follow(points)
  if dash > 0.0 { @context.set_line_dash([dash, dash]) }
  @edge(color, width)
  if dash > 0.0 { @context.set_line_dash(List<F64>()) }
}

// Outlines the shape that was drawn last.
pub fn Pen.edge(self, color: Str, width: F64) {
  @context.stroke_style = color
  @context.line_width = width
  @context.stroke()
}

pub fn Pen.write(self, text: Str, center: Point, size: F64, color: Str) {
  @context.font = "700 {size}px system-ui, sans-serif"
  @context.text_align = :center
  @context.text_baseline = :middle
  @context.fill_style = color
  @context.fill_text(text, center.x, center.y + size * 0.06)
}

fn Pen.fill(self, color: Str) {
  @context.fill_style = color
  @context.fill()
}

// Paints a wheel about the origin, for both the bench and the street.
import ../rules/wheel { Mounted, Wheel }
import ../words { letter }
import ./colors
import ./pen { Pen }
import ./shapes { around, origin, to_mm, wedge_outline }
import ./spacing { Disc }

// The wheel has rolled on by `turned` degrees.
pub fn paint_wedges(pen: Pen, wedges: [Mounted], turned: F64) {
  for mounted in wedges {
    (wedge, start) = (mounted.wedge, F64(mounted.start) - turned)
    pen.polygon(wedge_outline(wedge, start), colors.of_wedge(mounted.id))
    pen.edge(colors.ink, 10.0)
  }
}

// Each letter has a patch of its wedge's paint, so that it can be read over the axle's trace.
pub fn paint_letters(pen: Pen, wedges: [Mounted], turned: F64, size: F64) {
  for mounted in wedges {
    Disc { center, radius } = letter_disc(mounted, turned, size)
    pen.disc(center, radius, colors.of_wedge(mounted.id))
    pen.write(letter(mounted.id), center, size, colors.ink)
  }
}

pub fn letter_disc(mounted: Mounted, turned: F64, size: F64) -> Disc {
  wedge = mounted.wedge
  reach = to_mm(wedge.radii[wedge.span() / 2])
  middle = F64(mounted.start) - turned + F64(wedge.span()) / 2.0
  Disc { center: around(middle, reach * 0.66), radius: size / 2.0 }
}

pub fn paint_hub(pen: Pen) {
  pen.disc(origin, 58.0, colors.brass)
  pen.edge(colors.ink, 12.0)
  pen.disc(origin, 20.0, colors.ink)
}

// A dashed outline shows the part of the turn that has no wedge yet.
pub fn paint_gap(pen: Pen, wheel: Wheel) {
  if wheel.gap() == 0 { return }
  var outline = List.filled_by(wheel.gap() + 1, at => around(F64(wheel.degrees() + at), 500.0))
  if wheel.degrees() > 0 { outline.extend([origin, outline[0]]) }
  pen.polygon(outline, "#ffffff0d")
  pen.line(outline, colors.faint, 8.0, dash: 26.0)
}

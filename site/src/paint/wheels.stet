// Paints a wheel about the origin, for both the bench and the street.
import ../rules/wheel { Mounted }
import ../words { letter }
import ./colors
import ./pen { Pen }
import ./shapes { around, origin, to_mm, wedge_outline }

// The wheel has rolled on by `turned` degrees.
pub fn paint_wedges(pen: Pen, wedges: [Mounted], turned: F64, letter_size: F64) {
  for mounted in wedges {
    (wedge, start) = (mounted.wedge, F64(mounted.start) - turned)
    pen.polygon(wedge_outline(wedge, start), colors.of_wedge(mounted.id))
    pen.edge(colors.ink, 10.0)
    reach = to_mm(wedge.radii[wedge.span() / 2])
    middle = around(start + F64(wedge.span()) / 2.0, reach * 0.66)
    pen.write(letter(mounted.id), middle, letter_size, colors.ink)
  }
}

pub fn paint_hub(pen: Pen) {
  pen.disc(origin, 58.0, colors.brass)
  pen.edge(colors.ink, 12.0)
  pen.disc(origin, 20.0, colors.ink)
}

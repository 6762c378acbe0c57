// The festival cart, drawn about its axle.
import ./colors
import ./pen { Pen }
import ./shapes { origin, point }

pub const deck = -860.0
const eaves = -1290.0
const lacquer = "#d9473f"
const timber = "#b9793f"

// The lanterns hang `swing` degrees from straight down.
pub fn paint_cart(pen: Pen, swing: F64) {
  pen.line([point(-330.0, deck + 90.0), origin, point(330.0, deck + 90.0)], timber, 44.0)
  for side in [-1.0, 1.0] {
    pen.line([point(side * 470.0, deck), point(side * 470.0, eaves)], timber, 26.0)
    pen.at(point(side * 610.0, eaves), turn: swing, () => paint_lantern(pen))
  }

  paint_deck(pen)
  paint_awning(pen)
}

fn paint_deck(pen: Pen) {
  keel = deck + 125.0
  hull = [point(-660.0, deck), point(660.0, deck), point(560.0, keel), point(-560.0, keel)]
  pen.polygon(hull, lacquer)
  pen.edge(colors.brass, 18.0)
  for stud in -4..=4 {
    pen.disc(point(F64(stud) * 120.0, deck + 62.0), 19.0, colors.brass)
  }
}

fn paint_awning(pen: Pen) {
  peak = point(0.0, eaves - 210.0)
  for stripe in 0..9 {
    left = -630.0 + F64(stripe) * 140.0
    color = if stripe % 2 == 0 { lacquer } else { colors.cream }
    pen.half_disc(point(left + 70.0, eaves - 3.0), 70.0, color)
    pen.polygon([peak, point(left, eaves), point(left + 140.0, eaves)], color)
  }

  pen.disc(peak, 32.0, colors.brass)
}

fn paint_lantern(pen: Pen) {
  flame = point(0.0, 220.0)
  pen.line([origin, point(0.0, 320.0)], colors.brass, 9.0)
  pen.disc(flame, 115.0, "#ffd98a2a")
  pen.disc(flame, 62.0, "#ffd166")
  pen.disc(flame, 34.0, "#fff6d8")
}

// This holds the axle on the level line until there's a whole wheel.
pub fn paint_trestle(pen: Pen) {
  pen.line([point(-260.0, 730.0), origin, point(260.0, 730.0)], "#6f5f8f", 36.0)
  pen.line([point(-120.0, 340.0), point(120.0, 340.0)], "#6f5f8f", 28.0)
}

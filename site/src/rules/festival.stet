// The festival's own roads. Each is written as the wheel that it's derived from.
import ./cut { cut }
import ./wedge { Wedge, are_wide }

// `band` is in millimeters, on each side of the level line.
pub table FestivalRoad | title: Str      | band: Size | subtitle: Str {
  arches               | "Four Arches"   | 30         | "A square wheel rides level on these humps. Can you make one?"
  ramps                | "The Ramps"     | 30         | "Where the road sinks, the wheel has to reach farther down."
  dips                 | "Clover Dips"   | 25         | "Every dip wants a bulge of just its own width and depth."
  fins                 | "Shark Alley"   | 20         | "These dips lean. A wedge that leans the wrong way needs a flip."
  heart                | "Lovers' Lane"  | 20         | "Neighbors on a good wheel meet edge to edge, with no step."
  dragon               | "Dragon's Back" | 20         | "A tall arch needs a hollow to pass over it."
  steps                | "Lantern Steps" | 15         | "Count your degrees. Three of these wedges stay in the pile."
  parade               | "Grand Parade"  | 15         | "Ramps, dips and arches all at once, and the whole town is watching."
}

pub fn FestivalRoad.wheel(self) -> List<Wedge> {
  claim are_wide(result)

  match self {
    :arches => [
      cut(90, 620, 620, :straight),
      cut(90, 620, 620, :straight),
      cut(90, 620, 620, :straight),
      cut(45, 620, 438, :straight),
      cut(45, 438, 620, :straight),
    ]
    :ramps => [
      cut(110, 380, 640, :spiral),
      cut(70, 640, 640, :spiral),
      cut(60, 640, 380, :spiral),
      cut(120, 380, 380, :spiral),
    ]
    :dips => [
      cut(110, 420, 420, :bulge(240)),
      cut(70, 420, 420, :bulge(150)),
      cut(100, 420, 420, :bulge(110)),
      cut(80, 420, 420, :bulge(180)),
    ]
    :fins => [
      cut(100, 460, 460, :fin(170)),
      cut(70, 460, 460, :fin(130)),
      cut(40, 460, 460, :spiral),
      cut(90, 460, 460, :fin(170)).flipped(),
      cut(60, 460, 460, :fin(110)),
    ]
    :heart => [
      cut(50, 370, 630, :bulge(62)),
      cut(75, 630, 490, :spiral),
      cut(55, 490, 660, :straight),
      cut(35, 660, 493, :straight),
      cut(95, 493, 630, :hollow(20)),
      cut(50, 630, 370, :bulge(62)),
    ]
    :dragon => [
      cut(80, 620, 620, :hollow(190)),
      cut(45, 620, 500, :hollow(50)),
      cut(70, 500, 500, :wave(60)),
      cut(45, 500, 620, :bulge(50)),
      cut(55, 620, 620, :hollow(140)),
      cut(65, 620, 620, :straight),
    ]
    :steps => [
      cut(55, 400, 400, :spiral),
      cut(25, 400, 520, :spiral),
      cut(60, 520, 520, :straight),
      cut(30, 520, 640, :spiral),
      cut(50, 640, 640, :hollow(90)),
      cut(60, 640, 400, :bulge(70)),
      cut(80, 400, 400, :fin(120)),
    ]
    :parade => [
      cut(50, 520, 520, :bulge(120)),
      cut(30, 520, 400, :spiral),
      cut(55, 400, 400, :fin(80)),
      cut(45, 400, 640, :spiral),
      cut(50, 640, 640, :hollow(120)),
      cut(25, 640, 520, :straight),
      cut(65, 520, 520, :wave(60)),
      cut(40, 520, 520, :hollow(70)),
    ]
  }
}

// These wedges are in the pile only to mislead.
pub fn FestivalRoad.spares(self) -> List<Wedge> {
  claim are_wide(result)

  match self {
    :arches => [cut(90, 620, 620, :spiral)]
    :ramps => [cut(70, 510, 510, :spiral)]
    :dips => [cut(100, 420, 420, :bulge(220)), cut(70, 420, 420, :bulge(60))]
    :fins => [cut(70, 460, 460, :hollow(90)), cut(90, 460, 460, :bulge(100))]
    :heart => [cut(50, 370, 490, :spiral), cut(75, 630, 490, :bulge(90))]
    :dragon => [cut(80, 620, 620, :hollow(90)), cut(55, 620, 500, :wave(45))]
    :steps => [
      cut(55, 400, 520, :bulge(60)),
      cut(60, 640, 400, :straight),
      cut(35, 520, 520, :spiral),
    ]
    :parade => [
      cut(50, 520, 520, :fin(70)),
      cut(45, 400, 640, :bulge(60)),
      cut(40, 640, 520, :hollow(50)),
      cut(65, 400, 400, :wave(45)),
    ]
  }
}

// The canvases' colors. The markup's are in style.css.
import ../rules/jolts { Lurch }

pub const ink = "#1a1330"
pub const cream = "#fff3d6"
pub const faint = "#fff3d655"
pub const brass = "#ffc457"
pub const level = "#6cf0a8"
pub const bump = "#ff3d5a"
pub const drop = "#2eb8ff"
pub const orange = "#ff9626"
pub const road = "#8c5a48"
pub const mortar = "#744739"
pub const curb = "#f0c793"

const wedge_paints: List<Literal> = [
  "#f6c667", "#8fd0b0", "#c9a4f2", "#f5a58a", "#9db8f0", "#cfdc7e",
  "#f2a9cf", "#e9dcc3", "#d99f5f", "#7fbfc2", "#a7c48b", "#b7a9c9",
]

pub fn of_wedge(id: Size) -> Literal { wedge_paints[id % wedge_paints.size] }

pub fn of_lurch(lurch: Lurch) -> Text {
  if lurch == :bump { bump } else { drop }
}

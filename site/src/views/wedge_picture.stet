import ../paint/colors
import ../paint/shapes { wedge_outline }
import ../rules/wedge { Wedge }

const pixels_per_mm = 0.1
const height = 720.0

// Every wedge is drawn to one scale with its rim down, so that it can be compared with the road.
pub view WedgePicture(id: Size, wedge: Wedge) {
  outline = wedge_outline(wedge, -F64(wedge.span()) / 2.0)
  left = (outline.min_by(point => point.x)?.x else 0.0) - 10.0
  width = (outline.max_by(point => point.x)?.x else 0.0) + 10.0 - left
  points = outline.map(point => "{point.x.to_fixed(0)},{point.y.to_fixed(0)}").join(" ")

  <svg
    class="wedge"
    viewBox="{left} 0 {width} {height}"
    width={width * pixels_per_mm}
    height={height * pixels_per_mm}
    aria-hidden="true"
  >
    <polygon points={points} fill={colors.of_wedge(id)}/>
  </svg>
}

// Clicks on the big wheel, which flip the wedge that was pressed and no other, and clicks on the
// pile that nearly become drags.
import test_tabs { css, open_tab }
import ./helpers/opening { open_saved_wheel }
import ./helpers/pixels { bench_color }
import ./helpers/playing { add }
import ./helpers/pointing { Pointer, drag_on_bench, hold_and_turn, on_bench }
import ./helpers/reading { order }
import ./helpers/saves { saved_wheel }
import ./paint/colors

with test_tabs

test "a click on the wheel flips the wedge there, and a click beside it does nothing" {
  tab = open_tab("/")
  add(tab, "B")
  for radius in [300.0, 680.0] {
    drag_on_bench(tab, [(22.0, radius)])
    expect bench_color(tab, 4.0, 520.0) == colors.of_wedge(1)
  }
}

test "a drag that begins on no wedge flips none, and a click where it ended does" {
  (road, wheel, from, to, flipped) = each(
    (5, "A' D G E B F", (25.0, 700.0), (90.0, 350.0), "A' D' G E B F"),
    (1, "A C E F", (135.0, 520.0), (135.0, 380.0), "A C' E F"),
  )

  tab = open_saved_wheel(road, wheel)
  drag_on_bench(tab, [from, to])
  expect saved_wheel(tab, road) == wheel and tab.is_disabled("Undo")
  tab.pointer_down()
  tab.pointer_up()
  expect saved_wheel(tab, road) == flipped
}

// A is round, and reaches 620 mm from 0° to 90°. C runs on to 180°, and reaches 438 mm at 135°. E
// runs on to 270°, and then there's a gap.
const three_quarters = "A C E"

test "a click that slips over an edge flips the wedge that was pressed, if there was one" {
  set_time_limit(2m)
  tab = open_saved_wheel(1, three_quarters)

  // Each pair is two pixels apart, which is too little for a drag.
  for (one, other) in [
    (((89.0, 300.0), "A' C E"), ((91.0, 300.0), "A C' E")),
    (((269.0, 300.0), "A C E'"), ((271.0, 300.0), three_quarters)),
    (((1.0, 300.0), "A' C E"), ((359.0, 300.0), three_quarters)),
    (((135.0, 432.0), "A C' E"), ((135.0, 444.0), three_quarters)),
  ] {
    for ((from, expected), (to, _)) in [(one, other), (other, one)] {
      drag_on_bench(tab, [from, to])
      expect saved_wheel(tab, 1) == expected
      tab.press("ctrl+z")
    }
  }
}

test "a press on no wedge changes nothing, wherever it ends and whatever was pressed before" {
  set_time_limit(2m)
  tab = open_saved_wheel(1, three_quarters)
  misses = [(45.0, 700.0), (135.0, 520.0), (315.0, 300.0), (45.0, 1000.0)]
  hits = [(45.0, 300.0), (135.0, 300.0), (225.0, 300.0)]
  for from in misses {
    // This press on a wedge ends with no click.
    Pointer.finger.press(tab, css("#bench"), on_bench(tab, 45.0))
    tab.cancel_touch()
    for to in hits[..] + misses {
      drag_on_bench(tab, [from, to])
      expect saved_wheel(tab, 1) == three_quarters
    }
  }
}

test "a wedge that comes under a pointer that's already down isn't flipped" {
  set_time_limit(2m)
  (button, degrees, expected) = each(
    ("Remove A", 45.0, "A C' E"),
    ("Remove A", 225.0, three_quarters),
    ("Add F", 315.0, three_quarters),
  )

  tab = open_saved_wheel(1, three_quarters)
  tab.click(button)
  hold_and_turn(tab, [degrees])
  tab.press("ctrl+z")
  tab.pointer_up()
  expect saved_wheel(tab, 1) == expected
}

test "a click on the pile that wobbles still adds its wedge" {
  tab = open_tab("/")
  Pointer.mouse.drag(tab, "Add B", [(20.0, 20.0), (30.0, 30.0)])
  expect order(tab) == "B"
}

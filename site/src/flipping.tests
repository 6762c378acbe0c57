// A click on the big wheel flips the wedge that was pressed, and no other.
import test_tabs { css }
import ./helpers/opening { open_saved_wheel }
import ./helpers/pointing { Pointer, drag_on_bench, hold_and_turn, on_bench }
import ./helpers/saves { saved_wheel }

with test_tabs

// A is round, and reaches 620 mm from 0° to 90°. C runs on to 180°, and reaches 438 mm at 135°. E
// runs on to 270°, and then there's a gap.
const wheel = "A C E"

test "a click that slips over an edge flips the wedge that was pressed, if there was one" {
  set_time_limit(2m)
  tab = open_saved_wheel(1, wheel)

  // Each pair is two pixels apart, which is too little for a drag.
  for (one, other) in [
    (((89.0, 300.0), "A' C E"), ((91.0, 300.0), "A C' E")),
    (((269.0, 300.0), "A C E'"), ((271.0, 300.0), wheel)),
    (((1.0, 300.0), "A' C E"), ((359.0, 300.0), wheel)),
    (((135.0, 432.0), "A C' E"), ((135.0, 444.0), wheel)),
  ] {
    for ((from, expected), (to, _)) in [(one, other), (other, one)] {
      drag_on_bench(tab, [from, to])
      expect saved_wheel(tab, 1) == expected
      tab.press("ctrl+z")
    }
  }
}

test "a press on no wedge changes nothing, wherever it ends and whatever was pressed before" {
  set_time_limit(2m)
  tab = open_saved_wheel(1, wheel)
  misses = [(45.0, 700.0), (135.0, 520.0), (315.0, 300.0), (45.0, 1000.0)]
  hits = [(45.0, 300.0), (135.0, 300.0), (225.0, 300.0)]
  for from in misses {
    // This press on a wedge ends with no click.
    Pointer.finger.press(tab, css("#bench"), on_bench(tab, 45.0))
    tab.cancel_touch()
    for to in hits[..] + misses {
      drag_on_bench(tab, [from, to])
      expect saved_wheel(tab, 1) == wheel
    }
  }
}

test "a wedge that comes under a pointer that's already down isn't flipped" {
  set_time_limit(2m)
  (button, degrees, expected) =
    each(("Remove A", 45.0, "A C' E"), ("Remove A", 225.0, wheel), ("Add F", 315.0, wheel))

  tab = open_saved_wheel(1, wheel)
  tab.click(button)
  hold_and_turn(tab, [degrees])
  tab.press("ctrl+z")
  tab.pointer_up()
  expect saved_wheel(tab, 1) == expected
}

// What a card does depends on where it's let go.
import test_tabs { BrowserTab, css }
import ./playing { open_on_wheel, saved_wheel }

with test_tabs

const whole = "A' D G E B F"
const d_card = ".axle li:nth-child(2)"

fn drop_d_on(tab: BrowserTab, target: Str, x: F64, y: F64) {
  tab.point_at(css(d_card), 40.0, 70.0)
  tab.pointer_down()
  tab.point_at(css(".axle ul"), 150.0, 70.0)
  tab.point_at(target, x, y)
  tab.pointer_up()
}

test "a card that's let go on any place in the pile removes its wedge, in one undo step" {
  set_time_limit(2m)
  tab = open_on_wheel(5, whole)
  pile = tab.bounding_box(css(".pile"))
  for place in tab.bounding_boxes(css(".pile button")) {
    drop_d_on(tab, css(".pile"), place.x + 30.0 - pile.x, 50.0)
    expect saved_wheel(tab, 5) == "A' G E B F"
    tab.click("Undo")
    expect saved_wheel(tab, 5) == whole and tab.is_disabled("Undo")
  }
}

test "a card that's let go on the street or the big wheel changes nothing" {
  tab = open_on_wheel(5, whole)
  for (target, x) in [("#street", 800.0), ("#bench", 180.0)] {
    drop_d_on(tab, css(target), x, 150.0)
    expect saved_wheel(tab, 5) == whole and tab.is_disabled("Undo")
  }
}

test "a card that's let go just after the last one goes last" {
  tab = open_on_wheel(5, whole)
  (row, last) = (tab.bounding_box(css(".axle ul")), tab.bounding_box(css(".axle li:last-child")))
  drop_d_on(tab, css(".axle ul"), last.x + last.width + 10.0 - row.x, 70.0)
  expect saved_wheel(tab, 5) == "A' G E B F D"
}

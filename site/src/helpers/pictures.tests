// Reads the street's pixels through the game's own camera, which works on any road and wherever the
// cart is. It can't show that the camera is right. pixels.tests does its own arithmetic for that.
import test_tabs { BrowserTab, TestColor, css }
import ../paint/camera { Camera }
import ../paint/shapes { Point }
import ../paint/trace { axle_now }
import ../rules/playback { Playback }
import ../rules/routes { route }
import ../rules/samples { slots_of }
import ../rules/trials { Trial }
import ../rules/wheel { Wheel }

// What the street should be showing.
pub data Picture { tab: BrowserTab, wheel: Wheel, playback: Playback, camera: Camera }

// The ride is over, and the cart is at the flag, or else at a step of its replay.
pub fn picture_of(tab: BrowserTab, road: Int, wheel: Str, step: Int? = none) -> Picture {
  (puzzle, box) = (route(road).puzzle, tab.bounding_box(css("#street")))
  trial = Trial.start(route(road), slots_of(wheel)) else panic("the wheel is whole")
  ended = trial.playback.moved_to(trial.playback.end())
  playback = if step is some(at) { ended.moved_to(F64(at)) } else { ended }
  camera = Camera(box.width, box.height, puzzle.road, axle_now(playback).x)
  Picture { tab, wheel: puzzle.wheel(trial.slots), playback, camera }
}

pub fn Picture.color_at(self, spot: Point) -> TestColor {
  (x, y) = ((spot.x - @camera.left) * @camera.scale, (spot.y - @camera.top) * @camera.scale)
  @tab.color_at(css("#street"), x, y)
}

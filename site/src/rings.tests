// Where rings are close together, a press picks the one whose middle is nearest.
import math { tau }
import random
import test_tabs { BoundingBox, BrowserTab, css, wait }
import ./hands { Hand }
import ./picture/geometry { Point, point }
import ./playing { first_allowed, heading, labels, log, open_game, play }

with test_tabs

// Unlike `tap`, this fails if the button doesn't have its own middle.
fn tap_middle(tab: BrowserTab, button: Str) {
  Hand.finger.press(tab, button)
  Hand.finger.release(tab)
}

test "on a small screen, two taps on the middle of a ring snip that ring" {
  set_time_limit(120s)
  (width, height, heap, hook) = each(
    (740, 360, 1, "the silver cup from the penny-farthing"),
    (740, 360, 1, "the copper kettle from the racing bike"),
    (320, 568, 35, "the tyre from the delivery bike"),
  )
  tab = open_game(heap: heap, has_touch: true)
  tab.resize(width, height)
  for _ in 0..2 { tap_middle(tab, "Snip {hook}") }
  wait(2s)
  expect log(tab) == ["Blue snipped {hook}."]
}

// A ring as it's laid out on the page, in pixels.
data Ring { label: Text, box: BoundingBox }

fn Ring.middle(self) -> Point { point(@box.x + @box.width / 2.0, @box.y + @box.height / 2.0) }

fn rings_on(tab: BrowserTab) -> List<Ring> {
  (snips, boxes) = (labels(tab, ".ring"), tab.bounding_boxes(css(".ring")))
  List.filled_by(snips.size, at => Ring { label: snips[at], box: boxes[at] })
}

test "at any size, a point within 11 px of some rings belongs to the one whose middle is nearest" {
  set_time_limit(120s)
  (width, height) = each((740, 360), (320, 568), (240, 320), (390, 760), (1280, 800))
  var rng = random.new(width)
  tab = open_game(heap: 1 + rng.below(9999))

  // The rings move as the heap settles, and their patches have to follow.
  play(tab, first_allowed(tab))
  tab.resize(width, height)
  rings = rings_on(tab)
  for ring in rings {
    // A browser rounds, so this keeps just clear of the rim, and of a tie.
    for out in [0.0, 9.5 * rng.float(), 9.5] {
      angle = tau * rng.float()
      at = ring.middle() + point(angle.cos(), angle.sin()) * out
      [nearest, next, ..] = rings.sorted_by(it => it.middle().distance_to(at)) else panic("too few")
      if out > 0.0 and next.middle().distance_to(at) - nearest.middle().distance_to(at) < 0.5 {
        continue
      }

      tab.point_at(nearest.label, at.x - nearest.box.x, at.y - nearest.box.y)
      expect heading(tab) == nearest.label
    }
  }
}

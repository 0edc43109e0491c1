import test_tabs { BoundingBox, BrowserTab, css, wait }
import ../player { haul, open_evening }

with test_tabs

// Holds on from this far into a try, until the verdict shows.
fn hold_on(number: Int, from: Duration) -> BrowserTab {
  tab = open_evening(number)
  wait(from)
  haul(tab, 8.5s)
  tab
}

fn middle(box: BoundingBox) -> F64 { box.y + box.height / 2.0 }

fn share_a_row(a: BoundingBox, b: BoundingBox) -> Bool { a.y < middle(b) < a.y + a.height }

// The patches take several rows and are all on the cloth, and the cloth is on the screen. Each two
// that are side by side have a stitch between them, and there are no other stitches.
fn expect_neat_rows(tab: BrowserTab, panel: Str, width: Int) {
  cloth = tab.bounding_box(css("{panel} .sampler"))
  patches = tab.bounding_boxes(css("{panel} .patch"))
  stitches = tab.bounding_boxes(css("{panel} .cross-stitch")).filter(it => it.width > 0.0)
  expect cloth.x >= 0.0 and cloth.x + cloth.width <= F64(width)

  var pairs = 0
  for i, patch in patches {
    expect cloth.x < patch.x and patch.x + patch.width < cloth.x + cloth.width
    expect cloth.y < patch.y and patch.y + patch.height < cloth.y + cloth.height
    if i == 0 or not share_a_row(patches[i - 1], patch) { continue }
    expect stitches[pairs].overlaps(patches[i - 1]) and stitches[pairs].overlaps(patch)
    pairs += 1
  }

  expect stitches.size == pairs and 0 < pairs < patches.size - 1
}

test "on a phone no patch is cut off, and cross-stitches go only between patches" {
  set_time_limit(3m)
  tab = hold_on(11, 9s)
  tab.set_reduced_motion(true)
  for width in [390, 320] {
    tab.resize(width, 800)
    expect_neat_rows(tab, ".verdict", width)
    tab.click("Letters")
    expect_neat_rows(tab, ".letters", width)
    tab.click("Close")
  }
}

// Pressing a problem brings its drawing into view, whatever the window's size.
import json
import test_tabs { BrowserTab, css, role }
import ./helpers { open_window }
import ./rules/examples { bolt, nozzle }
import ./rules/plan { Plan }

with test_tabs

const first_problem = css(".findings li:first-child .finding")

// On a phone the links have a bar of their own, at the bottom.
fn expect_drawing_in_view(tab: BrowserTab, height: Int) {
  // The lowest window has no room for the frame around the drawing.
  drawing = tab.bounding_box(css(if height > 320 { ".viewer" } else { ".viewer .scene" }))
  expect drawing.y >= 0.0 and drawing.y + drawing.height <= F64(height)
  expect tab.bounding_boxes(css(".shell > header, .shell nav"))
    .all(bar => not bar.overlaps(drawing))
}

test "the first plan's problem is shown when it's tapped" {
  set_time_limit(120s)
  (width, height) = each((390, 664), (360, 640), (844, 390), (900, 700))
  tab = open_window(width, height, has_touch: true)
  tab.tap(first_problem)
  expect tab.is_visible("Step 5 of 9")
  expect_drawing_in_view(tab, height)
}

// These are on both sides of each size at which the layout changes.
const windows = [(320, 568), (568, 320), (390, 703), (390, 704), (959, 703), (959, 704), (960, 600)]

test "so is a step's or the finished part's, from any tab and in any window" {
  set_time_limit(120s)
  (width, height) = windows[each(0..windows.size)]
  tab = open_window(width, height, has_touch: true)
  faulty = [
    (nozzle, "The bar after step 5"),
    (Plan { ..bolt, sections: bolt.sections[1..].list() }, "The part that the steps leave"),
    (Plan { ..bolt, sections: [] }, "The part that the steps leave"),
  ]

  for (plan, drawing) in faulty {
    tab.store(:local, "draft", json.encode(plan))
    for part in ["Starting bar", "Steps", "Finished part"] {
      tab.press_in(role(:tab, part), "enter")
      tab.tap(first_problem)
      expect tab.name_of(css(".viewer .scene")) == drawing
      expect_drawing_in_view(tab, height)
    }
  }
}

test "where the drawing is always in view, the page stays where it is" {
  (width, height, scrolled) = each((390, 844, 2000.0), (1180, 820, 60.0))
  tab = open_window(width, height, has_touch: true)
  tab.scroll_by(css(".viewer header"), 0.0, scrolled)
  before = tab.bounding_box(css(".steps"))
  tab.tap(first_problem)
  expect tab.bounding_box(css(".steps")) == before
}

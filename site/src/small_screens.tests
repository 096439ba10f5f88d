// Pressing a problem brings its drawing into view, whatever the window's size.
import test_tabs { BrowserTab, css, open_blank_tab }

with test_tabs

const first_problem = css(".findings li:first-child .finding")

fn touch_screen(width: Int, height: Int) -> BrowserTab {
  tab = open_blank_tab()
  tab.add_touch_screen()
  tab.resize(width, height)
  tab.visit("/")
  tab
}

// On a phone the links have a bar of their own, at the bottom.
fn expect_drawing_in_view(tab: BrowserTab, height: Int) {
  drawing = tab.bounding_box(css(".viewer"))
  expect drawing.y >= 0.0 and drawing.y + drawing.height <= F64(height)
  expect tab.bounding_boxes(css(".shell > header, .shell nav"))
    .all(bar => not bar.overlaps(drawing))
}

test "the first plan's problem is shown when it's tapped" {
  set_time_limit(120s)
  (width, height) = each((390, 664), (360, 640), (844, 390), (900, 700))
  tab = touch_screen(width, height)
  tab.tap(first_problem)
  expect tab.is_visible("Step 5 of 9")
  expect_drawing_in_view(tab, height)
}

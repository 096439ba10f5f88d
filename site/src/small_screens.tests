// The page fits a phone, and pressing a problem brings its drawing into view in any window.
import json
import test_tabs { BrowserTab, css, open_tab, role }
import ./helpers { enter, open_window, open_with, start_from, submit_bushing }
import ./rules/examples { bolt, nozzle }
import ./rules/plan { Plan }
import ./rules/samples { nut }

with test_tabs

const first_problem = css(".findings li:first-child .finding")

// On a phone the links have a bar of their own, at the bottom.
fn expect_drawing_in_view(tab: BrowserTab, height: Int) {
  // The lowest window has no room for the frame around the drawing.
  drawing = tab.bounding_box(css(if height > 320 { ".viewer" } else { ".viewer .scene" }))
  expect drawing.y >= 0.0 and drawing.y + drawing.height <= F64(height)
  expect tab.bounding_boxes(css(".shell > header, .shell nav"))
    .all(bar => not bar.overlaps(drawing))
}

test "the first plan's problem is shown when it's tapped" {
  set_time_limit(120s)
  (width, height) = each((390, 664), (360, 640), (844, 390), (900, 700))
  tab = open_window(width, height, has_touch: true)
  tab.tap(first_problem)
  expect tab.is_visible("Step 5 of 9")
  expect_drawing_in_view(tab, height)
}

// These are on both sides of each size at which the layout changes.
const windows = [(320, 568), (568, 320), (390, 703), (390, 704), (959, 703), (959, 704), (960, 600)]

test "a step's or the finished part's problem is shown when it's tapped, from any tab in any window" {
  set_time_limit(120s)
  (width, height) = windows[each(0..windows.size)]
  tab = open_window(width, height, has_touch: true)
  faulty = [
    (nozzle, "The bar after step 5"),
    (Plan { ..bolt, sections: bolt.sections[1..].list() }, "The part that the steps leave"),
    (Plan { ..bolt, sections: [] }, "The part that the steps leave"),
  ]

  for (plan, drawing) in faulty {
    tab.store(:local, "draft", json.encode(plan))
    for part in ["Starting bar", "Steps", "Finished part"] {
      tab.press_in(role(:tab, part), "enter")
      tab.tap(first_problem)
      expect tab.name_of(css(".viewer .scene")) == drawing
      expect_drawing_in_view(tab, height)
    }
  }
}

test "tapping a problem doesn't scroll the page where the drawing is always in view" {
  (width, height, scrolled) = each((390, 844, 2000.0), (1180, 820, 60.0))
  tab = open_window(width, height, has_touch: true)
  tab.scroll_by(css(".viewer header"), 0.0, scrolled)
  before = tab.bounding_box(css(".steps"))
  tab.tap(first_problem)
  expect tab.bounding_box(css(".steps")) == before
}

test "every screen fits a phone" {
  set_time_limit(120s)
  tab = open_tab("/")
  tab.resize(360, 760)
  page = css("html")
  tab.click("Step 9: Groove to Ø10")
  expect not tab.overflows_horizontally(page)
  for name in ["Starting bar", "Finished part"] {
    tab.click(role(:tab, name))
    expect not tab.overflows_horizontally(page)
  }

  submit_bushing(tab)
  for address in ["/cards/1", "/cards", "/limits"] {
    tab.visit(address)
    expect not tab.overflows_horizontally(page)
  }
}

test "a section's sizes can be read whole on a phone" {
  set_time_limit(120s)
  tab = open_window(360, 760, has_touch: each(true, false))
  tab.click(role(:tab, "Finished part"))
  tab.click("Outside thread on section 2")
  tab.click("Tapped hole in section 2")
  for (field, size) in [("Length", "125.25"), ("Diameter", "100.5"), ("Bore", "12.75")] {
    enter(tab, "{field} of section 1", size)
  }

  for field in ["Length", "Diameter", "Bore", "Pitch", "Tap diameter", "Tap pitch"] {
    enter(tab, "{field} of section 2", "2000")
  }

  tab.reload()
  tab.click(role(:tab, "Finished part"))
  expect tab.value("Diameter of section 1") == "100.50"
  expect tab.value("Tap pitch of section 2") == "2000.00"
  expect not tab.overflows_horizontally(css("html, .sections .size-field input"))
}

test "a Face step's choice and its longest length fit a phone" {
  tab = open_window(360, 760, has_touch: true)
  start_from(tab, "A bushing that's parted off")
  tab.click("Size as: To length")
  enter(tab, "To length", "1999.99")
  expect not tab.overflows_horizontally(css("html, .step-editor, .step-editor input"))
}

test "a section's tap fields can be read on a phone" {
  tab = open_with(nut)
  tab.resize(360, 760)
  tab.click(role(:tab, "Finished part"))
  expect not tab.overflows_horizontally(css("html, .thread-fields .size-field"))
}

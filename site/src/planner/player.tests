import test_tabs { BrowserTab, becomes_true, css, open_tab, role, wait }
import ../helpers { start_from, step_details }

with test_tabs

fn playing_nozzle() -> BrowserTab {
  tab = open_tab("/")
  tab.set_frame_rate(10)
  tab.click("Play")
  tab
}

test "playing starts at the first step, and stops at the first problem" {
  tab = playing_nozzle()
  expect tab.is_visible("Step 1 of 9")
  wait(30s)
  expect tab.is_visible("Step 5 of 9") and tab.is_visible("Play")
}

test "a clean plan plays to its end" {
  tab = open_tab("/")
  tab.set_frame_rate(10)
  start_from(tab, "A bushing that's parted off")
  tab.click("Play")
  wait(30s)
  expect tab.is_visible("Step 7 of 7") and tab.count(css(".swarf")) == 0
}

// The hole's depth in the drawing, in millimeters. The nozzle is drawn at 6.125 units to each.
fn hole_depth(tab: BrowserTab) -> F64 {
  (tab.attribute(css(".workpiece .hole"), "width")?.to_float() else panic("no width")) / 6.125
}

test "a hole gets deeper as it's played, and is whole once that's stopped" {
  tab = playing_nozzle()
  expect becomes_true(10s, () => tab.count(css(".workpiece .hole")) == 1)
  early = hole_depth(tab)
  wait(400ms)
  expect early < hole_depth(tab) < 36.0
  tab.click("Stop")
  expect hole_depth(tab) == 36.0
}

test "a size that's being typed isn't swept away by the next step" {
  tab = playing_nozzle()
  tab.type("Into the chuck", "24")
  wait(10s)
  expect tab.is_visible("Step 1 of 9") and tab.is_visible("Play")
  tab.press("enter")
  expect step_details(tab)[0] == "24 mm into the chuck"
}

test "playing gives way to whatever the member does" {
  tab = playing_nozzle()
  wait(2500ms)
  expect tab.count(css(".swarf")) == 1
  match each("select", "remove", "leave") {
    "select" => tab.click("Step 1: Grip end A")
    "remove" => tab.click("Remove step")
    else => {
      tab.click("Starting bar")
      tab.click(role(:tab, "Steps"))
    }
  }

  shown = tab.texts(css(".viewer hgroup"))
  wait(10s)
  expect tab.texts(css(".viewer hgroup")) == shown
  expect tab.is_visible("Play") and tab.count(css(".swarf")) == 0
}

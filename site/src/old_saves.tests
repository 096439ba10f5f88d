// What earlier versions of the page saved has to open as it was. Each text here is literally what
// one of them wrote. They look alike, but never build one from another, or from today's types.
import json
import test_tabs { css, open_tab }
import ./helpers { choose_file, step_details }

with test_tabs

// This is just as the page saved it before there was a smallest center hole.
const desk_before_center_holes =
  `{"limits":{"smallest_grip":4.00,"largest_grip":80.00,"jaw_length":25.00,`
    + `"least_contact":9.00,"least_gripped_wall":2.00,"jaw_clearance":3.00,"spindle_bore":38.00,`
    + `"spindle_length":350.00,"overhang_ratio":3.0,"tailstock_ratio":10.0,`
    + `"largest_center_hole":12.00,"least_wall":1.00,"blade_width":2.00},"cards":[{"number":1,`
    + `"plan":{"title":"Flanged bushing","member":"Ada","bar":{"material":"aluminum",`
    + `"diameter":30.00,"length":75.00,"bore":0.00},"steps":[{"id":1,"end":"a",`
    + `"action":{"grip":[32.00,false]}},{"id":2,"end":"b","action":{"face":0.50}},{"id":3,`
    + `"end":"b","action":{"turn":[20.00,24.00]}},{"id":4,"end":"b",`
    + `"action":{"drill":[12.00,34.00]}},{"id":5,"end":"b","action":{"part_off":30.50}},{"id":6,`
    + `"end":"b","action":{"grip":[20.00,false]}},{"id":7,"end":"a","action":{"face":0.50}}],`
    + `"sections":[{"length":6.00,"diameter":30.00,"bore":12.00},{"length":24.00,"diameter":20.00,`
    + `"bore":12.00}]},"submitted":"2027-03-01T09:00:00.000252Z",`
    + `"verdict":{"approved":{"steward":"Sam","note":"","at":"2027-03-01T09:00:00.000252Z"}}}]}`

test "limits and cards that were saved without a smallest center hole open with 2 mm for it" {
  tab = open_tab("/limits")
  tab.store(:local, "desk", desk_before_center_holes)
  tab.reload()
  expect tab.count(css(".alert")) == 0
  expect tab.value("Least contact") == "9.00" and tab.value("Smallest center hole") == "2.00"
  tab.visit("/cards/1")
  expect tab.texts(css(".job-card header")) == ["Lathe job card 1 Flanged bushing Approved"]
}

// These are just as the page saved them before there were threads.
const plan_before_threads = `{"title":"Flanged bushing","member":"Ada",`
  + `"bar":{"material":"aluminum","diameter":30.00,"length":75.00,"bore":0.00},"steps":[{"id":1,`
  + `"end":"a","action":{"grip":[32.00,false]}},{"id":2,"end":"b",`
  + `"action":{"face":0.50}},{"id":3,"end":"b","action":{"turn":[20.00,24.00]}},{"id":4,`
  + `"end":"b","action":{"drill":[12.00,34.00]}},{"id":5,"end":"b",`
  + `"action":{"part_off":30.50}},{"id":6,"end":"b","action":{"grip":[20.00,false]}},{"id":7,`
  + `"end":"a","action":{"face":0.50}}],"sections":[{"length":6.00,"diameter":30.00,`
  + `"bore":12.00},{"length":24.00,"diameter":20.00,"bore":12.00}]}`

const desk_before_threads = `{"limits":{"smallest_grip":4.00,"largest_grip":80.00,`
  + `"jaw_length":25.00,"least_contact":9.00,"least_gripped_wall":2.00,"jaw_clearance":3.00,`
  + `"spindle_bore":38.00,"spindle_length":350.00,"overhang_ratio":3.0,"tailstock_ratio":10.0,`
  + `"smallest_center_hole":2.00,"largest_center_hole":12.00,"least_wall":1.00,`
  + `"blade_width":2.00},"cards":[{"number":1,"plan":`
  + plan_before_threads
  + `,"submitted":"2027-03-01T09:00:00.000252Z",`
  + `"verdict":{"approved":{"steward":"Sam","note":"","at":"2027-03-01T09:00:00.000252Z"}}}]}`

test "a plan, limits and a card that were saved before threads open as they were" {
  tab = open_tab("/")
  tab.store(:local, "desk", desk_before_threads)
  tab.store(:local, "draft", plan_before_threads)
  tab.reload()
  expect tab.count(css(".alert")) == 0 and tab.is_visible("The plan is clean")
  tab.visit("/limits")
  expect tab.value("Least contact") == "9.00" and tab.value("Thread run-out") == "2"
  tab.visit("/cards/1")
  expect tab.texts(css(".job-card header")) == ["Lathe job card 1 Flanged bushing Approved"]
}

test "a plan that was downloaded before threads opens as it was" {
  tab = open_tab("/")
  choose_file(tab, json.pretty(plan_before_threads).bytes)
  expect tab.value("What you're making") == "Flanged bushing"
    and tab.is_visible("The plan is clean")
}

// This is what the page saved before a step could face to a length.
const desk_before_facing_to_length = [
  `{"limits":{"smallest_grip":4.00,"largest_grip":80.00,"jaw_length":25.00,"least_contact":8.00,`,
  `"least_gripped_wall":2.00,"jaw_clearance":3.00,"spindle_bore":38.00,"spindle_length":350.00,`,
  `"overhang_ratio":3.0,"tailstock_ratio":10.0,"smallest_center_hole":2.00,`,
  `"largest_center_hole":12.00,"least_wall":1.00,"blade_width":2.00,"thread_run_out":2},`,
  `"cards":[{"number":1,"plan":{"title":"Flanged bushing","member":"Ada",`,
  `"bar":{"material":"aluminum","diameter":30.00,"length":75.00,"bore":0.00},"steps":[`,
  `{"id":1,"end":"a","action":{"grip":[32.00,false]}},{"id":2,"end":"b","action":{"face":0.50}},`,
  `{"id":3,"end":"b","action":{"turn":[20.00,24.00]}},`,
  `{"id":4,"end":"b","action":{"drill":[12.00,34.00]}},`,
  `{"id":5,"end":"b","action":{"part_off":30.50}},`,
  `{"id":6,"end":"b","action":{"grip":[20.00,false]}},{"id":7,"end":"a","action":{"face":0.50}}],`,
  `"sections":[{"length":6.00,"diameter":30.00,"bore":12.00},`,
  `{"length":24.00,"diameter":20.00,"bore":12.00}]},"submitted":"2027-03-01T09:00:00.000252Z",`,
  `"verdict":{"approved":{"steward":"Sam","note":"","at":"2027-03-01T09:00:00.000252Z"}}}]}`,
].join("")

test "a card that was approved before a step could face to a length opens as it was" {
  tab = open_tab("/")
  tab.store(:local, "desk", desk_before_facing_to_length)
  tab.visit("/cards/1")
  expect tab.texts(css(".stamp")) == ["Approved"] and step_details(tab)[6] == "0.5 mm off"
}

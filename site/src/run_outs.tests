// A run-out counts as cut to full depth, for the joining wall and for nothing else.
import json
import test_tabs { css, open_tab }
import ./explain { explain }
import ./helpers { dimensions, open_with }
import ./rules/examples { numbered }
import ./rules/limits { Limits }
import ./rules/measure { Dimension, End }
import ./rules/plan { Action, Bar, Plan, Section }
import ./rules/problems { problems }
import ./rules/review { Review }
import ./rules/samples { grip_a, m12, m16 }
import ./rules/thread { Thread }

const stud_bar = Bar { material: :steel, diameter: 20, length: 60 }
const stud: List<(End, Action)> = [grip_a, (:b, :turn(12, 20)), (:b, :thread(m12, 10))]

// In the words that the member reads.
fn step_problems(bar: Bar, actions: [(End, Action)], limits: Limits = Limits {}) -> List<Text> {
  plan = Plan { bar, steps: numbered(actions) }
  review = Review(bar, plan.steps, limits)
  problems(plan, review).filter(problem => problem is :step(_, _, _)).map(problem => {
    it = explain(problem, plan, review)
    "{it.place}: {it.title}. {it.detail}"
  })
}

fn thread_last(diameter: Dimension, depth: Dimension) -> List<(End, Action)> {
  [(End.b, Action.grip(25, false)), (:a, :drill(diameter, depth))] + stud
}

fn drill_last(diameter: Dimension, depth: Dimension) -> List<(End, Action)> {
  stud + [(:b, :grip(45, false)), (:a, :drill(diameter, depth))]
}

fn drilled(diameter: Dimension, depth: Dimension, is_first: Bool) -> List<Text> {
  step_problems(
    stud_bar,
    if is_first { thread_last(diameter, depth) } else { drill_last(diameter, depth) },
  )
}

const by_thread = "That's because a thread's run-out counts as cut to Ø9.81."
const by_tap = "That's because a tap's run-out counts as cut to Ø16."

test "a thread's run-out has to leave a wall around a hole, whichever is cut first" {
  is_drilled_first = each(true, false)
  severed = "Step 5: The bar is cut in two. It comes apart 46.5 mm from end A. {by_thread}"
  thin = "Step 5: Too thin a wall. Only 0.99 mm is left, 46.5 mm from end A, and a wall needs 1 mm. {by_thread}"
  expect drilled(10, 49, is_drilled_first) == [severed]
  expect drilled(7.81, 49, is_drilled_first) == [] and drilled(7.82, 49, is_drilled_first) == [thin]
  expect drilled(10, 45.5, is_drilled_first) == []
    and drilled(10, 45.51, is_drilled_first) == [thin]
}

fn tapped(groove: Dimension, is_grooved_first: Bool) -> List<Text> {
  cuts: List<(End, Action)> = [(:b, :groove(groove, 11, 3)), (:b, :tap(m16, 10))]
  step_problems(
    Bar { ..stud_bar, diameter: 30, length: 50 },
    [grip_a, (:b, :drill(14, 20))] + if is_grooved_first { cuts } else { cuts.reversed() },
  )
}

test "so does a tap's, under a groove" {
  is_grooved_first = each(true, false)
  rest = "36 mm from end A, and a wall needs 1 mm. {by_tap}"
  expect tapped(16.02, is_grooved_first)
    == ["Step 4: Too thin a wall. Only 0.01 mm is left, {rest}"]
  expect tapped(17.99, is_grooved_first)
    == ["Step 4: Too thin a wall. Only 0.99 mm is left, {rest}"]
  expect tapped(18, is_grooved_first) == []
}

test "it's the shop's own run-out and least wall that count" {
  expect step_problems(stud_bar, drill_last(10, 49), limits: Limits { thread_run_out: 0 }) == []
  expect step_problems(stud_bar, drill_last(10, 47.25), limits: Limits { thread_run_out: 1 }) == []
  expect step_problems(stud_bar, drill_last(10, 47.26), limits: Limits { thread_run_out: 1 }).size
    == 1
  expect step_problems(stud_bar, drill_last(8.81, 49), limits: Limits { least_wall: 0.5 }) == []
  expect step_problems(stud_bar, drill_last(8.82, 49), limits: Limits { least_wall: 0.5 }).size == 1
}

// The thread's run-out is 10 to 13.5 mm from end B, and the tap's starts where its thread stops.
fn tapped_from_a(length: Dimension) -> List<Text> {
  step_problems(
    stud_bar,
    drill_last(7, 60) + [(:a, :tap(Thread { diameter: 8, pitch: 1 }, length))],
  )
}

test "two run-outs have to leave a wall between them" {
  expect tapped_from_a(43.5) == []
  expect tapped_from_a(43.51) == [
    "Step 6: Too thin a wall. Only 0.99 mm is left, 46.5 mm from end A, and a wall needs 1 mm. {by_thread}",
  ]
}

test "a run-out stays where it was cut, and only counts where there's still bar" {
  tube = Bar { ..stud_bar, length: 70, bore: 5 }
  regripped: List<(End, Action)> = [(:b, :part_off(30)), (:a, :grip(10, false))]
  expect step_problems(tube, stud + regripped + [(:b, :face(11)), (:b, :drill(8, 1))]) == [
    "Step 7: Too thin a wall. Only 0.9 mm is left, 18 mm from end A, and a wall needs 1 mm. {by_thread}",
  ]
  expect step_problems(tube, stud + regripped + [(:b, :face(13.5)), (:b, :drill(8, 1))]) == []
}

test "one that leaves no wall at the very end of the bar fails too" {
  expect step_problems(stud_bar, stud + [(:b, :face(12)), (:b, :drill(10, 1))])
    == ["Step 5: The bar is cut in two. It comes apart 47 mm from end A. {by_thread}"]
}

test "a wall that's too thin anyway isn't blamed on a run-out, but a break is still listed" {
  expect step_problems(stud_bar, thread_last(10.02, 49)) == [
    "Step 4: Too thin a wall. Only 0.99 mm is left, 40 mm from end A, and a wall needs 1 mm.",
    "Step 5: The bar is cut in two. It comes apart 46.5 mm from end A. {by_thread}",
  ]
}

test "a pitch that's too coarse has no run-out" {
  coarse = Thread { ..m12, pitch: 9 }
  expect step_problems(stud_bar, [grip_a, (:b, :turn(12, 30)), (:b, :thread(coarse, 10))])
    == ["Step 3: The pitch is too coarse. The pitch is 9 mm, and Ø12 takes at most 3 mm."]
}

fn hollow_stud(bore: Dimension) -> Plan {
  Plan {
    title: "Hollow stud",
    member: "Ada",
    bar: stud_bar,
    steps: numbered(drill_last(bore, 49)),
    sections: [
      Section { length: 40, diameter: 20, bore },
      Section { length: 9, diameter: 12, bore },
      Section { length: 1, diameter: 12 },
      Section { length: 10, diameter: 12, pitch: 1.75 },
    ],
  }
}

test "a run-out is no part of the shape or the finished sections" with test_tabs {
  tab = open_with(hollow_stud(7.81))
  tab.click("Step 5: Drill Ø7.81")
  expect tab.is_visible("The plan is clean")
  expect dimensions(tab).has("Ø12 × 9 bore 7.81")
}

test "the place where it cuts through is marked, and the plan can't be submitted" with test_tabs {
  tab = open_with(hollow_stud(10))
  tab.click("Submit to the steward")
  expect tab.address() == "/" and tab.is_visible("Step 5 of 5")
  expect tab.count(css(".viewer .fault-mark ellipse")) == 1
}

test "a card that was approved with such a run-out is outside the limits" with test_tabs {
  desk = `{"limits":{},"cards":[{"number":1,"plan":`
    + json.encode(hollow_stud(10))
    + `,"submitted":"2027-03-01T09:00:00Z",`
    + `"verdict":{"approved":{"steward":"Sam","note":"","at":"2027-03-01T09:00:00Z"}}}]}`
  tab = open_tab("/cards/1")
  tab.store(:local, "desk", desk)
  expect tab.texts(css(".stamp")) == ["Outside the limits"]
  expect tab.texts(css(".breaches li"))
    == ["Step 5: It comes apart 46.5 mm from end A. {by_thread}"]
}

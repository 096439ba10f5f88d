// A run-out counts as cut to full depth, for the joining wall and for nothing else.
import ../explain { explain }
import ./examples { numbered }
import ./limits { Limits }
import ./measure { Dimension, End }
import ./plan { Action, Bar, Plan }
import ./problems { problems }
import ./review { Review }
import ./samples { grip_a, m12, m16, stud, stud_bar }
import ./thread { Thread }

// In the words that the member reads.
fn explained_problems(
  bar: Bar,
  actions: [(End, Action)],
  limits: Limits = Limits {},
) -> List<Text> {
  plan = Plan { bar, steps: numbered(actions) }
  review = Review(bar, plan.steps, limits)
  problems(plan, review).filter(problem => problem is :step(_, _, _)).map(problem => {
    it = explain(problem, plan, review)
    "{it.place}: {it.title}. {it.detail}"
  })
}

fn thread_last(diameter: Dimension, depth: Dimension) -> List<(End, Action)> {
  [(End.b, Action.grip(25, false)), (:a, :drill(diameter, depth))] + stud
}

fn drill_last(diameter: Dimension, depth: Dimension) -> List<(End, Action)> {
  stud + [(:b, :grip(45, false)), (:a, :drill(diameter, depth))]
}

fn drilled(diameter: Dimension, depth: Dimension, is_first: Bool) -> List<Text> {
  explained_problems(
    stud_bar,
    if is_first { thread_last(diameter, depth) } else { drill_last(diameter, depth) },
  )
}

const by_thread = "That's because a thread's run-out counts as cut to Ø9.81."
const by_tap = "That's because a tap's run-out counts as cut to Ø16."

test "a thread's run-out has to leave a wall around a hole, whichever is cut first" {
  is_drilled_first = each(true, false)
  severed = "Step 5: The bar is cut in two. It comes apart 46.5 mm from end A. {by_thread}"
  thin = "Step 5: Too thin a wall. Only 0.99 mm is left, 46.5 mm from end A, and a wall needs 1 mm. {by_thread}"
  expect drilled(10, 49, is_drilled_first) == [severed]
  expect drilled(7.81, 49, is_drilled_first) == [] and drilled(7.82, 49, is_drilled_first) == [thin]
  expect drilled(10, 45.5, is_drilled_first) == []
    and drilled(10, 45.51, is_drilled_first) == [thin]
}

fn tapped(groove: Dimension, is_grooved_first: Bool) -> List<Text> {
  cuts: List<(End, Action)> = [(:b, :groove(groove, 11, 3)), (:b, :tap(m16, 10))]
  explained_problems(
    Bar { ..stud_bar, diameter: 30, length: 50 },
    [grip_a, (:b, :drill(14, 20))] + if is_grooved_first { cuts } else { cuts.reversed() },
  )
}

test "a tap's run-out has to leave a wall under a groove, whichever is cut first" {
  is_grooved_first = each(true, false)
  rest = "36 mm from end A, and a wall needs 1 mm. {by_tap}"
  expect tapped(16.02, is_grooved_first)
    == ["Step 4: Too thin a wall. Only 0.01 mm is left, {rest}"]
  expect tapped(17.99, is_grooved_first)
    == ["Step 4: Too thin a wall. Only 0.99 mm is left, {rest}"]
  expect tapped(18, is_grooved_first) == []
}

test "a run-out's wall goes by the shop's own run-out and least wall" {
  expect explained_problems(stud_bar, drill_last(10, 49), limits: Limits { thread_run_out: 0 })
    == []
  expect explained_problems(stud_bar, drill_last(10, 47.25), limits: Limits { thread_run_out: 1 })
    == []
  expect explained_problems(stud_bar, drill_last(10, 47.26), limits: Limits {
    thread_run_out: 1,
  }).size == 1

  expect explained_problems(stud_bar, drill_last(8.81, 49), limits: Limits { least_wall: 0.5 })
    == []
  expect explained_problems(stud_bar, drill_last(8.82, 49), limits: Limits { least_wall: 0.5 }).size
    == 1
}

// The tap's run-out starts where its thread stops, and comes toward the stud's.
fn tapped_from_a(length: Dimension) -> List<Text> {
  explained_problems(
    stud_bar,
    drill_last(7, 60) + [(:a, :tap(Thread { diameter: 8, pitch: 1 }, length))],
  )
}

test "two run-outs have to leave a wall between them" {
  expect tapped_from_a(43.5) == []
  expect tapped_from_a(43.51) == [
    "Step 6: Too thin a wall. Only 0.99 mm is left, 46.5 mm from end A, and a wall needs 1 mm. {by_thread}",
  ]
}

test "a run-out stays where it was cut, and only counts where there's still bar" {
  tube = Bar { ..stud_bar, length: 70, bore: 5 }
  regripped: List<(End, Action)> = [(:b, :part_off(30)), (:a, :grip(10, false))]
  expect explained_problems(tube, stud + regripped + [(:b, :face(11)), (:b, :drill(8, 1))]) == [
    "Step 7: Too thin a wall. Only 0.9 mm is left, 18 mm from end A, and a wall needs 1 mm. {by_thread}",
  ]
  expect explained_problems(tube, stud + regripped + [(:b, :face(13.5)), (:b, :drill(8, 1))]) == []
}

test "a run-out that leaves no wall at the very end of the bar cuts it in two" {
  expect explained_problems(stud_bar, stud + [(:b, :face(12)), (:b, :drill(10, 1))])
    == ["Step 5: The bar is cut in two. It comes apart 47 mm from end A. {by_thread}"]
}

test "a wall that's too thin anyway isn't blamed on a run-out, but a break is still listed" {
  expect explained_problems(stud_bar, thread_last(10.02, 49)) == [
    "Step 4: Too thin a wall. Only 0.99 mm is left, 40 mm from end A, and a wall needs 1 mm.",
    "Step 5: The bar is cut in two. It comes apart 46.5 mm from end A. {by_thread}",
  ]
}

test "a pitch that's too coarse has no run-out" {
  coarse = Thread { ..m12, pitch: 9 }
  expect explained_problems(stud_bar, [grip_a, (:b, :turn(12, 30)), (:b, :thread(coarse, 10))])
    == ["Step 3: The pitch is too coarse. The pitch is 9 mm, and Ø12 takes at most 3 mm."]
}

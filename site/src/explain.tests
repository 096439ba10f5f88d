import ./rules/examples { numbered }
import ./rules/measure { End }
import ./rules/plan { Action, Bar, Section }
import ./rules/problems { problems }
import ./rules/samples { grip_a, m10, m12, rod, shank }

fn first_problem_of_plan(plan: Plan) -> Text {
  review = Review(plan.bar, plan.steps, Limits {})
  words = explain(problems(plan, review)[0], plan, review)
  "{words.place}: {words.title}. {words.detail}"
}

fn first_problem(actions: [(End, Action)], bar: Bar = rod) -> Text {
  first_problem_of_plan(Plan { bar, steps: numbered(actions) })
}

test "a bad grip is explained with its sizes and the limit" {
  expect first_problem([(:a, :grip(95, false))])
    == "Step 1: Nothing to hold it by. There's no metal between the jaws."
  expect first_problem([grip_a], bar: Bar { ..rod, diameter: 3 })
    == "Step 1: Too thin to grip. The jaws would close on Ø3, and the smallest they hold is Ø4."
  expect first_problem([grip_a], bar: Bar { ..rod, diameter: 90 })
    == "Step 1: Too wide to grip. The jaws would close on Ø90, and the largest they hold is Ø80."
  expect first_problem([(:a, :grip(7.5, false))])
    == "Step 1: Too little to hold it by. The jaws touch 7.5 mm of Ø20, and they need 8 mm."
  expect first_problem([grip_a], bar: Bar { ..rod, bore: 17 })
    == "Step 1: The jaws would crush it. The wall under them is 1.5 mm thick, and it needs 2 mm."
  expect first_problem([(:a, :grip(30, false))], bar: Bar { ..rod, diameter: 40 })
    == "Step 1: It won't go in that far. Ø40 is behind the jaws, where the spindle only takes Ø38."
  expect first_problem([(:a, :grip(480, false))], bar: Bar { ..rod, length: 500 })
    == "Step 1: It would whip behind the spindle. 455 mm is behind the jaws, and the spindle is 350 mm long."
  expect first_problem([(:a, :grip(25, true))], bar: Bar { ..rod, length: 250, bore: 5 })
    == "Step 1: Too much overhang. 225 mm hangs from Ø20, which may carry 200 mm."
  expect first_problem([(:a, :grip(25, true))])
    == "Step 1: No center hole. The tailstock needs a hole of Ø2 to Ø12 in the free end, at least 2 mm deep."
}

test "a Face that empties the jaws is named, unless they would have been empty anyway" {
  faced: List<(End, Action)> = [grip_a, (:b, :face(20))]
  expect first_problem(faced + [(:b, :grip(76, false))])
    == "Step 3: Surface removed too early. Step 2 (Face end B) takes away metal that this step needs. There's no metal between the jaws."
  expect first_problem(faced + [(:b, :grip(95, false))])
    == "Step 3: Nothing to hold it by. There's no metal between the jaws."
}

test "fins are explained, with the cut that left them" {
  grip_b = (End.b, Action.grip(25, false))
  expect first_problem([grip_a, (:b, :groove(18, 1.6, 17)), grip_b])
    == "Step 3: Surface removed too early. Step 2 (Groove to Ø18) takes away metal that this step needs. The jaws touch 6.4 mm of Ø20, and they need 8 mm. A ridge of 1.6 mm doesn't count, since they would fold any that's shorter than 2 mm."
  expect first_problem([grip_a, (:b, :groove(11, 10, 3)), (:b, :groove(19, 14.5, 4)), grip_b])
    == "Step 4: Surface removed too early. Step 3 (Groove to Ø19) takes away metal that this step needs. 60 mm hangs from Ø11, which may carry 33 mm. The jaws have too little contact in front of it. A ridge of 1.5 mm doesn't count, since they would fold any that's shorter than 2 mm."
}

test "a bad cut is explained, and places are measured from end A as it is now" {
  expect first_problem([grip_a, (:b, :turn(18, 50))])
    == "Step 2: Cut inside the jaws. The tool goes 5 mm past the front of the jaws. It has to stay 3 mm clear."
  expect first_problem([grip_a, (:b, :turn(18, 44))])
    == "Step 2: Cut too close to the jaws. The tool comes to 1 mm from the jaws. It has to stay 3 mm clear."
  centered: List<(End, Action)> = [grip_a, (:b, :drill(10, 6)), (:a, :grip(25, true))]
  expect first_problem(centered + [(:b, :turn(10, 2))])
    == "Step 4: The tailstock is in the way. Grip the bar without it to drill, or to take anything off the end."
  faced: List<(End, Action)> = [(:b, :grip(25, false)), (:a, :face(2))]
  expect first_problem(faced + [(:a, :groove(10, 5, 2))], bar: Bar { ..rod, bore: 10 })
    == "Step 3: The bar is cut in two. It comes apart 5 mm from end A."
  expect first_problem(faced + [(:a, :groove(11, 5, 2))], bar: Bar { ..rod, bore: 10 })
    == "Step 3: Too thin a wall. Only 0.5 mm is left, 5 mm from end A, and a wall needs 1 mm."
}

test "a bar that's too short to face is explained, with the step that made it so" {
  expect first_problem([grip_a, (:b, :face(1)), (:b, :face_to(70.01))])
    == "Step 3: The bar is already too short. The bar is only 69 mm long, so it can't be faced to 70.01 mm."
  expect first_problem([
    grip_a,
    (:b, :face(1)),
    (:a, :part_off(59)),
    (:b, :face(1)),
    (:b, :face_to(60)),
  ])
    == "Step 5: Surface removed too early. Step 3 (Part off) takes away metal that this step needs. The bar is only 58 mm long, so it can't be faced to 60 mm."
}

test "facing to the length that an earlier step left has nothing to cut" {
  expect first_problem([grip_a, (:b, :face(10)), (:b, :face_to(60))])
    == "Step 3: Nothing to cut. There's no metal in the tool's path."
}

test "a drill that's too wide is explained with both diameters" {
  expect first_problem([grip_a, (:b, :drill(30, 10))], bar: Bar { ..rod, length: 60 })
    == "Step 2: The drill is too wide for the bar. The drill is Ø30, and has to be narrower than the Ø20 that it goes into."
  expect first_problem([grip_a, (:b, :turn(12, 20)), (:b, :drill(16, 30))], bar: Bar {
    ..rod,
    diameter: 30,
  })
    == "Step 3: The drill is too wide for the bar. The drill is Ø16, and has to be narrower than the Ø12 that it goes into."
}

test "a drill that would hit the spindle is explained, and one from the gripped end is in the jaws" {
  (pulley, grip) = (Bar { ..rod, diameter: 60, length: 20 }, Action.grip(10, false))
  expect first_problem([(:a, grip), (:b, :drill(40, 35.01))], bar: pulley)
    == "Step 2: The drill would hit the spindle. The drill is Ø40, and goes beyond the back of the jaws, where the spindle only takes Ø38."
  expect first_problem([(:a, grip), (:a, :drill(12, 20))], bar: pulley)
    == "Step 2: Cut inside the jaws. The tool goes 10 mm past the front of the jaws. It has to stay 3 mm clear."
}

const blind_hole: List<(End, Action)> = [grip_a, (:b, :drill(8.5, 20))]

test "a thread that can't be cut is explained with its figures" {
  expect first_problem(shank + [(:b, :thread(Thread { ..m12, pitch: 3.01 }, 10))])
    == "Step 3: The pitch is too coarse. The pitch is 3.01 mm, and Ø12 takes at most 3 mm."
  expect first_problem([grip_a, (:b, :thread(m12, 10))])
    == "Step 2: Wrong diameter for the thread. The tool meets Ø20. M12 × 1.75 needs exactly Ø12, and passes over Ø9.81 or less."
  expect first_problem(shank + [(:b, :thread(m12, 21.51))])
    == "Step 3: No room for the run-out. The tool travels 3.5 mm beyond its thread, and meets Ø20 after 3.49 mm."
  bolt = shank + [(:b, :thread(m12, 21.5))]
  expect first_problem(bolt + [(:b, :thread(m12, 10))])
    == "Step 4: Nothing to cut. There's no plain Ø12 in the 10 mm that's to be threaded."
  expect first_problem(bolt + [(:b, :thread(Thread { ..m12, pitch: 1.5 }, 10))])
    == "Step 4: It already has a different thread. This step cuts M12 × 1.5 where there's M12 × 1.75."
}

test "a bad tap is explained, and is called a tap where it breaks a rule for drills" {
  expect first_problem([grip_a, (:b, :tap(m10, 10))])
    == "Step 2: Wrong hole for the tap. The tap meets solid metal. M10 × 1.5 needs a bore of Ø8.13 to Ø8.87, and passes through Ø10 or more."
  expect first_problem(blind_hole + [(:b, :drill(5, 30)), (:b, :tap(m10, 17.01))])
    == "Step 4: No room for the run-out. The tool travels 3 mm beyond its thread, and meets a Ø5 bore after 2.99 mm."
  expect first_problem(blind_hole + [(:b, :tap(m10, 17)), (:b, :tap(m10, 5))])
    == "Step 4: Nothing to cut. There's no plain bore of Ø8.13 to Ø8.87 in the 5 mm that's to be threaded."
  expect first_problem([grip_a, (:b, :tap(Thread { diameter: 42, pitch: 2 }, 70))], bar: Bar {
    ..rod,
    diameter: 60,
    bore: 40,
  })
    == "Step 2: The tap would hit the spindle. The tap is Ø42, and goes beyond the back of the jaws, where the spindle only takes Ø38."
}

test "a figure that's a thread's root is said to be" {
  expect first_problem([grip_a, (:b, :turn(12, 36)), (:b, :thread(m12, 29.44))])
    == "Step 3: Too much overhang. 29.44 mm hangs from Ø9.81, which may carry 29.43 mm. Ø9.81 is the root of M12 × 1.75."
  expect first_problem(shank + [(:b, :thread(m12, 20)), (:b, :drill(10, 5))])
    == "Step 4: The drill is too wide for the bar. The drill is Ø10, and has to be narrower than the Ø9.81 that it goes into. Ø9.81 is the root of M12 × 1.75."
}

test "a tapped center hole is explained, with the tap that spoiled it" {
  expect first_problem(blind_hole + [(:b, :tap(m10, 17)), (:a, :grip(25, true))], bar: Bar {
    ..rod,
    length: 50,
  })
    == "Step 4: Surface removed too early. Step 3 (Tap M10 × 1.5) takes away metal that this step needs. The center hole's M10 × 1.5 thread starts 0 mm in, and the tailstock needs 2 mm with no thread."
}

test "a cut that spoils a thread is explained with the size that would clear it" {
  expect first_problem(shank + [(:b, :thread(m12, 21.5)), (:b, :groove(9.82, 5, 2))])
    == "Step 4: It would spoil a thread. A cut to Ø9.82 takes only part of the depth of M12 × 1.75. Cutting it all away takes Ø9.81 or less."
  expect first_problem(blind_hole + [(:b, :tap(m10, 17)), (:b, :drill(9.99, 2))])
    == "Step 4: It would spoil a thread. A cut to Ø9.99 takes only part of the depth of M10 × 1.5. Cutting it all away takes Ø10 or more."
}

fn first_problem_of_part(section: Section) -> Text {
  first_problem_of_plan(Plan {
    bar: rod,
    steps: numbered([grip_a, (:b, :turn(18, 30)), (:b, :part_off(30))]),
    sections: [section],
  })
}

test "a part that comes out wrong is explained" {
  expect first_problem_of_part(Section { length: 29, diameter: 18 })
    == "Finished part: The part is too long. The steps leave 30 mm, and the sections add up to 29 mm."
  expect first_problem_of_part(Section { length: 30, diameter: 17 })
    == "Finished part: Section 1 is oversize. The steps leave Ø18 where you want Ø17."
  expect first_problem_of_part(Section { length: 30, diameter: 19 })
    == "Finished part: Section 1 is undersize. The steps leave Ø18 where you want Ø19. Step 2 (Turn to Ø18) takes too much."
  expect first_problem_of_part(Section { length: 30, diameter: 18, bore: 4 })
    == "Finished part: Section 1 has the wrong bore. The steps leave no hole where you want Ø4."
}

test "every problem of any plan can be explained, and its cause comes before it" (
  plan: Plan,
  limits: Limits,
) {
  expect_explained(plan, limits)
}

fn expect_explained(plan: Plan, limits: Limits) {
  review = Review(plan.bar, plan.steps, limits)
  for problem in problems(plan, review) {
    detail = explain(problem, plan, review).detail
    expect not detail.is_empty() and not detail.replace("run-out", "").has('-')
    if problem is :step(index, _, some(cause)) {
      expect cause < index and review.shape_after(cause + 1) != review.shape_after(cause)
    }
  }
}

// A generated plan seldom gets past its first grip, so these are a real one's steps in every order
// that one move gives.
test "the problems of a plan that's out of order can be explained, and each cause took some metal" {
  example = each(examples.nozzle, examples.bushing, examples.shaft, examples.bolt)
  for from in 0..example.steps.size {
    for to in 0..example.steps.size {
      var plan = copy example
      plan.move_step(from, to)
      expect_explained(plan, Limits {})
    }
  }
}

// These suit a Ø12 tube, or each other, so that threads get cut, cut into and gripped.
const thread_work: List<Action> = [
  :grip(25, false),
  :grip(40, true),
  :face(3),
  :face_to(57),
  :part_off(30),
  :turn(11, 8),
  :turn(9, 12),
  :groove(9.81, 9, 2),
  :drill(5.5, 4),
  :drill(6, 3),
  :drill(10.2, 20),
  :thread(m12, 8),
  :thread(m12, 24),
  :thread(Thread { diameter: 9, pitch: 2 }, 6),
  :thread(Thread { diameter: 12, pitch: 9 }, 6),
  :tap(Thread { diameter: 6, pitch: 1 }, 50),
  :tap(m12, 10),
]

test "the problems of any three steps with threads can be explained, with no figure below zero" {
  set_time_limit(120s)
  first = (End.b, thread_work[each(0..thread_work.size)])
  for second in thread_work {
    for third in thread_work {
      for end in End.all {
        actions: List<(End, Action)> = [grip_a, first, (:b, second), (end, third)]
        expect_explained(
          Plan { bar: Bar { ..rod, diameter: 12, length: 60, bore: 5 }, steps: numbered(actions) },
          Limits {},
        )
      }
    }
  }
}

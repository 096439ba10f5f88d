// Plans with threads, under the starting limits.
import ./examples { numbered }
import ./limits { Limits }
import ./measure { Dimension, End }
import ./plan { Action, Bar }
import ./review { Review }
import ./samples { grip_a, m10, m12, shank }
import ./shape { Cut }
import ./thread { Thread }

const m12_fine = Thread { diameter: 12, pitch: 1.5 }

fn bar(diameter: Dimension, length: Dimension) -> Bar { Bar { material: :steel, diameter, length } }

// The faults of the last step. Those before it have to pass, and the plan has to get as many faults
// when it's worked from the other end.
fn faults(stock: Bar, actions: [(End, Action)], limits: Limits = Limits {}) -> List<Fault> {
  found = Review(stock, numbered(actions), limits).stages.map(stage => stage.faults)
  mirrored = Review(stock, numbered(actions.map(((end, action)) => (end.other(), action))), limits)
  expect mirrored.stages.map(stage => stage.faults.size) == found.map(it => it.size)
  expect found[..found.size - 1].flat_map(it => it) == []
  found[found.size - 1]
}

// The length of each outside thread that some steps leave, from end A.
fn thread_lengths(stock: Bar, actions: [(End, Action)]) -> List<Mm> {
  rings = Review(stock, numbered(actions), Limits {}).final_shape().rings
  rings.filter(ring => ring.thread is not none).map(ring => ring.span.length())
}

test "a thread needs room for the shop's run-out before a shoulder" {
  expect faults(bar(20, 80), shank + [(:b, :thread(m12, 21.5))]) == []
  expect faults(bar(20, 80), shank + [(:b, :thread(m12, 21.51))])
    == [:run_out_blocked(:outside, 3.5, 3.49, 20)]
  expect faults(bar(20, 80), shank + [(:b, :thread(m12, 25))], limits: Limits { thread_run_out: 0 })
    == []
}

fn threaded_on(diameter: Dimension) -> List<Fault> {
  faults(bar(20, 80), [grip_a, (:b, :turn(diameter, 25)), (:b, :thread(m12, 20))])
}

test "a thread is cut on exactly its diameter" {
  wrong: Dimension = each(12.01, 11.99, 9.82)
  expect threaded_on(wrong) == [:wrong_surface(:outside, m12, wrong)]
}

test "a thread passes over metal that's no wider than its root" {
  expect threaded_on(9.81) == [:nothing_to_thread(:outside, m12, 20)]
  pointed = shank + [(:b, :turn(9, 5)), (:b, :thread(m12, 20))]
  expect faults(bar(20, 80), pointed) == [] and thread_lengths(bar(20, 80), pointed) == [15]
}

test "a pitch may be a quarter of the diameter" {
  expect faults(bar(20, 80), shank + [(:b, :thread(Thread { ..m12, pitch: 3 }, 10))]) == []
  coarse = Thread { ..m12, pitch: each(3.01, 2000) }
  for action in [Action.thread(coarse, 10), :tap(Thread { ..coarse, diameter: 10 }, 10)] {
    expect faults(bar(20, 80), shank + [(:b, action)]).any(it => it is :pitch_too_coarse(_))
  }
}

test "a surface is threaded once" {
  bolt = shank + [(:b, :thread(m12, 20))]
  expect faults(bar(20, 80), bolt + [(:b, :thread(m12, 10))])
    == [:nothing_to_thread(:outside, m12, 10)]
  expect faults(bar(20, 80), bolt + [(:b, :thread(m12, 20.01))]) == []
  expect faults(bar(20, 80), bolt + [(:b, :thread(m12_fine, 10))]) == [:other_thread(m12_fine, m12)]
}

test "the run-out has to keep clear of the jaws" {
  expect faults(bar(12, 60), [grip_a, (:b, :thread(m12, 28.5))]) == []
  expect faults(bar(12, 60), [grip_a, (:b, :thread(m12, 28.51))]) == [:near_jaws(2.99)]
}

test "the tailstock may be in for a thread, but not for a tap" {
  supported: (End, Action) = (:a, :grip(25, true))
  expect faults(bar(12, 100), [
    (:a, :grip(80, false)),
    (:b, :drill(3, 5)),
    supported,
    (:b, :thread(m12, 60)),
  ]) == []
  expect faults(bar(20, 50), [grip_a, (:b, :drill(8.5, 20)), supported, (:b, :tap(m10, 5))])[0]
    == :tailstock_in_way
}

fn tapped_after(drill: Dimension, length: Dimension = 17) -> List<Fault> {
  faults(bar(20, 50), [grip_a, (:b, :drill(drill, 20)), (:b, :tap(m10, length))])
}

test "a tap takes a bore within a quarter of a pitch, and passes through one that's as wide as it" {
  expect tapped_after(8.13) == [] and tapped_after(8.5) == [] and tapped_after(8.87) == []
  wrong: Dimension = each(8.12, 8.88, 9.99)
  expect tapped_after(wrong) == [:wrong_surface(:inside, m10, wrong)]
  expect tapped_after(10) == [:nothing_to_thread(:inside, m10, 17)]
  expect faults(bar(20, 50), [grip_a, (:b, :tap(m10, 5))]) == [:wrong_surface(:inside, m10, 0)]
}

test "a tap's run-out may not meet the bottom, or a bore that's too narrow to tap" {
  expect tapped_after(8.5, length: 17.01) == [:run_out_blocked(:inside, 3, 2.99, 0)]
  hole: List<(End, Action)> = [grip_a, (:b, :drill(8.5, 20))]
  expect faults(bar(20, 50), hole + [(:b, :drill(8.13, 30)), (:b, :tap(m10, 19))]) == []
  expect faults(bar(20, 50), hole + [(:b, :drill(8.12, 21)), (:b, :tap(m10, 19))])
    == [:run_out_blocked(:inside, 3, 1, 8.12)]
}

const nut_blank: List<(End, Action)> = [(:a, :grip(10, false)), (:b, :drill(10.2, 12))]

test "a tap may pass between the jaws, but only from the free end" {
  expect faults(bar(16, 12), nut_blank + [(:b, :tap(m12, 12))]) == []
  expect faults(bar(16, 12), nut_blank + [(:a, :tap(m12, 12))]) == [:near_jaws(-10)]
}

test "a tap whose run-out goes behind the jaws has to fit the spindle" {
  (ring, m42) = (Bar { ..bar(60, 20), bore: 40 }, Thread { diameter: 42, pitch: 2 })
  expect faults(ring, [(:a, :grip(10, false)), (:b, :tap(m42, 31))]) == []
  expect faults(ring, [(:a, :grip(10, false)), (:b, :tap(m42, 31.01))]) == [:drill_hits_spindle(42)]
}

test "a tap's run-out may not be wider than a stem that the jaws are closed on" {
  (tube, m36) = (Bar { ..bar(50, 50), bore: 31 }, Thread { diameter: 36, pitch: 4 })
  stemmed: List<(End, Action)> = [
    (:b, :grip(25, false)), (:a, :turn(35.5, 20)), (:a, :grip(20, false)),
  ]
  expect faults(tube, stemmed + [(:b, :tap(m36, 21))]) == []

  // A run-out that just reaches the stem isn't too wide for it, but does cut it off.
  run_out = Cut { span: Span { from: 20, to: 28 }, side: :inside, diameter: 36 }
  expect faults(tube, stemmed + [(:b, :tap(m36, 22))]) == [:severed(20, run_out)]
  expect faults(tube, stemmed + [(:b, :tap(m36, 22.01))]) == [
    :drill_too_wide(36, 35.5),
    :severed(19.99, Cut { ..run_out, span: Span { from: 19.99, to: 27.99 } }),
  ]
}

test "a thread hangs from its root" {
  long: List<(End, Action)> = [grip_a, (:b, :turn(12, 36))]
  expect faults(bar(20, 80), long + [(:b, :thread(m12, 29.43))]) == []
  expect faults(bar(20, 80), long + [(:b, :thread(m12, 29.44))])
    == [:overhang(Span { from: 25.56, to: 55 }, 9.81, none)]
}

test "the wall in the jaws is measured from the tap's diameter" {
  expect faults(bar(15.98, 12), nut_blank + [(:b, :tap(m12, 12))]) == [:crushed_wall(1.99)]
}

test "a joining wall lies between the root and the tap's diameter, in either order" {
  thread = (End.b, Action.thread(m12, 20))
  hole = (End.b, Action.drill(6.8, 15))
  (fits, too_wide) = (Thread { diameter: 7.81, pitch: 1 }, Thread { diameter: 7.82, pitch: 1 })
  expect faults(bar(20, 80), shank + [thread, hole, (:b, :tap(fits, 10))]) == []
  expect faults(bar(20, 80), shank + [thread, hole, (:b, :tap(too_wide, 10))])
    == [:thin_wall(70, 0.99, none)]
  expect faults(bar(20, 80), shank + [hole, (:b, :tap(too_wide, 10)), thread])
    == [:thin_wall(70, 0.99, none)]
}

test "a drill has to be narrower than a thread's root" {
  expect faults(bar(20, 80), shank + [(:b, :thread(m12, 20)), (:b, :drill(9.81, 5))])
    == [:drill_too_wide(9.81, 9.81), :severed(75, none)]
}

test "the jaws may not touch a thread, however much plain metal they have" {
  stud: List<(End, Action)> = [grip_a, (:b, :thread(m12, 20))]
  expect faults(bar(12, 60), stud + [(:b, :grip(45, false))]) == []
  expect faults(bar(12, 60), stud + [(:b, :grip(44.99, false))]) == [:jaws_on_thread(m12, 0.01)]
}

test "a thread that's narrower than the gripped metal may be between the jaws" {
  tipped: List<(End, Action)> = [grip_a, (:b, :turn(12, 15)), (:b, :thread(m12, 10))]
  expect faults(bar(20, 60), tipped + [(:b, :grip(25, false))]) == []
}

test "a thread that's behind the jaws has to fit the spindle at its full diameter" {
  stud: List<(End, Action)> = [grip_a, (:b, :thread(Thread { diameter: 39, pitch: 4 }, 10))]
  expect faults(bar(39, 60), stud + [(:b, :grip(35, false))]) == [:too_wide_for_spindle(39)]
}

const tapped_hole: List<(End, Action)> = [grip_a, (:b, :drill(8.5, 20)), (:b, :tap(m10, 17))]

test "a center hole has no thread for the depth of the smallest center hole" {
  supported: (End, Action) = (:a, :grip(25, true))
  expect faults(bar(20, 50), tapped_hole + [supported]) == [:tapped_center_hole(m10, 0)]
  expect faults(bar(20, 50), tapped_hole + [(:b, :drill(10, 2)), supported]) == []
  expect faults(bar(20, 50), tapped_hole + [(:b, :drill(10, 1.99)), supported])
    == [:tapped_center_hole(m10, 1.99)]
}

const bolt_blank = shank + [(:b, :thread(m12, 21.5))]

test "a groove down to the root leaves plain metal, and a shallower one spoils the thread" {
  grooved = bolt_blank + [(:b, :groove(9.81, 5, 2))]
  expect faults(bar(20, 80), grooved) == [] and thread_lengths(bar(20, 80), grooved) == [14.5, 5]
  expect faults(bar(20, 80), bolt_blank + [(:b, :groove(9.82, 5, 2))])
    == [:spoiled_thread(:outside, m12, 9.82)]
}

test "a turn that only meets the crests has nothing to cut" {
  expect faults(bar(20, 80), bolt_blank + [(:b, :turn(12, 10))]) == [:cuts_air]
  expect faults(bar(20, 80), bolt_blank + [(:b, :turn(12, 30))]) == []
  expect faults(bar(20, 80), bolt_blank + [(:b, :turn(11.99, 10))])
    == [:spoiled_thread(:outside, m12, 11.99)]
}

test "facing and parting off shorten a thread" {
  cuts: List<(Action, Mm)> = [(:face(1), 20.5), (:part_off(10), 10)]
  for (cut, left) in cuts {
    expect faults(bar(20, 80), bolt_blank + [(:b, cut)]) == []
    expect thread_lengths(bar(20, 80), bolt_blank + [(:b, cut)]) == [left]
  }
}

test "a drill clears a tapped thread, spoils it, or goes by without touching it" {
  expect faults(bar(20, 50), tapped_hole + [(:b, :drill(10, 2))]) == []
  expect faults(bar(20, 50), tapped_hole + [(:b, :drill(9.99, 2))])
    == [:spoiled_thread(:inside, m10, 9.99)]
  expect faults(bar(20, 50), tapped_hole + [(:b, :drill(8.5, 30))]) == []
}

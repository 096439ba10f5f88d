import ./examples { bushing, nozzle, numbered, shaft }
import ./measure { Dimension, End, Mm, Span }
import ./plan { Action, Bar }
import ./samples { grip_a, m10, rod }
import ./thread { Thread }

fn found_in(plan: Plan) -> List<Problem> {
  problems_under(Plan { ..plan, member: "Ada" }, Limits {})
}

// The problems with some steps on the rod.
fn found_in_steps(actions: [(End, Action)]) -> List<Problem> {
  step_problems(Review(rod, numbered(actions), Limits {}))
}

test "the bushing and the shaft are clean" {
  expect found_in(bushing) == []
  expect found_in(shaft) == []
}

test "the nozzle's spout is turned too early, and that's said once" {
  expect found_in(nozzle) == [:step(4, :overhang(Span { from: 0, to: 45 }, 12, none), 3)]
}

test "a blank plan lists what it lacks" {
  expect problems_under(Plan { ..examples.blank, title: " \u{a0}" }, Limits {})
    == [:missing(:cuts), :missing(:sections), :missing(:title), :missing(:member)]
}

test "a grip on a sliver is traced to the cut that left the sliver" {
  expect found_in_steps([grip_a, (:b, :turn(16, 20)), (:b, :drill(4, 5)), (:b, :grip(24, false))])
    == [:step(3, :short_contact(4, 20, none), 1)]
}

test "a grip that leaves the bar hanging from a groove between the jaws is traced to the groove" {
  expect found_in_steps([grip_a, (:b, :groove(9, 10, 15)), (:b, :grip(25, false))])
    == [:step(2, :overhang(Span { from: -15, to: 45 }, 9, none), 1)]
}

test "a sliver in the jaws in front of a deep groove doesn't make the grip safe" {
  expect found_in_steps([grip_a, (:b, :groove(4, 8, 2)), (:b, :grip(10.01, false))])
    == [:step(2, :overhang(Span { from: -2.01, to: 59.99 }, 4, none), 1)]
}

test "two faults of one grip are each traced to their own cut" {
  cuts: List<(End, Action)> = [(:b, :groove(10, 22, 2)), (:b, :drill(17, 10))]
  expect found_in_steps([grip_a] + cuts + [(:b, :grip(20, false))])
    == [:step(3, :crushed_wall(1.5), 2), :step(3, :overhang(Span { from: 2, to: 50 }, 10, none), 1)]
}

test "a surface that's removed too early is found, though the grip has another fault too" {
  expect found_in_steps([grip_a, (:b, :turn(16, 20)), (:b, :grip(24, true))])
    == [:step(2, :short_contact(4, 20, none), 1), :step(2, :no_center_hole, none)]
}

test "a grip that was never safe has no cause" {
  expect found_in_steps([grip_a, (:b, :face(20)), (:b, :grip(5, false))])
    == [:step(2, :short_contact(5, 20, none), none)]
}

// None of these changes the bar's length or severs it, so each grip lands in the same place.
const spoiling_cuts: List<Action> = [
  :turn(16, 20), :turn(12, 30), :turn(18, 40), :groove(10, 22, 2), :groove(9.5, 10, 15),
  :drill(3, 4), :drill(9, 9),
]

test "a grip's fault is blamed on the cut after which that grip has it, and on no other" {
  cuts = List.filled_by(3, _ => (End.b, spoiling_cuts[each(0..spoiling_cuts.size)]))
  grip = (End.b, Action.grip(each(10, 24, 26), each(false, true)))

  // What the grip would find after none of the cuts, after the first, and so on.
  found = List.filled_by(4, count => {
    Review(rod, numbered([grip_a] + cuts[..count] + [grip]), Limits {}).stages[count + 1].faults
  })

  for problem in found_in_steps([grip_a] + cuts + [grip]) {
    :step(4, fault, cause) = problem else continue
    if fault is :thin_wall(_, _, none) { continue }
    has_it = found.map(faults => fault.is_among(faults))
    expect cause == has_it.find_last_where(it => not it).map(count => count + 1)
  }
}

test "a cut isn't blamed for metal that would have jammed in the spindle" {
  steps = numbered([grip_a, (:b, :turn(30, 30)), (:b, :grip(32, false))])
  expect step_problems(Review(Bar { ..rod, diameter: 50 }, steps, Limits {}))
    == [:step(2, :short_contact(2, 50, none), none)]
}

test "a center hole can be faced away too early" {
  expect found_in_steps([grip_a, (:b, :drill(3, 2)), (:b, :face(2)), (:a, :grip(10, true))])
    == [:step(3, :no_center_hole, 2)]
  expect found_in_steps([grip_a, (:b, :drill(3, 3)), (:b, :face(1.01)), (:a, :grip(10, true))])
    == [:step(3, :no_center_hole, 2)]
}

test "a cut in the air is traced to the step that took its metal" {
  expect found_in_steps([grip_a, (:b, :turn(12, 20)), (:b, :face(1)), (:b, :groove(14, 5, 2))])
    == [:step(3, :cuts_air, 1)]
  expect found_in_steps([grip_a, (:b, :turn(22, 20))]) == [:step(1, :cuts_air, none)]
}

test "each bad grip and each cut in the jaws is its own problem" {
  expect found_in_steps([(:a, :grip(7, false)), (:b, :grip(7, false))]).size == 4
  expect found_in_steps([grip_a, (:a, :face(1)), (:a, :face(1))]).size == 2
}

test "once the whole bar is cut away, the later steps have nothing to add" {
  gone: List<(End, Action)> = [grip_a, (:b, :face(80))]
  expect found_in_steps(gone + [(:b, :turn(10, 5))])
    == [:step(1, :near_jaws(-35), none), :step(1, :empty_jaws, none)]
}

test "a cut into the finished part is traced, and metal that's left over isn't" {
  var plan = bushing
  plan.steps[2].action = :turn(19, 24)
  plan.steps[3].action = :drill(11, 34)
  (flange, body) = (Span { from: 44.5, to: 50.5 }, Span { from: 50.5, to: 74.5 })
  expect found_in(plan) == [
    :finish(:bore(0, flange, 11), none),
    :finish(:diameter(1, body, 19), 2),
    :finish(:bore(1, body, 11), none),
  ]

  plan.steps[3].action = :drill(13, 34)
  expect found_in(plan)[0] == :finish(:bore(0, flange, 13), 3)
}

// Grips a Ø30 × 60 bar, cuts a Ø24 groove in every 5 mm from end B, and then grips what's left.
fn finned(fin: Mm, depth: Mm) -> Review {
  grooves = List.filled_by(5, i => (End.b, Action.groove(24, fin + Mm(i * 5), 5 - fin)))
  steps = numbered([grip_a] + grooves + [(:b, :grip(depth, false))])
  Review(Bar { ..rod, diameter: 30, length: 60 }, steps, Limits {})
}

fn last_contact(review: Review) -> Mm? {
  work = (try review.stages.last()).after
  (try work.hold).seat(work.shape, review.limits)?.contact
}

test "five fins of 1.6 mm give no contact, and five ridges of 2 mm do" {
  expect finned(1.6, 25).stages.map(stage => stage.faults.size) == [0, 0, 0, 0, 0, 0, 1]
  expect last_contact(finned(1.6, 25)) == 0
  expect finned(2, 25).passes() and last_contact(finned(2, 25)) == 10
  expect finned(2, 21).passes() and last_contact(finned(2, 21)) == 9
}

// After the fourth groove, the uncut bar beyond it has only 5 mm in the jaws.
test "a grip on fins is traced to the groove after which it fails" {
  expect step_problems(finned(1.6, 25)) == [:step(6, :short_contact(0, 30, 1.6), 4)]
}

test "a neck that only has fins in front of it is traced to the groove that left them" {
  cuts: List<(End, Action)> = [(:b, :groove(11, 10, 3)), (:b, :groove(19, 14.5, 4))]
  expect found_in_steps([grip_a] + cuts + [(:b, :grip(25, false))])
    == [:step(3, :overhang(Span { from: -15, to: 45 }, 11, 1.5), 2)]
}

test "a ridge that's shortened to a fin is traced to that cut, and not to the groove beside it" {
  shortening = each((End.b, Action.face(1.5)), (End.a, Action.part_off(68.5)))
  expect found_in_steps([grip_a, (:b, :groove(18, 3, 10)), shortening, (:b, :grip(18.5, false))])
    == [:step(3, :short_contact(7, 20, 1.5), 2)]
}

test "a cut that leaves a fin in the jaws that hold it is refused" {
  gripped: List<(End, Action)> = [grip_a, (:b, :groove(28, 7, 10)), (:b, :grip(18, false))]
  steps = numbered(gripped + [(:a, :turn(28, 51.5))])
  expect step_problems(Review(Bar { ..rod, diameter: 30 }, steps, Limits { jaw_clearance: 0 }))
    == [:step(3, :short_contact(7, 30, 1.5), none)]
}

// The faults of a grip with the tailstock, on a Ø20 × 200 shaft that has this hole in its free end.
fn centered_on(diameter: Dimension, depth: Dimension, limits: Limits = Limits {}) -> List<Fault> {
  steps = numbered([(:a, :grip(180, false)), (:b, :drill(diameter, depth)), (:a, :grip(25, true))])
  Review(Bar { ..rod, length: 200 }, steps, limits).stages.flat_map(stage => stage.faults)
}

test "a center hole has to be 2 mm wide and 2 mm deep" {
  expect centered_on(2, 2) == []
  expect centered_on(0.01, 0.01) == [:no_center_hole]
  expect centered_on(1.99, 5) == [:no_center_hole]
  expect centered_on(3, 1.99) == [:no_center_hole]
}

test "the shop's own smallest center hole is the one that counts" {
  limits = Limits { smallest_center_hole: 1.5 }
  expect centered_on(1.99, 5, limits: limits) == [] and centered_on(3, 1.99, limits: limits) == []
  expect centered_on(0.01, 0.01, limits: limits) == [:no_center_hole]
}

test "a drill has to be narrower than the bar" {
  bar = Bar { ..rod, length: 60 }
  for (diameter, is_good) in [(18, true), (20, false), (30, false)] {
    review = Review(bar, numbered([grip_a, (:b, :drill(Mm(diameter), 10))]), Limits {})
    expect review.stages.map(stage => stage.faults.is_empty()) == [true, is_good]
  }
}

test "a thread is no part of a ridge, and is blamed for leaving a fin" {
  thread = (End.b, Action.thread(Thread { diameter: 20, pitch: 1 }, 8.5))
  expect found_in_steps([grip_a, (:b, :groove(18, 10, 16.5)), thread, (:b, :grip(33.5, false))])
    == [:step(3, :short_contact(7, 20, 1.5), 2)]
}

test "a tapped center hole is traced to the tap, or to the facing that took its plain mouth" {
  tapped: List<(End, Action)> = [grip_a, (:b, :drill(8.5, 20)), (:b, :tap(m10, 17))]
  supported: (End, Action) = (:a, :grip(25, true))
  expect found_in_steps(tapped + [(:b, :face(1)), supported])
    == [:step(4, :tapped_center_hole(m10, 0), 2)]
  expect found_in_steps(tapped + [(:b, :drill(10, 2)), (:b, :face(1)), supported])
    == [:step(5, :tapped_center_hole(m10, 1), 4)]
}

// Parts off 34 mm of a bar that's turned for some of that, faces its flange, and grips the flange.
fn flanged(turned: Dimension, facing: Action) -> List<Problem> {
  steps = numbered([
    grip_a,
    (:b, :turn(20, turned)),
    (:b, :part_off(34)),
    (:b, :grip(20, false)),
    (:a, facing),
    (:a, :grip(10, false)),
  ])

  step_problems(Review(Bar { ..rod, diameter: 30 }, steps, Limits {}))
}

test "a flange that's faced too short to grip is traced to the Face" {
  expect flanged(24, :face(8.5)) == [:step(5, :short_contact(0, 30, 1.5), 4)]
  expect flanged(24, :face(4)) == [:step(5, :short_contact(6, 30, none), 4)]
  expect flanged(24, :face(2.01)) == [:step(5, :short_contact(7.99, 30, none), 4)]
  expect flanged(24, :face_to(30)) == [:step(5, :short_contact(6, 30, none), 4)]
  expect flanged(24, :face(2)) == []
}

test "a flange that was too short to grip before it was faced is traced to the Turn" {
  expect flanged(28, :face(0.5)) == [:step(5, :short_contact(5.5, 30, none), 1)]
}

// These leave ridges of several lengths at end B, and shorten the bar from either end.
const shortening_cuts: List<(End, Action)> = [
  (:b, :face(1.5)),
  (:b, :face(4)),
  (:b, :face_to(59.5)),
  (:a, :face(34)),
  (:b, :groove(18, 10, 20)),
  (:b, :groove(18, 3, 10)),
  (:b, :turn(18, 6)),
  (:b, :part_off(32)),
]

test "a grip that had enough contact until a Face names that Face, and no other grip names one" {
  cuts = List.filled_by(3, _ => shortening_cuts[each(0..shortening_cuts.size)])
  grip = (End.b, Action.grip(each(10, 18.5, 36, 55), false))

  // Whether the grip would have enough after none of the cuts, after the first, and so on.
  has_enough = List.filled_by(4, count => {
    (last_contact(Review(rod, numbered([grip_a] + cuts[..count] + [grip]), Limits {})) else 0) >= 8
  })

  spoiler = has_enough.find_last_where(it => it)
  for problem in found_in_steps([grip_a] + cuts + [grip]) {
    :step(4, :short_contact(_, _, _) | :empty_jaws, cause) = problem else continue
    if spoiler is some(count) and is_face(cuts[count].1) {
      expect cause == count + 1
    } else if cause is some(index) {
      expect not is_face(cuts[index - 1].1)
    }
  }
}

fn is_face(action: Action) -> Bool { action is :face(_) | :face_to(_) }

import ./measure { Dimension, End, Span }
import ./plan { Action }
import ./samples { grip_a }
import ./shape { Shape }

// Runs steps on a bar, which is 70 mm long and 20 mm across unless one is given, and returns the
// last one's stage.
fn last_stage(steps: [(End, Action)], bar: Shape = Shape.bar(70, 20, 0)) -> Stage {
  var work = Work { shape: bar }
  var last: Stage? = none
  for (end, action) in steps {
    stage = perform(work, Step { id: 0, end, action }, Limits {})
    (work, last) = (stage.after, stage)
  }

  last else panic("there are no steps")
}

fn faults(steps: [(End, Action)]) -> List<Fault> { last_stage(steps).faults }

test "a cut needs a grip first" { expect faults([(:b, :face(1))]) == [:not_held] }

test "a tool may come to 3 mm from the jaws and no closer" (held: End) {
  grip = (held, Action.grip(25, false))
  free = held.other()
  expect faults([grip, (free, :turn(16, 42))]) == []
  expect faults([grip, (free, :turn(16, 42.01))]) == [:near_jaws(2.99)]
  expect faults([grip, (free, :groove(18, 40, 3))]) == [:near_jaws(2)]
  expect faults([grip, (free, :part_off(41))]) == [:near_jaws(2)]
}

test "the end that's in the chuck can't be cut" {
  expect faults([grip_a, (:a, :face(1))]) == [:near_jaws(-25)]
}

test "a cut is measured from its end as that stands" {
  stage = last_stage([grip_a, (:b, :face(2)), (:b, :turn(12, 10))])
  expect stage.tool == Cut { span: Span { from: 58, to: 68 }, side: :outside, diameter: 12 }
}

test "facing to a length takes what's beyond it off the step's own end" {
  from_b = last_stage([grip_a, (:b, :face(2)), (:b, :face_to(60))])
  expect from_b.faults == [] and from_b.after.shape.span() == Span { from: 0, to: 60 }
  from_a = last_stage([(:b, :grip(25, false)), (:a, :face(2)), (:a, :face_to(60))])
  expect from_a.faults == [] and from_a.after.shape.span() == Span { from: 10, to: 70 }
}

test "facing to a length needs a grip, keeps the jaws' clearance and has to take something" (
  held: End,
) {
  grip = (held, Action.grip(25, false))
  (free, bar) = (held.other(), Shape.bar(60, 20, 0))
  expect last_stage([(free, :face_to(59))], bar: bar).faults == [:not_held]
  expect last_stage([grip, (free, :face_to(28))], bar: bar).faults == []
  expect last_stage([grip, (free, :face_to(27.99))], bar: bar).faults == [:near_jaws(2.99)]
  expect last_stage([grip, (held, :face_to(59))], bar: bar).faults == [:near_jaws(-25)]
  expect last_stage([grip, (free, :face_to(60))], bar: bar).faults == [:cuts_air]
}

test "facing to more than the bar's length leaves it as it is, and comes no nearer the jaws" (
  held: End,
) {
  bar = Shape.bar(27, 20, 0)
  stage = last_stage([(held, :grip(25, false)), (held.other(), :face_to(28))], bar: bar)
  expect stage.faults == [:already_too_short(27, 28)] and stage.after.shape == bar
}

test "turning a long stretch thin is too much overhang" {
  expect faults([grip_a, (:b, :turn(10, 30))]) == []
  expect faults([grip_a, (:b, :turn(10, 31))]) == [:overhang(Span { from: 14, to: 45 }, 10, none)]
}

test "a cut that meets no metal is a mistake" {
  expect faults([grip_a, (:b, :turn(12, 20)), (:b, :groove(14, 5, 2))]) == [:cuts_air]
}

test "a piece that's parted off has to be gripped again" {
  parted = last_stage([grip_a, (:b, :part_off(30))])
  expect parted.faults == [] and parted.after.shape.span() == Span { from: 40, to: 70 }
  expect faults([grip_a, (:b, :part_off(30)), (:a, :face(1))]) == [:not_held]
  expect faults([grip_a, (:b, :part_off(30)), (:b, :grip(15, false)), (:a, :face(1))]) == []
}

test "parting to length keeps the piece that's in the chuck" {
  stage = last_stage([grip_a, (:a, :part_off(40)), (:b, :face(1))])
  expect stage.faults == [] and stage.after.shape.span() == Span { from: 0, to: 39 }
}

test "a hole and a groove must leave a wall between them, in either order" {
  groove = (End.b, Action.groove(12, 10, 2))
  expect faults([grip_a, groove, (:b, :drill(10, 20))]) == []
  expect faults([grip_a, groove, (:b, :drill(11, 20))]) == [:thin_wall(58, 0.5, none)]
  expect faults([grip_a, (:b, :drill(11, 20)), groove]) == [:thin_wall(58, 0.5, none)]
  expect faults([grip_a, groove, (:b, :drill(12, 20))])
    == [:drill_too_wide(12, 12), :severed(58, none)]
}

test "a drill is compared with the narrowest place that it passes, and with none beyond it" (
  held: End,
) {
  free = held.other()
  stepped: List<(End, Action)> = [
    (held, :grip(25, false)),
    (free, :turn(14, 20)),
    (free, :turn(12, 5)),
  ]
  expect faults(stepped + [(free, :drill(16, 30))]) == [:drill_too_wide(16, 12)]
  expect faults(stepped + [(free, :drill(12, 0.01))]) == [:drill_too_wide(12, 12)]
  expect faults(stepped + [(free, :drill(10, 30))]) == []
  expect faults([(held, :grip(25, false)), (free, :groove(12, 10, 2)), (free, :drill(16, 9))]) == []
}

test "the bottom of a wide hole mustn't come through a shoulder" {
  groove = (End.b, Action.groove(10, 10, 2))
  expect faults([grip_a, groove, (:b, :drill(16, 9))]) == []
  expect faults([grip_a, groove, (:b, :drill(16, 9.6))]) == [:thin_wall(60.4, 0.4, none)]
  expect faults([grip_a, groove, (:b, :drill(16, 10))]) == [:severed(60, none)]
}

test "the tailstock blocks facing, drilling and parting, but not turning" {
  supported: List<(End, Action)> = [grip_a, (:b, :drill(3, 4)), (:a, :grip(10, true))]
  expect faults(supported + [(:b, :turn(8, 50))]) == []
  for action in [Action.face(1), :face_to(69), :drill(4, 4), :part_off(20)] {
    expect faults(supported + [(:b, action)]) == [:tailstock_in_way]
  }
}

test "a cut mustn't take away the end that the tailstock sits in" {
  supported: List<(End, Action)> = [grip_a, (:b, :drill(10, 6)), (:a, :grip(25, true))]
  expect faults(supported + [(:b, :turn(12, 2))]) == []
  for cut in [(End.b, Action.turn(10, 2)), (:b, :groove(8, 0, 2)), (:a, :groove(10, 68, 5))] {
    expect faults(supported + [cut]) == [:tailstock_in_way]
  }
}

// The faults of a drill from the free end of a Ø60 × 20 pulley, which is 10 mm into the chuck.
fn bored(held: End, diameter: Dimension, depth: Dimension) -> List<Fault> {
  steps: List<(End, Action)> = [(held, :grip(10, false)), (held.other(), :drill(diameter, depth))]
  last_stage(steps, bar: Shape.bar(20, 60, 0)).faults
}

test "a drill from the free end may go near the jaws, between them and out of the back" (
  held: End,
) {
  expect bored(held, 12, each(7.01, 10, 15, 20, 30, 2000)) == []
}

test "a drill between the jaws has to leave a wall that they won't crush" (held: End) {
  expect bored(held, 56, 20) == []
  expect bored(held, 56.02, 20) == [:crushed_wall(1.99)]
}

test "a drill beyond the back of the jaws has to fit the spindle, even in the air" (held: End) {
  expect bored(held, 40, 35) == []
  expect bored(held, 40, 35.01) == [:drill_hits_spindle(40)]
  expect bored(held, 38, 36) == []
  expect bored(held, 38.01, 36) == [:drill_hits_spindle(38.01)]
}

test "a drill can't be wider than a stem that the jaws are closed on" {
  stemmed: List<(End, Action)> = [grip_a, (:b, :turn(14, 30)), (:b, :grip(29, false))]
  expect faults(stemmed + [(:a, :drill(10, 70))]) == []
  expect faults(stemmed + [(:a, :drill(14, 70))]).has(:drill_too_wide(14, 14))
}

test "a drill from the gripped end, or with the tailstock in, still has to keep clear" {
  expect faults([grip_a, (:a, :drill(6, 70))]) == [:near_jaws(-25)]
  supported: List<(End, Action)> = [grip_a, (:b, :drill(3, 4)), (:a, :grip(25, true))]
  expect faults(supported + [(:b, :drill(6, 50))]) == [:near_jaws(-5), :tailstock_in_way]
}

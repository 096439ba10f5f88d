import ./shape { Cut }

fn turned(shape: Shape, from: Mm, to: Mm, diameter: Mm) -> Shape {
  shape.without(Cut { span: Span { from, to }, side: :outside, diameter })
}

fn drilled(shape: Shape, from: Mm, to: Mm, diameter: Mm) -> Shape {
  shape.without(Cut { span: Span { from, to }, side: :inside, diameter })
}

fn faults(shape: Shape, end: End, depth: Mm, has_tailstock: Bool = false) -> List<Fault> {
  Hold.on(shape, end, depth, has_tailstock).faults(shape, Limits {})
}

test "a bar may stick out by three diameters and no more" (end: End) {
  bar = Shape.bar(80, 20, 0)
  expect faults(bar, end, 20) == []
  expect faults(bar, end, 19.99) == [:overhang(Span { from: 0, to: 60.01 }, 20, none)]
}

test "the shop's own overhang ratio is the one that counts" {
  bar = Shape.bar(80, 20, 0)
  expect Hold.on(bar, :a, 10, false).faults(bar, Limits { overhang_ratio: 3.5 }) == []
  expect Hold.on(bar, :a, 20, false).faults(bar, Limits { overhang_ratio: 2.9 }).size == 1
}

test "a neck outside the jaws carries all that's beyond it" {
  necked = turned(Shape.bar(80, 30, 0), 40, 43, 10)
  expect faults(necked, :a, 20) == [:overhang(Span { from: 20, to: 60 }, 10, none)]
  expect faults(necked, :a, 50) == [:overhang(Span { from: -10, to: 30 }, 10, none)]
  expect faults(necked, :a, 51) == []
  expect faults(necked, :b, 20) == [:overhang(Span { from: 17, to: 60 }, 10, none)]
}

test "a neck between the jaws carries the bar, unless they have the least contact in front of it" (
  end: End,
) {
  bar = Shape.bar(85, 30, 0)
  neck = bar.span().measured_from(end, 10, 25)
  spool = turned(bar, neck.from, neck.to, 9)
  expect faults(spool, end, 24.99) == [:overhang(Span { from: -14.99, to: 60.01 }, 9, none)]
  expect faults(spool, end, 25) == [:overhang(Span { from: -15, to: 60 }, 9, none)]
  expect faults(spool, end, 27) == [:overhang(Span { from: -17, to: 58 }, 9, none)]
  expect faults(spool, end, 32.99) == [:overhang(Span { from: -22.99, to: 52.01 }, 9, none)]
  expect faults(spool, end, 33) == []
  expect faults(turned(bar, neck.from, neck.to, 25), end, 25) == []
}

test "a short grip isn't also called overhang, for a neck that's behind all of it" {
  expect faults(turned(Shape.bar(70, 20, 0), 0, 20, 12), :a, 24) == [:short_contact(4, 20, none)]
}

test "the jaws touch only the widest metal between them" {
  collared = turned(Shape.bar(40, 30, 0), 5, 40, 16)
  expect faults(collared, :a, 20) == [:short_contact(5, 30, none)]
  expect faults(collared, :b, 20) == []
  expect Hold.on(collared, :b, 20, false).seat(collared, Limits {})
    == Seat { diameter: 16, contact: 20, held: collared.rings[1..], fins: [] }
}

test "two collars share the grip, and a groove between them doesn't count" {
  spool = turned(Shape.bar(40, 30, 0), 4, 16, 20)
  expect faults(spool, :a, 20) == []
  expect faults(spool, :a, 19.99) == [:short_contact(7.99, 30, none)]
}

// A Ø30 × 70 bar with these grooves, each given by its distances from one end and its diameter.
fn grooved(end: End, grooves: [(Mm, Mm, Mm)]) -> Shape {
  var shape = Shape.bar(70, 30, 0)
  for (near, far, diameter) in grooves {
    span = Span { from: 0, to: 70 }.measured_from(end, near, far)
    shape = turned(shape, span.from, span.to, diameter)
  }

  shape
}

test "the jaws stop on a fin, and get no contact from it or from what's narrower" (end: End) {
  expect faults(grooved(end, [(1.99, 70, 28)]), end, 25) == [:short_contact(0, 30, 1.99)]
  expect faults(grooved(end, [(2, 70, 28)]), end, 25) == [:short_contact(2, 30, none)]
  expect faults(grooved(end, [(1.99, 17, 28)]), end, 25) == []
  expect faults(grooved(end, [(1.99, 17.01, 28)]), end, 25) == [:short_contact(7.99, 30, 1.99)]
}

test "a ridge is measured whole, in front of the jaws and behind them" (end: End) {
  expect faults(grooved(end, [(7, 24, 28), (26, 30, 28)]), end, 25) == []
  expect faults(grooved(end, [(7, 24, 28), (25.99, 30, 28)]), end, 25)
    == [:short_contact(7, 30, 1.99)]
  expect faults(grooved(end, [(2, 19, 28)]), end, 26) == []
  expect faults(grooved(end, [(1.99, 19, 28)]), end, 26) == [:short_contact(7, 30, 1.99)]
}

test "a change of bore doesn't break a ridge" {
  var stepped = Shape.bar(40, 30, 0)
  for depth in 1..=10 { stepped = drilled(stepped, 0, Mm(depth), Mm(20 - depth)) }

  expect stepped.rings.size == 11 and faults(stepped, :a, 8) == []
}

test "fins in front of a neck don't support it, and are blamed if they would have" (end: End) {
  neck: (Mm, Mm, Mm) = (10, 13, 9)
  hanging = Span { from: -15, to: 45 }
  expect faults(grooved(end, [neck, (15, 19, 28)]), end, 25) == []
  expect faults(grooved(end, [neck, (14.99, 18.99, 28)]), end, 25) == [:overhang(hanging, 9, 1.99)]
  expect faults(grooved(end, [neck, (14.99, 19, 28)]), end, 25) == [:overhang(hanging, 9, none)]
}

test "the chuck has a range" {
  expect faults(Shape.bar(20, 4, 0), :a, 10) == []
  expect faults(Shape.bar(20, 3.9, 0), :a, 10) == [:too_thin_to_grip(3.9)]
  expect faults(Shape.bar(20, 80, 0), :a, 10) == []
  expect faults(Shape.bar(20, 81, 0), :a, 10) == [:too_wide_to_grip(81)]
}

test "a thin wall is crushed only if it's under the jaws" {
  cup = drilled(Shape.bar(40, 20, 0), 25, 40, 17)
  expect faults(cup, :b, 20) == [:crushed_wall(1.5)]
  expect faults(cup, :a, 25) == []
  expect faults(Shape.bar(40, 20, 16), :a, 20) == []
}

test "what's behind the jaws has to fit in the spindle" {
  expect faults(Shape.bar(100, 50, 0), :a, 25) == []
  expect faults(Shape.bar(100, 50, 0), :a, 26) == [:too_wide_for_spindle(50)]
  expect faults(Shape.bar(400, 20, 0), :b, 375) == []
  expect faults(Shape.bar(400, 20, 0), :b, 376) == [:too_long_for_spindle(351)]
}

test "a bar that's pushed past the jaws isn't held" {
  expect faults(Shape.bar(30, 20, 0), :a, 55) == [:empty_jaws]
  expect faults(Shape.bar(30, 20, 20), :a, 10) == [:empty_jaws]
}

test "the tailstock allows a longer bar, if the free end has a small hole" {
  bar = Shape.bar(200, 20, 0)
  expect faults(bar, :a, 20, has_tailstock: true) == [:no_center_hole]
  expect faults(drilled(bar, 195, 200, 3), :a, 20, has_tailstock: true) == []
  expect faults(drilled(bar, 195, 200, 3), :b, 20, has_tailstock: true) == [:no_center_hole]
  expect faults(drilled(bar, 195, 200, 13), :a, 20, has_tailstock: true) == [:no_center_hole]
}

test "a center hole may be in steps, and the largest is only measured at its mouth" (end: End) {
  bar = Shape.bar(200, 20, 0)
  holes: List<(Mm, Mm, Bool)> = [(12, 2, true), (12, 1.99, false), (12.01, 2, false)]
  for (mouth, pilot, is_good) in holes {
    near = bar.span().measured_from(end.other(), 0, 1)
    far = bar.span().measured_from(end.other(), 0, 2)
    shape = drilled(drilled(bar, near.from, near.to, mouth), far.from, far.to, pilot)
    expect faults(shape, end, 20, has_tailstock: true)
      == if is_good { [] } else { [:no_center_hole] }
  }
}

test "a hole is no deeper than the piece that it goes through" {
  expect has_center_hole(Shape.bar(2, 20, 5), :b, Limits {})
  expect not has_center_hole(Shape.bar(1.99, 20, 5), :b, Limits {})
}

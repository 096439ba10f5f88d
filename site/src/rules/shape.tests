fn ring(from: Mm, to: Mm, diameter: Mm, bore: Mm) -> Ring {
  Ring { span: Span { from, to }, diameter, bore }
}

fn cut(side: Side, from: Mm, to: Mm, diameter: Mm) -> Cut {
  Cut { span: Span { from, to }, side, diameter }
}

test "a groove and a hole leave rings on either side" {
  shape = Shape.bar(50, 20, 0).without(cut(:outside, 10, 13, 16)).without(cut(:inside, 30, 50, 8))
  expect shape.rings
    == [ring(0, 10, 20, 0), ring(10, 13, 16, 0), ring(13, 30, 20, 0), ring(30, 50, 20, 8)]
}

test "turning to a larger size, or drilling a smaller hole, puts nothing back" {
  tube = Shape.bar(50, 20, 10)
  for idle in [cut(:outside, 0, 30, 25), cut(:outside, 0, 30, 20), cut(:inside, 0, 30, 6)] {
    expect not tube.is_touched_by(idle)
    expect tube.without(idle) == tube
  }
}

test "a groove that meets the bore leaves two pieces" {
  shape = Shape.bar(50, 20, 10).without(cut(:outside, 10, 13, 10))
  expect shape.rings == [ring(0, 10, 20, 10), ring(13, 50, 20, 10)]
  expect shape.span() == Span { from: 0, to: 50 }
}

test "facing moves an end, and can leave nothing" {
  bar = Shape.bar(50, 20, 0)
  expect bar.without(Cut.through(Span { from: 0, to: 1.5 })).span() == Span { from: 1.5, to: 50 }
  expect bar.without(Cut.through(Span { from: -5, to: 50 })).rings.is_empty()
  expect Shape.bar(50, 20, 20).rings.is_empty()
}

test "the metal that a cut reaches leaves out the air that it crosses" {
  stepped = Shape.bar(50, 20, 6).without(cut(:outside, 40, 50, 12))
  expect stepped.reached_by(cut(:outside, 30, 50, 14)) == [ring(30, 40, 20, 14)]
  expect stepped.reached_by(cut(:inside, 35, 50, 14)) == [ring(35, 40, 14, 6), ring(40, 50, 12, 6)]
}

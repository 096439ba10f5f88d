import ./samples { m12, ring }

fn cut(side: Side, from: Mm, to: Mm, diameter: Mm) -> Cut {
  Cut { span: Span { from, to }, side, diameter }
}

test "a groove and a hole leave rings on either side" {
  shape = Shape.bar(50, 20, 0).without(cut(:outside, 10, 13, 16)).without(cut(:inside, 30, 50, 8))
  expect shape.rings
    == [ring(0, 10, 20, 0), ring(10, 13, 16, 0), ring(13, 30, 20, 0), ring(30, 50, 20, 8)]
}

test "turning to a larger size, or drilling a smaller hole, puts nothing back" {
  tube = Shape.bar(50, 20, 10)
  for idle in [cut(:outside, 0, 30, 25), cut(:outside, 0, 30, 20), cut(:inside, 0, 30, 6)] {
    expect not tube.is_touched_by(idle)
    expect tube.without(idle) == tube
  }
}

test "a groove that meets the bore leaves two pieces" {
  shape = Shape.bar(50, 20, 10).without(cut(:outside, 10, 13, 10))
  expect shape.rings == [ring(0, 10, 20, 10), ring(13, 50, 20, 10)]
  expect shape.span() == Span { from: 0, to: 50 }
}

test "facing moves an end, and can leave nothing" {
  bar = Shape.bar(50, 20, 0)
  expect bar.without(Cut.through(Span { from: 0, to: 1.5 })).span() == Span { from: 1.5, to: 50 }
  expect bar.without(Cut.through(Span { from: -5, to: 50 })).rings.is_empty()
  expect Shape.bar(50, 20, 20).rings.is_empty()
}

test "the metal that a cut reaches leaves out the air that it crosses" {
  stepped = Shape.bar(50, 20, 6).without(cut(:outside, 40, 50, 12))
  expect stepped.reached_by(cut(:outside, 30, 50, 14)) == [ring(30, 40, 20, 14)]
  expect stepped.reached_by(cut(:inside, 35, 50, 14)) == [ring(35, 40, 14, 6), ring(40, 50, 12, 6)]
}

const m6 = Thread { diameter: 6, pitch: 1 }

// A Ø12 × 50 tube, whose last 20 mm are threaded M12 and whose last 10 are also tapped M6.
fn insert() -> Shape {
  Shape.bar(50, 12, 5)
    .threaded(Threading { span: Span { from: 30, to: 50 }, side: :outside, size: m12 })
    .threaded(Threading { span: Span { from: 40, to: 60 }, side: :inside, size: m6 })
}

test "a thread changes no diameter, and isn't merged with plain metal" {
  expect merged(insert().rings) == [
    ring(0, 30, 12, 5),
    Ring { ..ring(30, 40, 12, 5), thread: m12 },
    Ring { ..ring(40, 50, 12, 5), thread: m12, tapped: m6 },
  ]
}

fn threads_after(side: Side, diameter: Mm) -> List<Thread?> {
  tip = insert().without(cut(side, 45, 50, diameter)).rings[3]
  [tip.thread, tip.tapped]
}

test "a thread stays until its whole depth is cut away" {
  expect threads_after(:outside, 9.82) == [m12, m6]
  expect threads_after(:outside, 9.81) == [none, m6]
  expect threads_after(:inside, 5.99) == [m12, m6]
  expect threads_after(:inside, 6) == [m12, none]
}

test "a finer thread doesn't replace one that's there" {
  fine = Thread { ..m12, pitch: 1 }
  shape =
    insert().threaded(Threading { span: Span { from: 20, to: 50 }, side: :outside, size: fine })
  expect shape.rings.map(it => it.thread) == [none, fine, m12, m12]
}

import ../rules/samples { ring }

const room = Box { x: 100.0, y: 0.0, width: 200.0, height: 100.0 }

test "a long bar fills the room's width, and a stubby one its height" {
  long = Frame.fit(Span { from: 0, to: 100 }, 20, :a, room)
  expect long.box(Span { from: 10, to: 30 }, 20)
    == Box { x: 120.0, y: 30.0, width: 40.0, height: 40.0 }
  stubby = Frame.fit(Span { from: 0, to: 10 }, 50, :a, room)
  expect stubby.box(stubby.span, 50) == Box { x: 190.0, y: 0.0, width: 20.0, height: 100.0 }
}

test "with end B on the left, the drawing is mirrored" {
  frame = Frame.fit(Span { from: 0, to: 100 }, 20, :b, room)
  expect frame.box(Span { from: 10, to: 30 }, 20).x == 240.0
  expect frame.walls([ring(10, 30, 20, 8)], :lower) == "M240.0 58.0H280.0V70.0H240.0Z"
}

test "a profile goes back to the axis between two holes" {
  frame = Frame.fit(Span { from: 0, to: 100 }, 20, :a, room)
  expect frame.profile([ring(0, 5, 8), ring(5, 10, 4), ring(90, 100, 6)], :upper)
    == "M100.0 50.0V42.0H110.0V46.0H120.0V50.0M280.0 50.0V44.0H300.0V50.0"
}

test "rings are joined only if they touch and are alike" {
  rings = [ring(0, 5, 20), ring(5, 9, 20), ring(9, 12, 20, 4), ring(14, 20, 20, 4)]
  expect merged(rings) == [ring(0, 9, 20), ring(9, 12, 20, 4), ring(14, 20, 20, 4)]
  expect outsides(rings) == [ring(0, 12, 20), ring(14, 20, 20)]
  expect bores(rings) == [ring(9, 12, 4), ring(14, 20, 4)]
}

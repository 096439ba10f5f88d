const tenfold = Frame {
  span: Span { from: 0, to: 60 },
  left: :a,
  start: 0.0,
  axis: 100.0,
  scale: 10.0,
}

const stretch = Teeth { span: Span { from: 0.5, to: 4 }, pitch: 2, root: 13.6, crest: 16 }

test "the teeth are a pitch apart, and go from the root to the crest" {
  edge = "L5.0 26.0L10.0 20.0L20.0 32.0L30.0 20.0L40.0 32.0"
  expect stretch.outline(tenfold, :upper) == "M5.0 32.0{edge}V32.0Z"
  expect stretch.gaps(tenfold, :upper) == "M5.0 20.0{edge}V20.0Z"
  expect stretch.turns(tenfold, :upper) == "M20.0 32.0L25.0 100.0"
}

test "a very fine thread is drawn with only as many teeth as can be seen" {
  fine = Teeth { ..stretch, span: tenfold.span, pitch: 0.01 }
  expect fine.turns(tenfold, :upper).bytes.count(it => it == 'M') == 99
}

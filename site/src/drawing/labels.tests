import ../rules/measure { Mm, Span }
import ../rules/samples { m12 }

// A row of rings of these lengths, drawn one unit to the millimeter in a room that's 300 wide.
fn places(lengths: [Int], threaded: Int? = none) -> List<F64> {
  rings = List.filled_by(lengths.size, i => {
    span = Span { from: Mm(lengths[..i].sum()), to: Mm(lengths[..i + 1].sum()) }
    thread = if i == threaded { m12 } else { none }
    Ring { span, diameter: Mm(10 + i), bore: 0, thread }
  })

  frame = Frame { span: Span { from: 0, to: 300 }, left: :a, start: 0.0, axis: 0.0, scale: 1.0 }
  place_labels(rings, frame, 300.0).map(label => label.x)
}

expect places([100, 200]) == [50.0, 200.0]
expect places([100, 2, 2]) == [50.0, 124.0, 198.0]
expect places([280, 10, 10]) == [115.0, 189.0, 263.0]
expect places([80, 1, 79, 70, 70]) == [40.0, 115.0, 189.0, 263.0]

// A thread's label is wider, and is the last to be left out.
expect places([100, 2, 2], threaded: 1) == [50.0, 139.5, 229.0]
expect places([80, 1, 79, 70, 70], threaded: 1) == [40.0, 129.5, 219.0]

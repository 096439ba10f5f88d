import ./limits { Limits }
import ./plan { Bar, Step }
import ./review { Review }

// These steps leave Ø20 for 10 mm, and then Ø12 for 15 mm with a Ø5 hole in its last 8.
fn compare(sections: List<Section>) -> List<Mismatch> {
  steps: List<Step> = [
    Step { id: 1, end: :a, action: :grip(25, false) },
    Step { id: 2, end: :b, action: :turn(12, 15) },
    Step { id: 3, end: :b, action: :drill(5, 8) },
    Step { id: 4, end: :b, action: :part_off(25) },
  ]

  plan = Plan { bar: Bar { material: :brass, diameter: 20, length: 70 }, steps, sections }
  mismatches(plan, Review(plan.bar, steps, Limits {}).final_shape())
}

const head = Section { length: 10, diameter: 20 }
const shank = Section { length: 7, diameter: 12 }
const tip = Section { length: 8, diameter: 12, bore: 5 }

test "a part matches however its sections are divided" {
  expect compare([head, shank, tip]) == []
  expect compare([Section { ..head, length: 4 }, Section { ..head, length: 6 }, shank, tip]) == []
}

test "a hundredth of a millimeter is a mismatch" {
  expect compare([head, Section { ..shank, diameter: 12.01 }, tip])
    == [:diameter(1, Span { from: 55, to: 62 }, 12)]
  expect compare([head, shank, Section { ..tip, bore: 4.99 }])
    == [:bore(2, Span { from: 62, to: 70 }, 5)]
}

test "a shoulder in the wrong place is found where it's wrong" {
  expect compare([Section { ..head, length: 12 }, Section { ..shank, length: 5 }, tip])
    == [:diameter(0, Span { from: 55, to: 57 }, 12)]
}

test "a part of the wrong length is lined up at the end that was worked first" {
  expect compare([Section { ..head, length: 9 }, shank, tip]) == [:length(25)]
  expect compare([]) == [:length(25)]
}

test "a part that's described from the wrong end doesn't match" {
  expect not compare([tip, shank, head]).is_empty()
}

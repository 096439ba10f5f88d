import ./fault { Fault }
import ./measure { End, Mm }
import ./plan { Action }

const bar = Bar { material: :brass, diameter: 20, length: 70 }
const grip = Step { id: 1, end: :a, action: :grip(25, false) }
const face = Step { id: 2, end: :b, action: :face(2) }
const turn = Step { id: 3, end: :b, action: :turn(14, 41) }
const drill = Step { id: 4, end: :b, action: :drill(6, 10) }

test "moving a step rechecks it and all that follow, which can change their results" {
  var review = Review(bar, [grip, drill, turn, face], Limits {})
  expect review.passes()
  expect review.update(bar, [grip, drill, face, turn], Limits {}) == 2
  expect review.stages.map(stage => stage.faults) == [[], [], [], [:near_jaws(2)]]
  expect not review.passes()
}

test "a new bar or new limits recheck every step" {
  var review = Review(bar, [grip, turn], Limits {})
  expect review.update(bar, [grip, turn], Limits {}) == 2
  expect review.update(bar, [grip, turn], Limits { jaw_clearance: 5 }) == 0
  expect review.stages[1].faults == [:near_jaws(4)]
  expect review.update(Bar { ..bar, length: 71 }, [grip, turn], Limits { jaw_clearance: 5 }) == 0
  expect review.passes()
}

// The model is a grid of cells, 1 mm long and 1 mm in diameter, that are rubbed out one by one.
type Small = Int where 1 <= it <= 24
type Kind = face | face_to | turn | groove | drill | part_off
data Pass { kind: Kind, end: End, size: Small, reach: Small, offset: Small }

fn Pass.step(self) -> Step {
  action: Action = match @kind {
    :face => :face(Mm(@reach))
    :face_to => :face_to(Mm(@reach + @offset))
    :turn => :turn(Mm(@size), Mm(@reach))
    :groove => :groove(Mm(@size), Mm(@offset), Mm(@reach))
    :drill => :drill(Mm(@size), Mm(@reach))
    :part_off => :part_off(Mm(@reach))
  }

  Step { id: 0, end: @end, action }
}

fn Pass.takes(self, distance: Int, diameter: Int, overall: Int) -> Bool {
  match @kind {
    :face => distance < @reach
    :face_to => distance < overall - (@reach + @offset)
    :turn => distance < @reach and diameter >= @size
    :groove => @offset <= distance < @offset + @reach and diameter >= @size
    :drill => distance < @reach and diameter < @size
    :part_off => distance >= @reach
  }
}

test "the shape after each step matches a grid of cells" (passes: List<Pass>) {
  review = Review(Bar { ..bar, length: 40 }, passes.map(pass => pass.step()), Limits {})
  grid = List.filled_by(40 * 20, i => (Int(i / 20), Int(i % 20)))
  var cells = copy grid
  for i, pass in passes {
    (first, last) = (cells.first()?.0 else 0, cells.last()?.0 else 0)
    cells.retain(((at, diameter)) => {
      not pass.takes(
        if pass.end == :a { at - first } else { last - at },
        diameter,
        last - first + 1,
      )
    })

    shape = review.shape_after(i + 1)
    expect grid.filter(((at, diameter)) => shape.has_metal(Mm(at), Mm(diameter))) == cells
  }
}

// The two ends are handled by separate lines of code and of the claims, which have to agree.
test "a plan that's worked from the other end has the same problems" (
  passes: List<(Pass, Small?)>,
  has_tailstock: Bool,
) {
  var steps: List<Step> = [Step { id: 0, end: :a, action: :grip(20, has_tailstock) }]
  for (pass, depth) in passes {
    steps.push(pass.step())
    if depth is some(half) {
      steps.push(Step { id: 0, end: pass.end, action: :grip(Mm(half * 2), has_tailstock) })
    }
  }

  mirrored = steps.map(step => Step { ..step, end: step.end.other() })
  expect placeless_faults(steps) == placeless_faults(mirrored)
}

// Where several places are at fault the one nearest end A is named, so the sizes aren't compared.
// Once the whole bar is gone it has no ends to measure from, and the step only has to be refused.
fn placeless_faults(steps: [Step]) -> List<List<Text>> {
  Review(Bar { ..bar, bore: 2 }, steps, Limits {}).stages.map(stage => {
    is_gone = stage.after.shape.rings.is_empty()
    if is_gone { expect not stage.faults.is_empty() }
    if is_gone { [] } else { stage.faults.map(fault => sizeless(fault)) }
  })
}

fn sizeless(fault: Fault) -> Text {
  match fault {
    :short_contact(_, _, some(_)) | :overhang(_, _, some(_)) => "{fault.name}, for a fin"
    :severed(_, some(_)) | :thin_wall(_, _, some(_)) => "{fault.name}, for a run-out"
    else => fault.name
  }
}

import ./examples { bolt, bushing, nozzle, numbered, shaft }
import ./limits { Limits }
import ./plan { Bar, Section }
import ./problems { problems }

fn suggestion(plan: Plan) -> Move? {
  review = Review(plan.bar, plan.steps, Limits {})
  suggest_move(plan, review, problems(plan, review)[0])
}

test "the nozzle's spout is turned once it's no longer needed for a grip" {
  expect suggestion(nozzle) == Move { from: 3, to: 7 }
  expect suggestion(Plan { ..nozzle, sections: [] }) == Move { from: 3, to: 7 }
}

test "a cut that has strayed past a grip goes back" {
  var plan = bushing
  plan.move_step(6, 4)
  expect suggestion(plan) == Move { from: 4, to: 6 }
}

test "whichever step is out of place, a move is offered only if every step then passes" {
  example = each(nozzle, bushing, shaft, bolt)
  var offered = 0
  for from in 0..example.steps.size {
    for to in 0..example.steps.size {
      var plan = copy example
      plan.move_step(from, to)
      move = suggestion(plan) else continue
      plan.move_step(move.from, move.to)
      expect Review(plan.bar, plan.steps, Limits {}).passes()
      offered += 1
    }
  }

  expect offered > 0
}

test "nothing is suggested for a size that's wrong" {
  var plan = bushing
  plan.steps[0].action = :grip(5, false)
  expect suggestion(plan) is none
}

test "a move isn't suggested if it would make a different part that isn't the one asked for" {
  bar = Bar { material: :steel, diameter: 20, length: 70 }
  steps = numbered([(:a, :grip(25, false)), (:b, :face(2)), (:b, :turn(14, 41))])
  expect suggestion(Plan { bar, steps }) is none

  sections: List<Section> = [
    Section { length: 29, diameter: 20 },
    Section { length: 39, diameter: 14 },
  ]
  expect suggestion(Plan { bar, steps, sections }) == Move { from: 2, to: 1 }
}

import ./examples
import ./samples { signed, submitted }

const bushing = Plan { ..examples.bushing, member: "Ada" }

test "only a clean plan becomes a card" {
  var desk = Desk()
  expect desk.submit(Plan { ..examples.nozzle, member: "Ada" }, Clock.now()) fails :not_clean
  expect desk.submit(examples.bushing, Clock.now()) fails :not_clean
  expect desk.submit(bushing, Clock.now()) == 1
  expect desk.submit(Plan { ..bushing, member: "Grace" }, Clock.now()) == 2
}

test "a plan waits only once, and can be submitted again after its decision" {
  var desk = submitted(bushing)
  expect desk.submit(bushing, Clock.now()) == 1
  desk.approve(1, signed("Sam"))
  expect desk.submit(bushing, Clock.now()) == 2
}

test "a decision is signed, and is final" {
  var desk = submitted(bushing)
  expect desk.approve(1, signed(" ")) fails :unsigned
  expect desk.approve(2, signed("Sam")) fails :no_such_card
  expect desk.send_back(1, signed("Sam")) fails :no_reason
  desk.send_back(1, signed("Sam", "Use the collet."))
  expect desk.approve(1, signed("Sam")) fails :already_decided
}

test "a card can't be approved while it breaks the present limits" {
  var desk = submitted(bushing)
  desk.limits.overhang_ratio = 1
  expect desk.approve(1, signed("Sam")) fails :not_clean
  desk.limits.overhang_ratio = 2
  desk.approve(1, signed("Sam"))
}

// The shop's limits and its job cards, which are kept in this browser.
import storage
import ./rules/desk { Desk, Signature }
import ./rules/limits { Limits }
import ./rules/plan { Plan }

live saved = storage.slot("desk", Desk())

pub live desk = @saved.value
pub live limits = @desk.limits
pub live is_unreadable = @saved.is_unreadable

// Each of these works on the newest saved desk, so a rule holds even against another tab.
pub fn submit(plan: Plan) -> Int {
  now = Clock.now()
  @saved.change(it => it.submit(plan, now))
}

pub fn approve(number: Int, signature: Signature) {
  @saved.change(it => it.approve(number, signature))
}

pub fn send_back(number: Int, signature: Signature) {
  @saved.change(it => it.send_back(number, signature))
}

pub fn change_limits(make_change: pure fn(edit Limits)) {
  @saved.change(it => make_change(edit it.limits))
}

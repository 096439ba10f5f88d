// The shop's limits and its job cards, which are kept in this browser.
import json
import storage
import ./rules/desk { Desk, Refusal, Signature }
import ./rules/limits { Limits }
import ./rules/plan { Plan }

live saved = storage.slot("desk", Desk())

pub live desk = @saved.value
pub live limits = @desk.limits
pub live is_unreadable = @saved.is_unreadable

// This works on the newest saved desk, so a rule holds even against another tab. It refuses one
// that can't be read, since saving would replace the shop's limits and cards, and end the warning.
fn change<R: Owned>(make_change: pure fn(edit Desk) -> R fails Refusal) -> R {
  @saved.read_again()
  if @saved.is_unreadable { fail Refusal.unreadable }
  @saved.change(make_change)
}

pub fn submit(plan: Plan) -> Int {
  now = Clock.now()
  change(it => it.submit(plan, now))
}

pub fn approve(number: Int, signature: Signature) { change(it => it.approve(number, signature)) }

pub fn send_back(number: Int, signature: Signature) {
  change(it => it.send_back(number, signature))
}

pub fn change_limits(make_change: pure fn(edit Limits)) {
  // The page already warns of a desk that can't be read, which is the only refusal here.
  change(it => make_change(edit it.limits)) catch _ {}
}

// What's saved instead is the last desk that this tab could read, or else an empty one.
pub fn replace_unreadable() {
  @saved.read_again()
  if not @saved.is_unreadable { return }

  // The slot won't save a value that it already has. If a write fails, the warning stays.
  is_copied = Storage.set(:local, "desk.unread", Storage.get(:local, "desk"))
  if is_copied { _ = Storage.set(:local, "desk", json.encode(@desk)) }
}

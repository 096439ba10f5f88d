// The steward's desk, where clean plans become job cards and wait for a decision.
import json { Json }
import ./limits { Limits }
import ./plan { Plan }
import ./problems { is_blank, is_clean, problems_under }

pub data Signature { steward: Text, note: Text, at: Moment }
pub type Verdict = waiting | approved(Signature) | returned(Signature)

// A card has its own copy of the plan, so later changes to the form don't reach it.
pub data Card { key number: Int, plan: Plan, submitted: Moment, verdict: Verdict = :waiting }

pub table Status | label: Str {
  waiting        | "Waiting"
  approved       | "Approved"
  returned       | "Sent back"
  lapsed         | "Outside the limits"
}

// A card that breaks the present limits mustn't look approved, whatever was decided before.
pub fn Card.status(self, limits: Limits) -> Status {
  claim if result is :waiting | :approved { is_clean(@plan, limits) }

  // Only the steward's approval gets that stamp, and a clean card shows just what was decided.
  claim (result == :approved) == (@verdict is :approved(_) and is_clean(@plan, limits))
  claim (result == :waiting) == (@verdict == :waiting and is_clean(@plan, limits))
  claim (result == :returned) == (@verdict is :returned(_))

  if @verdict is :returned(_) { return :returned }
  if not problems_under(@plan, limits).is_empty() { return :lapsed }
  if @verdict == :waiting { :waiting } else { :approved }
}

pub type Refusal = not_clean | no_such_card | already_decided | unsigned | no_reason | unreadable

// Other files can't write the cards, so these functions are the only ways to add or change one.
pub type Desk { pub limits: Limits, pub readonly cards: List<Card> }
  claim every i, card in @cards { card.number == i + 1 }
  claim every method { keeps_cards(old @cards, @cards) }

pub Desk is Json

pub fn Desk.new() -> Desk { Desk { limits: Limits {}, cards: [] } }

pub fn Desk.card(self, number: Int) -> Card? { @cards.first_where(card => card.number == number) }

pub fn Desk.waiting_card(self, plan: Plan) -> Card? {
  @cards.first_where(card => card.verdict == :waiting and card.plan == plan)
}

// Returns the card's number. Submitting a plan that's already waiting makes no second card.
pub fn Desk.submit(edit self, plan: Plan, now: Moment) -> Int {
  claim succeeds == is_clean(plan, old @limits)
  claim if fails { identical(self, old self) } else { is_clean(plan, @limits) }
  claim if succeeds {
    @cards[result - 1].plan == plan and @cards[result - 1].verdict == :waiting
  }

  claim @limits == old @limits and @cards[..old @cards.size] == old @cards
  claim @cards.size <= old @cards.size + if (old self).waiting_card(plan) is none { 1 } else { 0 }

  if not problems_under(plan, @limits).is_empty() { fail Refusal.not_clean }
  if @waiting_card(plan) is some(card) { return card.number }
  @cards.push(Card { number: @cards.size + 1, plan, submitted: now })
  @cards.size
}

// The limits may have changed since the card was made, so its plan is checked again.
pub fn Desk.approve(edit self, number: Int, signature: Signature) {
  claim succeeds
    == (may_decide(old self, number, signature)
      and is_clean((old @cards)[number - 1].plan, old @limits))
  claim if fails {
    identical(self, old self)
  } else {
    is_clean(@cards[number - 1].plan, @limits)
      and decides(old self, self, number, :approved(signature))
  }

  index = @undecided(number, signature)
  if not problems_under(@cards[index].plan, @limits).is_empty() { fail Refusal.not_clean }
  @cards[index].verdict = :approved(signature)
}

pub fn Desk.send_back(edit self, number: Int, signature: Signature) {
  claim succeeds == (may_decide(old self, number, signature) and not is_blank(signature.note))
  claim if fails {
    identical(self, old self)
  } else {
    decides(old self, self, number, :returned(signature))
  }

  index = @undecided(number, signature)
  if is_blank(signature.note) { fail Refusal.no_reason }
  @cards[index].verdict = :returned(signature)
}

fn Desk.undecided(self, number: Int, signature: Signature) -> Size {
  if not 1 <= number <= @cards.size { fail Refusal.no_such_card }
  if @cards[number - 1].verdict != :waiting { fail Refusal.already_decided }
  if is_blank(signature.steward) { fail Refusal.unsigned }
  number - 1
}

// No card is ever lost or given another plan, and a decision is final.
spec fn keeps_cards(before: [Card], after: [Card]) -> Bool {
  before.size <= after.size and every i, card in before {
    verdict = if card.verdict == :waiting { after[i].verdict } else { card.verdict }
    after[i] == Card { ..card, verdict }
  }
}

spec fn may_decide(desk: Desk, number: Int, signature: Signature) -> Bool {
  not is_blank(signature.steward)
    and desk.cards.any(card => card.number == number and card.verdict == :waiting)
}

// One card that was waiting gets a verdict, and nothing else changes.
spec fn decides(before: Desk, after: Desk, number: Int, verdict: Verdict) -> Bool {
  after.limits == before.limits
    and after.cards.size == before.cards.size
    and before.cards[number - 1].verdict == :waiting
    and every i, card in before.cards {
      after.cards[i] == if card.number == number { Card { ..card, verdict } } else { card }
    }
}

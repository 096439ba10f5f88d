// Where the steward approves a card or sends it back.
import ../rules/desk { Card, Refusal, Signature }
import ../shop

// The notes that are being written, by card number, so that one outlasts a look at another screen.
var notes = Map<Int, Text>()

pub view Decision(card: Card, is_clean: Bool) {
  live note = @notes.get(card.number) else ""
  var refusal: Refusal? = none

  // The name goes with this view, so that nobody else finds it filled in.
  var steward = ""

  // A browser may keep the whole page as it's left, to show again on Back.
  task forget_name_on_leaving {
    loop {
      await Window.wait_for(["pagehide"])
      @steward = ""
    }
  }

  fn decide(is_approved: Bool) {
    signature = Signature { steward: @steward.trim(), note: @note.trim(), at: Clock.now() }
    @refusal = none
    {
      if is_approved {
        shop.approve(card.number, signature)
      } else {
        shop.send_back(card.number, signature)
      }
    } catch reason {
      @refusal = reason
    }
  }

  <section class="decision stack" aria-label="Decision" tabindex="-1">
    match card.verdict {
      :waiting => {
        <h2>"For the steward"</h2>
        <p class="muted">
          "The form has checked the sizes. Speeds, tools and the member's experience are for you to judge."
        </p>
        <label>
          "Steward's name" <input maxlength="80" autocomplete="off" value={edit @steward}/>
        </label>
        <label>
          "Note"
          <textarea
            maxlength="600"
            rows="3"
            value={@note}
            on.input={@notes[card.number] = value}
          ></textarea>
        </label>
        if @refusal is some(reason) { <p class="alert danger" role="alert">{explain(reason)}</p> }
        <div class="row">
          <button class="primary" disabled={not is_clean} on.click={decide(true)}>"Approve"</button>
          <button on.click={decide(false)}>"Send back"</button>
        </div>
      }
      :approved(_) => <p role="status">
        if is_clean {
          "This job may go on the lathe, exactly as the card has it."
        } else {
          "The limits have changed since this was approved, so it needs a new plan."
        }
      </p>
      :returned(_) => <p role="status">
        "Copy this plan to the form, change it, and submit it again."
      </p>
    }
  </section>
}

table explain(refusal: Refusal) -> Str {
  :unsigned        => "Sign the decision with your name."
  :no_reason       => "Say in the note what has to change."
  :not_clean       => "This plan doesn't pass the shop's present limits."
  :already_decided => "This card has already been decided."
  :no_such_card    => "This card is no longer here."
  :unreadable      => "The saved cards can't be read. See Shop limits."
}

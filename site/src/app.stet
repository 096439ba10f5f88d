// A form that follows a bar through each planned cut on the shop's lathe. These are its screens.
import calls { CallError }
import ./layout { Layout }
import ./planner/planner
import ./steward/card
import ./steward/cards
import ./steward/shop_limits

view NotFound(error: CallError) at else in Layout {
  <main class="flow narrow"><h1>{error.message}</h1><p><a href="/">"Plan a job"</a></p></main>
}

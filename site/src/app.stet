// A form that follows a bar through each planned cut on the shop's lathe. These are its screens.
import calls { CallError }
import widgets/dialog
import ./draft
import ./invalid_sizes { page_has_invalid_size }
import ./layout { Layout }
import ./planner/planner
import ./shop
import ./steward/card
import ./steward/cards
import ./steward/shop_limits

// No handler submits or downloads a plan unless it has looked at the fields, and found none that's
// invalid.
claim before shop.submit(_) { page_has_invalid_size returned false }
claim before Files.download(_) { page_has_invalid_size returned false }

// Saved limits and cards that can't be read are only given up once someone has agreed to that.
// Every other save of them goes through shop.change, which leaves such text alone.
claim before shop.replace_unreadable() { dialog.confirm returned true }
claim never uses Storage.set except [shop.change, shop.replace_unreadable, draft.keep]

view NotFound(error: CallError) at else in Layout {
  <main class="flow narrow"><h1>{error.message}</h1><p><a href="/">"Plan a job"</a></p></main>
}

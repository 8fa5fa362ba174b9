// Confirms a sale by the booth's name and the buyer's, and makes it.
import widgets/dialog
import widgets/toasts
import ../../share/booth { Booth }
import ../../src/people { Exhibitor }
import ../../src/sales

pub data Offer { booth: Booth, buyer: Exhibitor }

// `dialog.confirm` would close along with the field that asked, if a colleague sold the booth
// meanwhile. This stays, so that the seller is told why theirs is refused.
pub view SaleDialog(hall_id: Str, offer: Offer, on.sold, on.close) {
  live title = "Sell {offer.booth.label()} to {offer.buyer.name}?"

  fn sell() {
    await Server.sales.sell(hall_id, offer.booth, offer.buyer.id)
    toasts.show("{offer.booth.label()} is sold to {offer.buyer.name}", kind: :success)
    await on.sold()
  }

  <dialog.AlertDialog aria-label={@title} on.close={on.close()}>
    <form on.submit={await sell()}>
      <h2>{@title}</h2>
      // Anyone may join under any name, so this gives their address too.
      <p class="muted">
        "It's theirs at once, and they're mailed at {offer.buyer.email}. Taking it back needs a revision."
      </p>
      <footer>
        <button type="button" on.click={on.close()}>"Cancel"</button>
        <button class="primary">"Sell"</button>
      </footer>
    </form>
  </dialog.AlertDialog>
}

// The suppliers' offers, and which of them to buy.
import ../state
import ./add_offer { AddOffer }
import ./offer_list { OfferList }

pub view Buying() {
  <section id="buying" class="buying panel" tabindex="-1">
    <h2>"What should we buy?"</h2>
    <p class="muted">
      "Enter the uptimes that suppliers offer, and their prices. One offer at most is bought for a part, and a shared part is paid for once."
    </p>
    if not state.plan.offers.is_empty() { <OfferList/> }
    <AddOffer/>
  </section>
}

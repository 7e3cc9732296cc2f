// The suppliers' offers, and which of them to buy.
import ../choices
import ../offer_figures
import ../rules/minutes
import ../rules/offer_appraisal { Answer }
import ../rules/offers { Offer }
import ../rules/percent { Percent }
import ../rules/price
import ../rules/report { Report }
import ../state
import ./add_offer { AddOffer }
import ./offer_list { OfferList }

pub view OfferPanel() {
  <section id="buying" class="buying panel" tabindex="-1">
    <h2>"What should we buy?"</h2>
    <p class="muted">
      "Enter the uptimes that suppliers offer, and their prices. One offer at most is bought for a part, and a shared part is paid for once."
    </p>
    if not state.plan.offers.is_empty() { <OfferList/> }
    <AddOffer/>
    if offer_figures.has_figures {
      <div class="sets">
        <Cheapest/>
        if state.outlook is :ready(today) { <Trial today={today}/> }
      </div>
    } else if not state.plan.offers.is_empty() {
      <p class="no-figures muted">
        if state.outlook is :too_tangled {
          "The plan is too tangled to work out what these offers would do."
        } else {
          "These offers will get their figures when the plan is finished."
        }
      </p>
    }
  </section>
}

view Cheapest() {
  live set: List<Offer> = if offer_figures.appraisal?.answer is some(:cheapest(found, _)) {
    found
  } else {
    []
  }

  <div class="cheapest">
    <header>
      <h3 class="eyebrow">"The cheapest set"</h3>
      <button class="small" disabled={@set.is_empty()} on.click={choices.tick_only(@set)}>
        "Tick the cheapest"
      </button>
    </header>
    <p role="status"><BestBuy/></p>
    if not @set.is_empty() {
      <ul>
        for offer in @set {
          part = state.plan.part(offer.part)
          <li>"{part.name} at {percent.show(offer.uptime)}, for {price.show(offer.price)}"</li>
        }
      </ul>
    }
  </div>
}

view Trial(today: Report) {
  live set = state.plan.offers.filter(offer => choices.ticked.has(offer.id))
  live tried: Report? = if offer_figures.trial is some(:ready(found)) { found } else { none }

  <div class="trial">
    <header>
      <h3 class="eyebrow">"The ticked set"</h3>
      <button
        class="small primary"
        disabled={@set.is_empty()}
        on.click={state.change(:buy(choices.ticked))}
      >
        "Apply"
      </button>
    </header>
    <p
      role="status"
      class.success={@tried?.is_kept == true}
      class.danger={@tried?.is_kept == false}
    >
      match @tried {
        some(it) if it.is_kept => "This set would keep {percent.show(it.promise)}."
        some(it) => "This set wouldn't keep {percent.show(it.promise)}."
        none if @set.is_empty() => <span class="invitation muted">
          "Tick offers to try them together. The plan only changes when you apply them."
        </span>
        none => "Working out this set's downtime…"
      }
    </p>
    if not @set.is_empty() {
      <dl>
        <div><dt>"Price a month"</dt><dd>{price.show(offers.total_price(@set))}</dd></div>
        <div>
          <dt>"Downtime with it"</dt>
          <dd>
            if @tried is some(it) { {minutes.show(it.downtime)} } else { "…" }
          </dd>
        </div>
        <div><dt>"Downtime today"</dt><dd>{minutes.show(today.downtime)}</dd></div>
      </dl>
    }
  </div>
}

// The answer in a sentence, which is also shown under the headline.
pub view BestBuy() {
  match offer_figures.appraisal {
    some(found) => "{wording(found.answer, state.plan.promise)}"
    none => "Working out the cheapest set of offers…"
  }
}

fn wording(answer: Answer, promise: Percent) -> Text {
  match answer {
    :kept_already => "The promise is kept without any offer."
    :cheapest(set, downtime) => "The cheapest way to keep {percent.show(promise)} costs {price.show(offers.total_price(set))} a month, and leaves {minutes.show(downtime)} of downtime."
    :out_of_reach(downtime, availability) => "No set of these offers keeps {percent.show(promise)}. At best they leave {minutes.show(downtime)} of downtime, and we could promise {percent.show(availability)}."
  }
}

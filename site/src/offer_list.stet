// The tasks that teammates have offered to the user.
import calls
import ../../src/offers { ReceivedOffer }

pub view OfferList(received: [ReceivedOffer]) {
  <div class="stack offers">
    <h2>"Offered to you"</h2>
    for offer in received key offer.card.id { <OfferCard offer={offer}/> }
  </div>
}

view OfferCard(offer: ReceivedOffer) {
  live decision = calls.deciding_on(offer.version)

  <article class="card row offer">
    <hgroup>
      <h3>{offer.card.title}</h3>
      if not offer.card.note.is_blank() { <p>{offer.card.note}</p> }
      <p>"Offered by {offer.offerer.name}"</p>
    </hgroup>
    <div class="row end">
      <button
        class="small"
        aria-label="Accept {offer.card.title}"
        on.click={await Server.offers.accept(@decision.seen)}
      >
        "Accept"
      </button>
      <button
        class="ghost small"
        aria-label="Decline {offer.card.title}"
        on.click={await Server.offers.decline(@decision.seen)}
      >
        "Decline"
      </button>
    </div>
  </article>
}

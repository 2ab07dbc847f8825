// The stand-ins who would save a stranded contract.
import widgets/toasts
import ../../share/days
import ../../src/contracts { SavedContract }
import ../../src/offers { Offer }
import ./parts { FormDialog, Nameplate }

pub view OffersDialog(contract: SavedContract, on.close) {
  live advice = Server.offers.list(contract.id)

  action choose(offer: Offer) {
    skip if running

    await Server.offers.choose(contract.id, offer.stand_in.id, offer.holder.id, offer.day)
    toasts.show("Appointed {described(offer)}.", kind: :success)
    await on.close()
  }

  <FormDialog title="Stand-ins for {contract.details.title}" on.close={on.close()}>
    <div class="stack">
      if @advice is some(given) {
        if given.offers.first() is some(first) {
          <p>
            "Any one of these would let it be signed on "
            <strong>{days.label(first.day)}</strong> "."
          </p>
          <p class="alert warning">
            "The stand-in gets all of the colleague's authority for that day, and not just for this contract."
          </p>
          <ul class="list offers">
            for offer in given.offers key "{offer.stand_in.id} {offer.holder.id} {offer.day}" {
              <OfferRow offer={offer} on.choose={choose(offer)}/>
            }
          </ul>
        } else if given.is_stranded {
          <p>"No single appointment would do, on any of its days left."</p>
        } else {
          <p>"It's no longer stranded."</p>
        }
      }
      <div><button on.click={on.close()}>"Close"</button></div>
    </div>
  </FormDialog>
}

view OfferRow(offer: Offer, on.choose) {
  <li>
    <Nameplate name={offer.stand_in.name}>
      "For {offer.holder.name}, as {offer.holder.title}"
    </Nameplate>
    <button class="small" aria-label="Appoint {described(offer)}" on.click={on.choose()}>
      "Appoint"
    </button>
  </li>
}

fn described(offer: Offer) -> Text {
  "{offer.stand_in.name} for {offer.holder.name} on {days.label(offer.day)}"
}

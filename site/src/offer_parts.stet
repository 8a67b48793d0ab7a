// Offering a booked day to a colleague, and answering an offer.
import calls
import time { Date }
import widgets/dialog
import widgets/toasts
import ../../src/offers { OpenOffer }
import ../../src/stand_ins { Favor }
import ./dates

pub view ReceivedOffer(offer: OpenOffer, today: Date) {
  live decision = calls.deciding_on(offer)
  live shift = Text("{offer.duty} on {dates.day_as_of(offer.date, today)}")

  <article class="card stack question offer">
    <hgroup>
      <h3>"Can you take over {@shift}?"</h3>
      <p>"{offer.stand_in} is booked for it, and is offering it to you."</p>
    </hgroup>
    <div class="row">
      <button
        class="primary"
        aria-label="Accept {@shift}"
        on.click={await Server.offers.accept(@decision.seen)}
      >
        "Accept"
      </button>
      <button aria-label="Decline {@shift}" on.click={await Server.offers.decline(@decision.seen)}>
        "Decline"
      </button>
      <small class="muted">"A yes is final at once."</small>
    </div>
  </article>
}

pub view MadeOffer(offer: OpenOffer, today: Date) {
  live decision = calls.deciding_on(offer)
  live day = dates.day_as_of(offer.date, today)

  <li class="offer">
    <div>"{offer.duty} on {@day}"<small>"Offered to {offer.colleague}"</small></div>
    <button
      class="small"
      aria-label="Take back {offer.duty} on {@day}"
      on.click={await Server.offers.take_back(@decision.seen)}
    >
      "Take back"
    </button>
    <span class="badge warning">"Offered"</span>
  </li>
}

// `days` are those of the favor that aren't on offer yet.
pub view OfferDialog(favor: Favor, days: List<Date>, today: Date, on.close) {
  var chosen: Date? = days.first()

  <dialog.Dialog aria-label="Offer a day" on.close={on.close()}>
    <h2>"Offer a day of {favor.duty}"</h2>
    <form
      on.submit={
        date = @chosen else return
        // allow(unchecked-edit): This adds an offer, and is refused if the day already has one.
        await Server.offers.make(date, favor.duty_id, form)
        toasts.show("Your offer has been sent.", kind: :success)
        on.close()
      }
    >
      <p class="muted">"You stay booked until your colleague accepts."</p>
      <label>
        "Day"
        <select value={edit @chosen} required>
          for date in days key date {
            <option value="{date}">{dates.day_as_of(date, today)}</option>
          }
        </select>
      </label>
      if @chosen is some(date) and days.has(date) {
        <ColleagueField date={date} duty_id={favor.duty_id}/>
      }
      <footer>
        <button type="button" on.click={on.close()}>"Cancel"</button>
        <button class="primary">"Offer"</button>
      </footer>
    </form>
  </dialog.Dialog>
}

view ColleagueField(date: Date, duty_id: Text) {
  live takers = Server.offers.takers(date, duty_id)

  <div class="field-group">
    <label>
      "Colleague"
      <select name="colleague_id" required>
        <option value="">"Choose someone"</option>
        for taker in @takers else [] { <option value={taker.id}>{taker.name}</option> }
      </select>
    </label>
    <small class="muted">
      if @takers?.is_empty() == true {
        "Nobody else who is trained for it is free that day."
      } else {
        "These are trained for it, and free that day."
      }
    </small>
  </div>
}

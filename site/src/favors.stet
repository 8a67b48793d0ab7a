// What someone has been asked to cover, and what they've said.
import calls
import locale
import time { Date }
import ../../src/offers { OpenOffer }
import ../../src/stand_ins { Answer, Favor }
import ./dates
import ./offer_parts { OfferDialog }

fn reason_for(favor: Favor) -> Text {
  if favor.depends_on.is_empty() {
    return "{favor.holder} usually does this, and won't be able to."
  }

  hopefuls = locale.list(favor.depends_on)
  if favor.depends_on.has(favor.holder) { return "{hopefuls} would like time off." }
  "{hopefuls} would like time off, which would leave {favor.holder}'s usual duty open."
}

pub view Question(favor: Favor, today: Date) {
  live decision = calls.deciding_on(favor)
  var unticked: List<Date> = []
  live ticked = favor.dates.filter(date => not @unticked.has(date))
  live extent = if @ticked.size == favor.dates.size {
    Text("")
  } else {
    " {@ticked.size.with_noun("day", "days")}"
  }

  fn answer(given: Answer) {
    await Server.stand_ins.answer(@decision.seen, @ticked, given)
    @unticked = []
  }

  <article class="card stack question">
    <hgroup><h3>"Can you cover {favor.duty}?"</h3><p>{reason_for(favor)}</p></hgroup>
    <div class="chips" role="group" aria-label="Days to answer for">
      for date in favor.dates key date {
        <label class="tick">
          <input
            type="checkbox"
            checked={not @unticked.has(date)}
            on.change={
              if checked { @unticked.retain(it => it != date) } else { @unticked.push(date) }
            }
          />
          {dates.day_as_of(date, today)}
        </label>
      }
    </div>
    <div class="row">
      <button class="primary" disabled={@ticked.is_empty()} on.click={await answer(:accept)}>
        "Accept{@extent}"
      </button>
      <button disabled={@ticked.is_empty()} on.click={await answer(:decline)}>
        "Decline{@extent}"
      </button>
      <small class="muted">
        if favor.may_be_final {
          "A yes may be final at once."
        } else {
          "You can back out until it's approved, or another absence relies on you."
        }
      </small>
    </div>
  </article>
}

pub view AnsweredFavor(favor: Favor, offers_made: List<OpenOffer>, today: Date) {
  live decision = calls.deciding_on(favor)
  live unoffered = favor.dates.filter(date => not offers_made.any(it => it.date == date))
  var is_offering = false

  fn answer(given: Answer) {
    await Server.stand_ins.answer(@decision.seen, favor.dates, given)
  }

  <li>
    <div>
      {favor.duty}
      <small class="when">{dates.runs(favor.dates, today)}</small>
      if favor.reply is :accepted and favor.depends_on.is_empty() {
        <small>"Once your duty is taken over"</small>
      } else if favor.reply is :accepted {
        <small>"For {locale.list(favor.depends_on, :disjunction)}"</small>
      }
    </div>
    match favor.reply {
      :booked => {
        if not @unoffered.is_empty() {
          <button
            class="small"
            aria-label="Offer a day of {favor.duty}"
            on.click={@is_offering = true}
          >
            "Offer a day"
          </button>
        }
        <span class="badge success">"Confirmed"</span>
      }
      :declined => {
        <button class="small" on.click={await answer(:reconsider)}>"I'm free after all"</button>
        <span class="badge">"Declined"</span>
      }
      else => {
        <button class="small" on.click={await answer(:decline)}>"Back out"</button>
        <span class="badge warning">
          if favor.depends_on.is_empty() { "On hold" } else { "If approved" }
        </span>
      }
    }
    if @is_offering {
      <OfferDialog favor={favor} days={@unoffered} today={today} on.close={@is_offering = false}/>
    }
  </li>
}

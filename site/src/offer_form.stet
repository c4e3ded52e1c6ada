// The form in which a broker picks dates and a yacht for two trips.
import ../../share/passages { Route }
import ../../share/schedules { Schedule }
import ../../src/pairing { Offer }
import ../../src/proposals { Choice, Choices }
import ./itinerary { Itinerary }

// It starts on `current` if that's still possible, and otherwise on the best choice. What's picked
// never changes by itself: if someone else takes it, the broker has to pick again.
pub view OfferForm(
  route: Route,
  outbound: Str,
  homeward: Str,
  choices: Choices,
  current: Offer? = none,
  send_label: Str,
  on.send: Offer,
  on.cancel,
) {
  var picked = if is_possible(current, choices) {
    current
  } else {
    choices.free.first().map(it => best_offer(it, ""))
  }

  live choice = choices.free.first_where(it => it.schedule == @picked?.schedule)

  <form on.submit={await on.send(@picked else return)}>
    if not choices.has_dates {
      <p class="alert warning">"No dates suit both parties."</p>
    } else if choices.free.is_empty() {
      <p class="alert warning">"No yacht is free on any dates that suit both parties."</p>
    } else {
      <Options legend="Start dates">
        for option in choices.free key option.schedule.both_starts() {
          <Option
            name="dates"
            title={option.schedule.both_starts()}
            detail={waiting_time(option.schedule)}
            is_picked={option.schedule == @picked?.schedule}
            on.pick={@picked = best_offer(option, @picked?.yacht_id else "")}
          />
        }
      </Options>
    }
    if @choice is some(choice) {
      <Options legend="Yacht">
        for free in choice.yachts {
          <Option
            name="yacht"
            title={free.yacht.name}
            detail={free.yacht.summary()}
            is_picked={free.id == @picked?.yacht_id}
            on.pick={@picked = Offer { yacht_id: free.id, schedule: choice.schedule }}
          />
        }
      </Options>
      <Itinerary route={route} schedule={choice.schedule} outbound={outbound} homeward={homeward}/>
    }
    <footer>
      <button type="button" on.click={on.cancel()}>"Cancel"</button>
      <button class="primary" disabled={not is_possible(@picked, choices) or @picked == current}>
        {send_label}
      </button>
    </footer>
  </form>
}

view Options(legend: Str, children: view()) {
  <fieldset>
    <legend>{legend}</legend>
    <div class="options">children()</div>
  </fieldset>
}

view Option(name: HtmlName, title: Str, detail: Str, is_picked: Bool, on.pick) {
  <label>
    <input type="radio" name={name} aria-label={title} checked={is_picked} on.change={on.pick()}/>
    <span><strong>{title}</strong><small>{detail}</small></span>
  </label>
}

fn is_possible(wanted: Offer?, choices: Choices) -> Bool {
  offer = wanted else return false
  choices.free.any(
    it => it.schedule == offer.schedule and it.yachts.any(free => free.id == offer.yacht_id)
  )
}

// Keeps the yacht that's preferred if she's free. The server lists no choice without a yacht.
fn best_offer(choice: Choice, preferred_id: Str) -> Offer {
  free = choice.yachts.first_where(it => it.id == preferred_id) else choice.yachts[0]
  Offer { yacht_id: free.id, schedule: choice.schedule }
}

fn waiting_time(schedule: Schedule) -> Text {
  if schedule.days_idle() == 0 { return "Straight after cleaning" }
  "Waits {schedule.days_idle().with_noun("day", "days")} in port"
}

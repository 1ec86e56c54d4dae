// A card for each crew, where its porters, stretch and load are set.
import icons { Icon }
import ../play/crew { Crew }
import ../play/errands { Holdup }
import ../play/game { ticks_a_minute }
import ../play/orders
import ../play/routes
import ../rules/places { daylight }
import ../session
import ../words
import ./crew_settings { CargoMenu, LoadSlider, StretchSlider }
import ./order_button { OrderButton }

pub view Crews() {
  crews = session.company.crews
  end_of_relay = crews.map(crew => crew.reach()).max() else daylight

  <div class="stack" tabindex="-1">
    for crew in crews { <CrewCard crew={crew}/> }
    if orders.new_crew(session.company, end_of_relay) is some(next) {
      <OrderButton order={:form_crew(next)}>"Form a crew at {words.place(next.top)}"</OrderButton>
    }
    spare = session.company.headcount(none)
    if spare > 0 {
      <p class="muted">
        "You have {spare.with_noun("spare porter", "spare porters")}, free to any crew."
      </p>
    } else if session.company.stair.porters.size >= orders.most_porters {
      <p class="muted">
        "You've hired the whole village. Release a porter to move her to another crew."
      </p>
    }
  </div>
}

table status(holdup: Holdup) -> Str {
  :no_hands => "Flat out"
  :no_food  => "Waiting for food"
  :no_work  => "Time to spare"
}

view CrewCard(crew: Crew) {
  name = crew.name()
  headcount = session.company.headcount(crew.team)
  holdup = session.next_minute.holdup(:crew(crew.team))

  <article class="crew" data-team={crew.team.name} aria-label={name}>
    <header>
      <h3>{name}</h3>
      if session.is_drafting {
        <span class="holdup">"As planned"</span>
      } else {
        <span class="holdup" data-holdup={holdup.name}>
          if headcount == 0 { "Nobody in it" } else { "{status(holdup)}" }
        </span>
      }
      <button
        class="ghost icon small"
        aria-label="Disband the {name}"
        data-tip="Disband"
        on.click={session.give(:disband_crew(crew.team))}
      >
        <Icon name={icons.x}/>
      </button>
    </header>
    <div class="setting">
      <span class="headcount">{headcount.with_noun("porter", "porters")}</span>
      <div class="hiring">
        <OrderButton
          order={:release_porter(crew.team)}
          aria-label="Release a porter from the {name}"
        >
          "Release"
        </OrderButton>
        <OrderButton order={:add_porter(crew.team)} aria-label="Add a porter to the {name}">
          "Add"
        </OrderButton>
      </div>
    </div>
    <StretchSlider crew={crew}/>
    <LoadSlider crew={crew}/>
    <CargoMenu crew={crew}/>
    <Capacity crew={crew}/>
  </article>
}

view Capacity(crew: Crew) {
  reach = crew.reach()
  porter_ticks = session.company.headcount(crew.team) * ticks_a_minute
  trips = F64(porter_ticks) / F64(routes.round_trip_ticks(session.company, crew))

  <p class="capacity">
    "A trip eats " <b>{crew.round_trip_rations(reach)}</b> " rations, can leave "
    <b>{crew.delivery(reach)}</b> " and lifts " <b>{crew.room(reach)}</b> " in treasure. "
    "Loaded both ways, that's "
    <b>{(trips * F64(crew.delivery(reach))).to_fixed(0)}</b>
    " down and "
    <b>{(trips * F64(crew.room(reach))).to_fixed(0)}</b> " up a minute."
  </p>
  if reach < crew.bottom {
    <p class="caution">
      "A load of {crew.load} only feeds them to {words.place(reach)} and back, so they turn there."
    </p>
  }
}

// A card for each crew, where its porters, stretch and load are set.
import icons { Icon }
import widgets/range_slider { Range }
import ../play/crew { Cargo, Crew, Load, lightest_load }
import ../play/errands { Holdup }
import ../play/game { ticks_a_minute }
import ../play/orders
import ../play/routes
import ../rules/gear
import ../rules/places { daylight, hoard }
import ../session
import ../words
import ./order_button { OrderButton }
import ./slider_row { SliderRow }

pub view Crews() {
  crews = session.company.crews
  end_of_relay = crews.map(crew => crew.reach()).max() else daylight

  <div class="stack" tabindex="-1">
    for crew in crews { <CrewCard crew={crew}/> }
    if orders.new_crew(session.company, end_of_relay) is some(next) {
      <OrderButton order={:form_crew(next)}>"Form a crew at {words.place(next.top)}"</OrderButton>
    }
    spare = session.company.headcount(none)
    if spare > 0 {
      <p class="muted">
        "You have {spare.with_noun("spare porter", "spare porters")}, free to any crew."
      </p>
    } else if session.company.stair.porters.size >= orders.most_porters {
      <p class="muted">
        "You've hired the whole village. Release a porter to move her to another crew."
      </p>
    }
  </div>
}

table status(holdup: Holdup) -> Str {
  :no_hands => "Flat out"
  :no_food  => "Waiting for food"
  :no_work  => "Time to spare"
}

view CrewCard(crew: Crew) {
  name = crew.name()
  headcount = session.company.headcount(crew.team)
  holdup = session.next_minute.holdup(:crew(crew.team))

  <article class="crew" data-team={crew.team.name} aria-label={name}>
    <header>
      <h3>{name}</h3>
      if session.is_drafting {
        <span class="holdup">"As planned"</span>
      } else {
        <span class="holdup" data-holdup={holdup.name}>
          if headcount == 0 { "Nobody in it" } else { "{status(holdup)}" }
        </span>
      }
      <button
        class="ghost icon small"
        aria-label="Disband the {name}"
        data-tip="Disband"
        on.click={session.give(:disband_crew(crew.team))}
      >
        <Icon name={icons.x}/>
      </button>
    </header>
    <div class="setting">
      <span class="headcount">{headcount.with_noun("porter", "porters")}</span>
      <div class="hiring">
        <OrderButton
          order={:release_porter(crew.team)}
          aria-label="Release a porter from the {name}"
        >
          "Release"
        </OrderButton>
        <OrderButton order={:add_porter(crew.team)} aria-label="Add a porter to the {name}">
          "Add"
        </OrderButton>
      </div>
    </div>
    <Stretch crew={crew}/>
    <Loading crew={crew}/>
    <Capacity crew={crew}/>
  </article>
}

// The order is given when a thumb is let go, so nobody sets off for a landing that it only passed.
view Stretch(crew: Crew) {
  var range = Range { low: crew.top, high: crew.bottom }

  task follow_crew {
    restart on crew.top, crew.bottom

    show_true_stretch()
  }

  fn show_true_stretch() {
    latest = session.company.crew(crew.team) else return
    @range = Range { low: latest.top, high: latest.bottom }
  }

  fn give_order() {
    if @range.low == @range.high {
      // A stretch is at least one flight, so the thumb that was moved pushes the other along.
      pushed = if @range.low > crew.top { @range.low } else { @range.low - 1 }
      top = pushed.clamp(daylight, hoard - 1)
      @range = Range { low: top, high: top + 1 }
    }

    change_crew(Crew { ..crew, top: @range.low, bottom: @range.high })

    // The thumbs go back if the order was refused.
    show_true_stretch()
  }

  <SliderRow class="setting stretch" on.let_go={give_order()} on.stray={show_true_stretch()}>
    <span>"Stretch" <small>"{places.name(@range.low)} to {places.name(@range.high)}"</small></span>
    <range_slider.Slider
      aria-label="Stretch of the {crew.name()}"
      low_label="Top landing of the {crew.name()}"
      high_label="Bottom landing of the {crew.name()}"
      min={daylight}
      max={hoard}
      value={edit @range}
    />
  </SliderRow>
}

// A thumb that's let go where it was gives no order.
fn change_crew(wanted: Crew) {
  if session.company.crew(wanted.team) != wanted { session.give(:change_crew(wanted)) }
}

view Loading(crew: Crew) {
  var load = crew.load

  task follow_crew {
    restart on crew.load

    show_true_load()
  }

  fn show_true_load() { @load = session.company.crew(crew.team)?.load else return }

  fn give_order() {
    change_crew(Crew { ..crew, load: @load })
    show_true_load()
  }

  pack = session.company.stair.pack

  <SliderRow
    class="setting load"
    on.slide={give_order()}
    on.let_go={give_order()}
    on.stray={show_true_load()}
  >
    <span>"Load" <small>"{@load} of {pack.limit}, {gear.pace(@load, pack).name}"</small></span>
    <input
      type="range"
      aria-label="Load of the {crew.name()}"
      min={lightest_load}
      max={pack.limit}
      value={edit @load}
    />
  </SliderRow>
  <div class="setting">
    <span>"Bring up"</span>
    <select
      aria-label="What the {crew.name()} bring up"
      value={crew.cargo}
      on.change={session.give(:change_crew(Crew { ..crew, cargo: value }))}
    >
      for cargo in Cargo.all { <option value={cargo.name}>{cargo.title}</option> }
    </select>
  </div>
}

view Capacity(crew: Crew) {
  reach = crew.reach()
  porter_ticks = session.company.headcount(crew.team) * ticks_a_minute
  trips = F64(porter_ticks) / F64(routes.round_trip_ticks(session.company, crew))

  <p class="capacity">
    "A trip eats " <b>{crew.round_trip_rations(reach)}</b> " rations, can leave "
    <b>{crew.delivery(reach)}</b> " and lifts " <b>{crew.room(reach)}</b> " in treasure. "
    "Loaded both ways, that's "
    <b>{(trips * F64(crew.delivery(reach))).to_fixed(0)}</b>
    " down and "
    <b>{(trips * F64(crew.room(reach))).to_fixed(0)}</b> " up a minute."
  </p>
  if reach < crew.bottom {
    <p class="caution">
      "A load of {crew.load} only feeds them to {words.place(reach)} and back, so they turn there."
    </p>
  }
}

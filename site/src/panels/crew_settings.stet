// The controls on a crew's card for its stretch, its load and its cargo.
import widgets/range_slider { Range }
import ../play/crew { Cargo, Crew, lightest_load }
import ../rules/gear
import ../rules/places { daylight, hoard }
import ../session
import ./slider_row { SliderRow }

// The order is given when a thumb is let go, so nobody sets off for a landing that it only passed.
pub view StretchSlider(crew: Crew) {
  var range = range_of(crew)

  <Setting
    class="stretch"
    crew={crew}
    thumb={edit @range}
    setting_of={range_of}
    crew_with={with_range}
  >
    <span>"Stretch" <small>"{places.name(@range.low)} to {places.name(@range.high)}"</small></span>
    <range_slider.Slider
      aria-label="Stretch of the {crew.name()}"
      low_label="Top landing of the {crew.name()}"
      high_label="Bottom landing of the {crew.name()}"
      min={daylight}
      max={hoard}
      value={edit @range}
    />
  </Setting>
}

fn range_of(crew: Crew) -> Range { Range { low: crew.top, high: crew.bottom } }

fn with_range(crew: Crew, range: Range) -> Crew {
  if range.low < range.high { return Crew { ..crew, top: range.low, bottom: range.high } }

  // A stretch is at least one flight, so the thumb that was moved pushes the other along.
  pushed = if range.low > crew.top { range.low } else { range.low - 1 }
  top = pushed.clamp(daylight, hoard - 1)
  Crew { ..crew, top, bottom: top + 1 }
}

pub view LoadSlider(crew: Crew) {
  var load = crew.load

  pack = session.company.stair.pack

  <Setting
    class="load"
    crew={crew}
    thumb={edit @load}
    setting_of={it => it.load}
    crew_with={(it, load) => Crew { ..it, load }}
    orders_while_sliding
  >
    <span>"Load" <small>"{@load} of {pack.limit}, {gear.pace(@load, pack).name}"</small></span>
    <input
      type="range"
      aria-label="Load of the {crew.name()}"
      min={lightest_load}
      max={pack.limit}
      value={edit @load}
    />
  </Setting>
}

// Ties a slider's thumb to one of a crew's settings. The thumb follows the crew, and moving it
// gives the order.
view Setting<T: Copy + Equal + Owned>(
  crew: Crew,
  edit thumb: T,
  setting_of: fn(Crew) -> T,
  crew_with: fn(Crew, T) -> Crew,
  orders_while_sliding: Bool = false,
  children: view(),
  ...SliderRow,
) {
  task follow_crew {
    restart on setting_of(crew)

    show_true_setting()
  }

  fn show_true_setting() {
    @thumb = setting_of(session.company.crew(crew.team) else return)
  }

  fn give_order() {
    // A thumb that's let go where it was gives no order.
    wanted = crew_with(crew, @thumb)
    if session.company.crew(crew.team) != wanted { session.give(:change_crew(wanted)) }

    // The thumb goes back if the order was refused.
    show_true_setting()
  }

  <SliderRow
    class="setting"
    on.slide={if orders_while_sliding { give_order() }}
    on.let_go={give_order()}
    on.stray={show_true_setting()}
    ...
  >
    children()
  </SliderRow>
}

pub view CargoMenu(crew: Crew) {
  <div class="setting">
    <span>"Bring up"</span>
    <select
      aria-label="What the {crew.name()} bring up"
      value={crew.cargo}
      on.change={session.give(:change_crew(Crew { ..crew, cargo: value }))}
    >
      for cargo in Cargo.all { <option value={cargo.name}>{cargo.title}</option> }
    </select>
  </div>
}

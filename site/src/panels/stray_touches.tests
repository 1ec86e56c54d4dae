// No scroll or interrupted touch may change anything, whichever control it starts on.
import random { Rng }
import test_tabs { BrowserTab, css }
import ../helpers { open_game, saved_in }
import ../play/game { Game }
import ../play/helpers as playing
import ../play/plan { Plan }
import ../play/ready_made { after_relay }

with test_tabs

const sliders = [".load input", "[aria-label^=Top]", "[aria-label^=Bottom]"]

// A step's handle is left out, since moving a finger up from it is how a step is dragged.
const other_controls = [
  ("Crews", "[data-team=foxes] select"),
  ("Crews", "[aria-label='Add a porter to the Foxes']"),
  ("Crews", "[aria-label='Disband the Foxes']"),
  ("Crews", ".remedies button:first-child"),
  ("Crews", "#landing-1 .works button:first-child"),
  ("Crews", ".drafting-switch input"),
  ("Supplies", "[aria-label='Buy clogs']"),
  ("Plan", ".plan > header button"),
  ("Plan", ".step button"),
]

type Gesture = scroll | scroll_and_veer | two_fingers | interrupted_tap | interrupted_drag

fn make(tab: BrowserTab, gesture: Gesture, target: Str, edit rng: Rng) {
  // This brings it into view.
  tab.hover(target)
  box = tab.bounding_box(target)
  (x, y) = (box.width * (0.2 + 0.6 * rng.float()), box.height / 2.0)
  aside = 30.0 * rng.float() - 15.0
  away = if box.y + y > 720.0 or rng.chance(0.5) { -60.0 } else { 60.0 }
  across = if box.x + x > 200.0 { -40.0 } else { 40.0 }
  tab.finger_down(target, x, y)
  if gesture == :two_fingers { tab.finger_down(css(".bar h1"), 5.0, 5.0, finger: 2) }
  if gesture is :scroll | :scroll_and_veer | :two_fingers {
    tab.finger_move(target, x + aside, y + away)
  }

  if gesture is :scroll_and_veer | :interrupted_drag { tab.finger_move(target, x + across, y) }
  if gesture is :interrupted_tap | :interrupted_drag { return tab.cancel_touch() }
  if gesture == :two_fingers { tab.finger_up(finger: 2) }
  tab.finger_up()
}

// The relay has run out of work, so nothing but its clock changes by itself.
fn what_is_saved(tab: BrowserTab) -> (Game, Plan) {
  saved = saved_in(tab)
  (Game { ..saved.game, ticks: 0 }, saved.plan)
}

fn what_is_shown(tab: BrowserTab) -> List<Text> {
  tab.texts(css(".crew, .supply, .step .what, .drafting-switch"))
}

fn expect_no_change(tab: BrowserTab, gesture: Gesture, target: Str, edit rng: Rng) {
  before = (what_is_saved(tab), what_is_shown(tab))
  make(tab, gesture, target, edit rng)
  expect (what_is_saved(tab), what_is_shown(tab)) == before
}

test "no scroll or interrupted touch changes the game, the plan or a card, wherever it starts" {
  set_time_limit(3m)
  (is_drafting, seed) = each((false, 1), (true, 2))
  var rng = random.new(seed)
  tab = open_game(after_relay(), on_phone: true)
  for button in ["Draft a plan", "Release a porter from the Herons"] { tab.click(button) }
  if not is_drafting { tab.click("Draft a plan") }
  for slider in sliders {
    for gesture in Gesture.all {
      expect_no_change(tab, gesture, css("[data-team=foxes] {slider}"), edit rng)
    }
  }

  for (desk, control) in other_controls {
    tab.click(desk)
    expect_no_change(tab, playing.one_of(edit rng, Gesture.all), css(control), edit rng)
  }
}

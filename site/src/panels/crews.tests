import test_tabs { BrowserTab, css, open_tab, wait }
import ../helpers { open_game, saved_in, slide }
import ../play/ready_made { after_relay }

with test_tabs

test "a porter is hired with crowns, and a released one comes back free" {
  tab = open_tab("/")
  tab.click("Add a porter to the Foxes")
  expect tab.texts(css(".purse dd, .headcount")) == ["20", "4 porters"]
  expect tab.count(css(".porter")) == 4 and tab.is_disabled("Add a porter to the Foxes")
  tab.click("Release a porter from the Foxes")
  expect tab.is_visible("You have 1 spare porter, free to any crew.")
  tab.click("Add a porter to the Foxes")
  expect tab.texts(css(".purse dd, .headcount")) == ["20", "4 porters"]
}

test "the card shows what a stretch and a load come to" {
  tab = open_tab("/")
  slide(tab, "Bottom landing of the Foxes", 2)

  // Three porters have 720 ticks a minute, and a trip takes 4 * 26 + 15 of them.
  expect tab.texts(css(".capacity b")) == ["4", "2", "4", "12", "24"]
  tab.type("Load of the Foxes", "4")
  expect tab.texts(css(".crew small")) == ["Daylight to Bat Gallery", "4 of 6, steady"]
  expect tab.texts(css(".capacity b")) == ["4", "0", "2", "0", "21"]
  tab.type("What the Foxes bring up", "Nothing")
  expect tab.texts(css(".capacity b")) == ["4", "0", "0", "0", "0"]
}

test "a stretch that outruns the food says where the crew will turn" {
  tab = open_tab("/")
  slide(tab, "Bottom landing of the Foxes", 9)
  expect tab.is_visible("A load of 6 only feeds them to the Ossuary and back, so they turn there.")
}

test "thumbs that meet still leave a flight between them" {
  tab = open_tab("/")
  slide(tab, "Bottom landing of the Foxes", 0)
  expect tab.texts(css(".stretch small")) == ["Daylight to Root Cellar"]
  expect tab.value("Bottom landing of the Foxes") == "1"
  slide(tab, "Top landing of the Foxes", 1)
  expect tab.texts(css(".stretch small")) == ["Root Cellar to Bat Gallery"]
}

test "a new crew starts where the relay ends, and a disbanded one leaves its porters spare" {
  tab = open_tab("/")
  tab.click("Form a crew at the Root Cellar")
  tab.click("Disband the Foxes")
  expect tab.texts(css(".crew h3, .crew .holdup, .stretch small"))
    == ["Herons", "Nobody in it", "Root Cellar to Bat Gallery"]
  expect tab.is_visible("You have 3 spare porters, free to any crew.")
}

test "orders last through a reload, and two tabs can't spend the same crowns" {
  (first, second) = (open_tab("/"), open_tab("/"))
  first.click("Add a porter to the Foxes")
  wait(6s)
  expect second.is_disabled("Add a porter to the Foxes")
  second.type("Load of the Foxes", "5")
  first.reload()
  expect first.texts(css(".purse dd, .headcount, .load small"))
    == ["20", "4 porters", "5 of 6, trudging"]
}

const load = "Load of the Foxes"
const stretch = css("[aria-label='Stretch of the Foxes']")
const as_in_relay: List<Text> = ["Daylight to Bat Gallery", "8 of 8, trudging"]

fn foxes_card(tab: BrowserTab) -> List<Text> { tab.texts(css(".crew[data-team=foxes] small")) }

// Presses the mouse `from` of the way along a slider, and moves it `to` there without letting go.
fn drag_and_hold(tab: BrowserTab, slider: Str, from: F64, to: F64) {
  box = tab.bounding_box(slider)
  tab.point_at(slider, box.width * from, box.height / 2.0)
  tab.pointer_down()
  tab.point_at(slider, box.width * to, box.height / 2.0)
}

test "by mouse, a load is set as it's dragged, and a stretch only when it's let go" {
  set_time_limit(2m)
  tab = open_game(after_relay())
  drag_and_hold(tab, load, 0.97, 0.6)
  expect saved_in(tab).game.crews[0].load == 6
  tab.pointer_up()

  drag_and_hold(tab, stretch, 0.32, 0.41)
  expect foxes_card(tab)[0] == "Daylight to Ossuary" and saved_in(tab).game.crews[0].bottom == 2
  tab.pointer_up()
  expect saved_in(tab).game.crews[0].bottom == 3
}

// Puts a finger on a slider, `along` of the way from its left end, and returns where that is.
fn touch(tab: BrowserTab, slider: Str, along: F64) -> (F64, F64) {
  box = tab.bounding_box(slider)
  (x, y) = (box.width * along, box.height / 2.0)
  tab.finger_down(slider, x, y)
  (x, y)
}

test "a swipe up from a slider scrolls the list, and gives no order and adds no step" {
  set_time_limit(2m)
  tab = open_game(after_relay(), on_phone: true)
  is_drafting = each(false, true)
  if is_drafting { tab.tap("Draft a plan") }
  for (slider, along) in [(load, 0.5), (load, 0.02), (stretch, 0.5)] {
    (x, y) = touch(tab, slider, along)
    top = tab.bounding_box(slider).y
    tab.finger_move(slider, x, y - 120.0)
    tab.finger_up()
    expect tab.bounding_box(slider).y < top - 60.0
    expect foxes_card(tab) == as_in_relay
  }

  tab.reload()
  expect foxes_card(tab) == as_in_relay
  expect tab.is_visible("Drafting: 0 steps, 0 crowns") == is_drafting
}

test "a finger's drag or tap gives its order on lifting, and none if it's interrupted" {
  set_time_limit(2m)
  tab = open_game(after_relay(), on_phone: true)
  for is_lifted in [false, true] {
    (x, y) = touch(tab, stretch, 0.33)
    tab.finger_move(stretch, x + 17.0, y)
    expect foxes_card(tab)[0] == "Daylight to Ossuary"
    if is_lifted { tab.finger_up() } else { tab.cancel_touch() }
    (words, bottom) = if is_lifted { ("Ossuary", "3") } else { ("Bat Gallery", "2") }
    for _ in 0..2 {
      expect foxes_card(tab)[0] == "Daylight to {words}"
      expect tab.value("Bottom landing of the Foxes") == bottom
      tab.reload()
    }
  }

  _ = touch(tab, load, 0.6)
  tab.finger_up()
  tab.reload()
  expect foxes_card(tab) == ["Daylight to Ossuary", "6 of 8, steady"]
}

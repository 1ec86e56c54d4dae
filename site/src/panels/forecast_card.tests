import random
import test_tabs { BrowserTab, css, open_tab, wait }
import ../helpers { draft_relay, open_game }
import ../play/ready_made { played_for }

with test_tabs

const too_old = "Over ten seconds old"

// Each row has the figure with the plan, and then without it.
fn figures(page: BrowserTab) -> List<Text> { page.texts(css(".ten-minutes td:not(:first-child)")) }

fn times(page: BrowserTab) -> List<Text> { page.texts(css(".step .when")) }

test "the tab shows ten minutes with the plan and without it, and when each step would happen" {
  page = open_tab("/")
  draft_relay(page)
  page.click("Plan")
  wait(200ms)
  expect figures(page) == ["3,020", "360", "1,328", "168", "1,516", "208", "54", "0"]
  expect times(page)
    == ["At once", "In 0:12.25", "In 0:12.25", "In 1:14.50", "In 1:14.50", "In 1:15.50"]

  page.click("Start")
  wait(14s)
  expect times(page) == ["In 1:00.50", "In 1:00.50", "In 1:01.50"]
}

test "it follows each edit, and never shows the forecast of another plan" {
  page = open_tab("/")
  page.click("Plan")
  page.click("Draft a plan")
  wait(50ms)
  expect figures(page) == ["360", "360", "168", "168", "208", "208", "0", "0"]
  page.click("Buy clogs")
  expect figures(page).all(text => text == "…") and times(page) == ["…"]
  page.click("Camp at the Bat Gallery")
  wait(50ms)
  expect times(page) == ["In 0:53.50", "Not in the next ten minutes"]
  expect figures(page)[4..6] == ["{208 - 120}", "208"]
}

test "it follows an order by hand, in this browser tab or another" {
  (page, other) = (open_tab("/"), open_tab("/"))
  page.click("Plan")
  wait(50ms)
  expect figures(page)[5] == "208"
  each(page, other).click("One more for the Foxes")
  wait(50ms)
  expect figures(page)[5] == "188"
}

test "it's renewed within ten seconds, and one that's older stays in view and says so" {
  set_time_limit(2m)
  var game = played_for(25)
  page = open_game(game)
  page.click("Plan")

  // These are the purse and the debt that a forecast made at each tick would give.
  game.run(2_399)
  ends = List.filled_by(241, _ => {
    game.tick()
    (game.stair.ledger.purse.with_commas(), game.stair.ledger.slate.with_commas())
  })

  for second in 1..=25 {
    wait(1s)
    expect ends[max(4 * second - 40, 0)..=4 * second].has((figures(page)[5], figures(page)[7]))
    expect not page.is_visible(too_old)
  }

  // None is worked out in a hidden tab, just as if the processor were too slow to finish one.
  last_seen = figures(page)
  page.hide()
  wait(30s)
  page.show()
  expect figures(page) == last_seen and page.is_visible(too_old)
  wait(1s)
  expect (figures(page)[5], figures(page)[7]) == ends[220] and not ends[..100].has(ends[220])
  expect not page.is_visible(too_old)
}

type Event = watch | hide | visit_books | start_or_pause | order_by_hand

fn all_shown(page: BrowserTab) -> List<Text> { figures(page) + times(page) }

test "only an edit or an order ever clears it, and the tab says just when it's old" {
  set_time_limit(3m)
  var rng = random.new(each(0..3))
  var events = Event.all.flat_map(event => [(event, 5s), (event, 10s)])
  rng.shuffle(edit events)
  page = open_tab("/")
  for button in ["Draft a plan", "Buy clogs", "Buy wicker baskets", "Draft a plan", "Plan"] {
    page.click(button)
  }

  for (event, length) in events {
    wait(100ms)
    match event {
      :watch => wait(length)
      :hide => {
        page.hide()
        wait(length)
        page.show()
      }
      :visit_books => {
        page.click("Books")
        wait(length)
        page.click("Plan")
      }
      :start_or_pause => page.click(css(".plan > header button"))
      :order_by_hand => {
        page.click("Crews")
        page.type(
          "Load of the Foxes",
          if page.value("Load of the Foxes") == "6" { "5" } else { "6" },
        )
        page.click("Plan")
      }
    }

    is_cleared = event is :start_or_pause | :order_by_hand
    expect all_shown(page).all(text => (text == "…") == is_cleared and not text.contains("-"))
    expect page.is_visible(too_old) == (event is :hide | :visit_books and length >= 10s)
  }
}

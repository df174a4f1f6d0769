// Pulling the supply's slider, and touches that scroll or are canceled.
import json
import random
import test_tabs { BrowserTab, css, open_blank_tab }
import ./example
import ./page { deliveries, names_in, open_with, polder, supply_line }
import ./rules/edits

with test_tabs

const slider = "Slide the river supply"

test "one pull of the slider shows as it goes, and is one step" {
  tab = open_with(polder())
  tab.point_at(slider, 100.0, 8.0)
  tab.pointer_down()
  tab.point_at(slider, 0.0, 8.0)
  expect deliveries(tab) == "0 0 0 0 0" and tab.is_disabled("Undo")
  tab.pointer_up()
  tab.click("Undo")
  expect deliveries(tab) == "200 100 500 125 0" and tab.is_disabled("Undo")
}

// The scale ends at 1,600 and has a stop every 10, so the knob for 804 rests on the middle one.
test "a slider that's let go where it began leaves the page showing what's saved" {
  tab = open_with(edits.with_supply(polder(), 804))
  middle = tab.bounding_box(slider).width / 2.0
  tab.point_at(slider, middle, 8.0)
  tab.pointer_down()
  tab.point_at(slider, 20.0, 8.0)
  tab.point_at(slider, middle, 8.0)
  tab.pointer_up()
  supply = tab.value("River supply")
  tab.reload()
  expect tab.value("River supply") == supply
}

// A pull may stay on the knob, come back to it or end anywhere, on the slider or below it.
test "after any pull of the slider, what it showed last is what's saved" {
  set_time_limit(120s)
  var rng = random.new(1)
  for round in 0..16 {
    tab = open_with(edits.with_supply(polder(), 800 + rng.below(5)))
    width = tab.bounding_box(slider).width
    tab.point_at(slider, width / 2.0, 8.0)
    tab.pointer_down()
    for _ in 0..rng.below(4) { tab.point_at(slider, rng.float() * width, 8.0) }

    last = if round % 2 == 0 { width / 2.0 } else { rng.float() * width }
    tab.point_at(slider, last, [8.0, 300.0][rng.below(2)])
    while_held = supply_line(tab)
    tab.pointer_up()
    expect supply_line(tab) == while_held
    tab.reload()
    expect supply_line(tab) == while_held
    tab.close()
  }
}

// The example, whose supply is 10,000 l/s, on a touch screen.
fn open_on_phone() -> BrowserTab {
  tab = open_blank_tab()
  tab.add_touch_screen()
  tab.resize(390, 800)
  tab.visit("/")
  tab
}

fn expect_untouched(tab: BrowserTab) {
  expect tab.value("River supply") == "10000" and tab.value(slider) == "10000"
  expect tab.is_disabled("Undo") and tab.stored(:unsent, "exercise") is none
}

test "a swipe that begins on the slider scrolls the page, and leaves the supply alone" {
  tab = open_on_phone()
  top = tab.bounding_box(slider).y
  tab.finger_down(slider, 30.0, 12.0)
  tab.finger_move(slider, 30.0, 12.0 - 75.0)
  tab.finger_up()
  expect tab.bounding_box(slider).y < top
  expect_untouched(tab)
  tab.reload()
  expect_untouched(tab)
}

test "a touch on the slider that's canceled leaves the supply alone" {
  tab = open_on_phone()
  tab.finger_down(slider, 30.0, 12.0)
  tab.cancel_touch()
  expect_untouched(tab)
}

test "a tap on the slider or a sideways drag sets the supply, in one step" {
  tab = open_on_phone()
  (end, supply) = each((30.0, "900"), (130.0, "5000"))
  tab.finger_down(slider, 30.0, 12.0)
  if end != 30.0 { tab.finger_move(slider, end, 12.0) }
  tab.finger_up()
  expect tab.value("River supply") == supply
  tab.click("Undo")
  expect tab.value("River supply") == "10000" and tab.is_disabled("Undo")
}

// At 45 degrees, Chromium scrolls the page and goes on moving the knob as well.
const swipes: List<(F64, F64)> = [(0.0, -75.0), (64.0, -64.0), (-20.0, -90.0), (80.0, 0.0)]

test "no touch that scrolls or is canceled changes anything, and any other saves what it showed" {
  set_time_limit(120s)
  var rng = random.new(1), scrolls = 0, changes = 0
  tab = open_on_phone()
  for round in 0..24 {
    top = tab.bounding_box(slider).y
    var x = 30.0 + rng.float() * 160.0, y = 12.0
    tab.finger_down(slider, x, y)
    for leg in 0..1 + rng.below(2) {
      (across, down) = swipes[if leg == 0 { round % swipes.size } else { rng.below(swipes.size) }]
      (x, y) = (x + across, max(y + down, -90.0))
      tab.finger_move(slider, x, y)
    }

    while_held = tab.value("River supply")
    is_canceled = round % 3 == 2
    if is_canceled { tab.cancel_touch() } else { tab.finger_up() }
    has_scrolled = tab.bounding_box(slider).y != top
    if has_scrolled { scrolls += 1 }
    if not has_scrolled and not is_canceled {
      expect tab.stored(:unsent, "exercise") == saved_at(while_held.to_int() else panic("a supply"))
      tab.click("Undo")
      changes += 1
    }

    expect tab.value("River supply") == "10000" and tab.value(slider) == "10000"
    expect tab.is_disabled("Undo")
    expect (tab.stored(:unsent, "exercise") else saved_at(10_000)) == saved_at(10_000)
    tab.scroll_by(css("html"), 0.0, -800.0)
  }

  expect scrolls >= 12 and changes >= 4
}

fn saved_at(supply: Flow) -> Text { json.encode(edits.with_supply(example.dry_summer, supply)) }

test "a card whose drag is canceled goes back, with nothing to undo" {
  tab = open_on_phone()
  tab.resize(1280, 800)
  tab.finger_down("Move Raised bog", 8.0, 8.0)
  tab.finger_move(css(".priority.column-4"), 100.0, 40.0)
  expect tab.count(css(".change")) > 0
  tab.cancel_touch()
  expect names_in(tab, 1) == "Peat dike Ring dike Raised bog"
  expect_untouched(tab)
}

import test_tabs { css, open_tab }
import ./page { ask_about, open_with, polder }
import ./rules/samples { seeded }

with test_tabs

test "every view fits a phone" {
  tab = open_tab("/")
  tab.resize(360, 740)
  ask_about(tab, "Power station")
  for pane in Pane.all {
    tab.click(pane.label)
    expect not tab.overflows_horizontally(css("html"))
  }
}

// The figures among the elements that match, without their commas.
fn figures(texts: [Text]) -> List<Int> { texts.filter_map(text => text.replace(",", "").to_int()) }

test "the cards' deliveries add up to the sum that the page shows" (seed: u32) {
  set_time_limit(120s)
  network = seeded(seed)
  tab = open_with(network)
  sum = figures(tab.texts(css(".sum b")))
  expect figures(tab.texts(css(".delivery b"))).sum() == sum[0]
  expect sum.sum() == network.supply()
}

test "clicking and typing at random never breaks the page" {
  set_time_limit(120s)
  open_with(polder()).run_random_steps(80)
}

// The helpers get another name here, since browser_storage.stet imports Stet's own `page`.
import random
import test_tabs { BrowserTab, TabStorageArea, css, open_tab }
import ./example
import ./page as helpers {
  as_first_release, deliveries, names_in, open_channel, open_with, open_with_text, polder,
  reload_with, with_stray_river,
}
import ./rules/edits

with test_tabs

// A test can't kill the browser, so this one looks where the change is kept.
test "a change is kept in the part of the browser's storage that outlasts a crash" {
  tab = open_with(polder())
  tab.type("Slide the river supply", "500")
  expect tab.stored(:unsent, "exercise") == json.encode(edits.with_supply(polder(), 500))
}

test "the board still works when the browser can't save" {
  tab = open_with(polder())
  tab.set_storage_full(true)
  tab.type("Slide the river supply", "0")
  expect deliveries(tab) == "0 0 0 0 0"
}

test "what an earlier release kept is taken over at the first change, which can be undone" {
  tab = open_with_text(json.encode(polder()), area: :local)
  tab.type("Slide the river supply", "0")

  // A tab that still runs that release can no longer overwrite it.
  tab.store(:local, "exercise", json.encode(example.blank))
  expect deliveries(tab) == "0 0 0 0 0"
  tab.click("Undo")
  tab.reload()
  expect deliveries(tab) == "200 100 500 125 0"
}

test "what an earlier release kept still takes a change when the browser can't save" {
  tab = open_with_text(json.encode(polder()), area: :local)
  tab.set_storage_full(true)
  tab.type("Slide the river supply", "0")
  expect deliveries(tab) == "0 0 0 0 0"
}

test "what the first release kept in the browser opens, even if its river was given a source" {
  tab = open_with_text(as_first_release(with_stray_river()), area: :local)
  expect tab.count(css(".alert")) == 0 and deliveries(tab) == "200 100 500 125 0"
  open_channel(tab, "Canal 1")
  tab.click("Remove")
  tab.reload()
  expect deliveries(tab) == "200 100 500 200 0"
}

test "an exercise that repeats a name isn't lost if the browser already holds it" {
  twins = json.encode(polder()).replace(`"name":"C"`, `"name":"B"`)
  tab = open_with_text(as_first_release(twins), area: :local)
  expect tab.count(css(".alert")) == 0 and names_in(tab, 2) == "B B"
}

test "a field that the page doesn't know is no reason to lose what the browser holds" {
  saved = json.encode(polder()).replace(`"kind"`, `"x":1,"kind"`)
  tab = open_with_text(saved, area: each(:unsent, :local))
  expect tab.count(css(".alert")) == 0 and deliveries(tab) == "200 100 500 125 0"
}

test "the page says when what the browser saved can't be read" {
  tab = open_tab("/")
  expect tab.count(css(".alert")) == 0
  reload_with(tab, "nonsense", area: :local)
  expect tab.has_text(css(".alert"), "couldn't be read")

  // An older exercise isn't passed off as the one that can't be read.
  tab.store(:local, "exercise", json.encode(polder()))
  reload_with(tab, "nonsense")
  expect tab.has_text(css(".alert"), "couldn't be read")
  expect names_in(tab, 2) == "Waterworks Power station"
}

const cut_short = `{"title":"Mine","channels":[`

fn download(tab: BrowserTab, control: Str) -> Text {
  earlier = tab.downloads().size
  tab.click(control)
  expect test_tabs.becomes_true(5s, () => tab.downloads().size > earlier)
  tab.downloads()[earlier].body.utf8() else panic("it isn't text")
}

fn from_warning(tab: BrowserTab) -> Text { download(tab, "Download the saved exercise") }

fn from_menu(tab: BrowserTab) -> Text? {
  tab.click("Exercise")
  item = "Download the unreadable exercise"
  if tab.is_visible(item) { return download(tab, item) }
  tab.press("escape")
  none
}

fn set_supply(tab: BrowserTab, supply: Int) { tab.type("Slide the river supply", "{supply}") }

test "the warning offers what can't be read, and the menu still does after a change and a reload" {
  tab = open_with_text(cut_short, area: each(TabStorageArea.unsent, :local))
  expect tab.texts(css("hgroup p")) == ["Veen en Vaart, a dry August"]
  expect from_warning(tab) == cut_short and from_menu(tab) == cut_short
  set_supply(tab, 500)
  expect from_menu(tab) == cut_short
  tab.reload()
  expect tab.value("River supply") == "500" and tab.count(css(".alert")) == 0
  expect from_menu(tab) == cut_short
}

test "no unreadable exercise is offered in a fresh browser, or if all that it holds can be read" {
  tab = open_tab("/")
  expect from_menu(tab) is none
  reload_with(tab, json.encode(example.blank), area: :local)
  set_supply(tab, 500)
  tab.reload()
  expect from_menu(tab) is none
}

test "the download of an unreadable exercise isn't tidied in any way" {
  text = each("", "\u{feff} Fryslân\r\n\t💧\u{0}\n", `"text"`, json.encode(example.blank) + "}")
  tab = open_with_text(text)
  expect from_warning(tab) == text
  set_supply(tab, 500)
  tab.reload()
  expect from_menu(tab) == text
}

test "the latest unreadable exercise is offered, even if its text was unreadable once before" {
  tab = open_tab("/")
  for text in ["first", "second", "first"] {
    reload_with(tab, text)
    expect from_warning(tab) == text and from_menu(tab) == text
    set_supply(tab, 500)
    tab.reload()
    expect from_menu(tab) == text
  }
}

test "an unreadable exercise that an earlier release set aside is offered" {
  area = each(TabStorageArea.unsent, :local)
  tab = open_with_text(json.encode(example.blank), area: area)
  tab.store(area, "exercise.unread", "1")
  expect from_menu(tab) == "1"
  for number in 2..=10 { tab.store(area, "exercise.unread.{number}", "{number}") }

  tab.reload()
  expect from_menu(tab) == "10"
}

test "an unreadable exercise that an earlier release only warned of, in :local, is offered" {
  tab = open_with_text(cut_short, area: :local)
  tab.store(:local, "exercise.unread", "older")
  reload_with(tab, json.encode(example.blank))
  expect from_menu(tab) == cut_short
}

test "an unreadable exercise is still offered when the browser can't save" {
  tab = open_with_text(cut_short, area: each(TabStorageArea.unsent, :local))
  tab.set_storage_full(true)
  set_supply(tab, 500)
  expect from_menu(tab) == cut_short
  tab.reload()
  expect from_warning(tab) == cut_short
}

test "an unreadable exercise is offered if Undo saves over it before this tab has heard of it" {
  tab = open_with_text("older")
  set_supply(tab, 500)
  tab.store(:unsent, "exercise", cut_short, is_heard: false)
  tab.click("Undo")
  expect from_menu(tab) == cut_short
}

test "whatever two tabs do, both offer the latest exercise that couldn't be read" {
  set_time_limit(480s)
  var rng = random.new(1), expected: Text = "from an earlier release"
  tabs = [open_with_text(expected, area: :local), open_tab("/")]
  for step in 1..=40 {
    tab = tabs[rng.below(2)]
    match rng.below(5) {
      0 | 1 => {
        expected = "damaged {rng.below(4)}"
        tab.store(:unsent, "exercise", expected)
      }
      2 => tab.reload()
      else => set_supply(tab, step * 100)
    }

    expect from_menu(tabs[0]) == expected and from_menu(tabs[1]) == expected
  }
}

// What murky water hides, anywhere on the page.
import test_tabs { BrowserTab, css, role, wait }
import ./helpers { dine, open_call, send, start_call }

with test_tabs

// Each of these tells a pitch, a range, a jam or who went hungry.
const telltales: List<Text> = [
  ".pitched", "[style*='--hue']", ".throb", ".beat", ".thread", ".overheard", ".scope", ".ribbon",
  ".scale", ".range", ".dot", ".reading", ".jammed", ".hungry", ".caution", ".roster [data-tip]",
]

const telling_words: List<Text> = [
  "Hz", "E–B", "Jammed", "can jam", "Throbbing", "Hears", "notes among",
]

fn what_tells(tab: BrowserTab) -> List<Text> {
  screen = tab.screen()
  telltales.filter(selector => tab.count(css(selector)) > 0)
    + telling_words.filter(word => screen.contains(word))
}

test "murky water hides all that clearing it shows, until the keeper starts again or leaves" {
  set_time_limit(120s)
  tab = open_call(5)
  dine(tab)
  tab.click("Serve dinner")
  wait(6s)
  tab.click("Gil")
  expect what_tells(tab) == []
  expect tab.texts(css(".portrait h2, .portrait p")) == [
    "Gil",
    "Eats at the Worms feeder.",
    "The water hides the rest. Listen close for throbs, or single it out to hear how high it hums.",
  ]
  expect tab.texts(css(".roster h2, .roster h3, .roster .name")).join(", ")
    == "Worms feeder, Moss · 4 of 4, Faye, Gil, Hugo, Iris, "
      + "Shrimp feeder, Fern · 4 of 4, Mina, Noor, Ohm, Pip, "
      + "Daphnia feeder, Reed · 3 of 4, Jules, Koa, Leo"

  tab.click("Clear the water")
  expect what_tells(tab) == telltales + telling_words
  expect tab.texts(css(".name-tag")) == ["Gil"] and not tab.is_visible("Clear the water")

  if each(true, false) {
    tab.click("Start again")
  } else {
    tab.click("Go home")
    start_call(tab, 5)
  }

  wait(1s)
  expect what_tells(tab) == []
}

test "a swap gives ranges only in clear water" {
  tab = open_call(2)
  send(tab, "Milo", "Moss")
  expect tab.texts(css(".residents button")) == ["Ivo", "Juno", "Kit", "Lulu"]
  tab.click("Cancel")
  tab.click("Clear the water")
  send(tab, "Milo", "Moss")
  expect tab.texts(css(".residents small")) == ["C–E", "G–B", "C–E", "G–D"]
}

test "in murky water, each dawn tells only how many went hungry" {
  tab = open_call(1)
  for night in 1..=3 {
    dine(tab)
    news = tab.texts(css(".news")).join("")
    expect news == "Night {night}: 2 fish went hungry."
      or news == "Night {night}: 3 fish went hungry."
  }

  count = if tab.has_text(css(".news"), "2 fish") { 2 } else { 3 }
  tab.click("Clear the water")
  hungry = tab.texts(css(".name:has(.hungry)"))
  expect hungry.size == count and hungry.all(name => tab.has_text(css(".news"), name))
}

// The clock is all that may differ, however the fish throb, slide and go hungry meanwhile.
test "the words on a murky page don't change through a day and a night" {
  set_time_limit(120s)
  tab = open_call(2)
  tab.click("Ivo")
  words = tab.texts(css("main"))
  always(() => tab.texts(css("main")) == words and what_tells(tab) == [], () => wait(43s))
  expect tab.has_text(role(:timer), "Night 1")
}

test "singling out each fish in turn tells nothing in murky water" {
  tab = open_call(1)
  wait(10s)
  tab.click("Hana")
  tab.click("Single out")
  for name in ["Edie", "Finn", "Gus", "Hana"] {
    tab.click(name)
    expect tab.count(css(".brackets")) == 1 and what_tells(tab) == []
  }

  words = tab.texts(css("main"))
  tab.click("Single out")
  expect tab.texts(css("main")) == words
}

test "the murky hints and the help say what each way of listening is for" {
  tab = open_call(1)
  expect tab.has_text(css(".hints"), "listen close for throbs or single out its hum")
  expect tab.has_text(
    css(".murk"),
    "To find a throb, press on open water, or choose a fish and listen",
  )
  expect tab.has_text(css(".murk"), "To hear who is high or low, single out a fish")
  tab.click("How it works")
  expect tab.has_text(role(:dialog), "or choose a fish and Listen close")
  expect tab.has_text(role(:dialog), "To hear who is high or low, Single out")
}

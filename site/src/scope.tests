import json
import test_tabs { BrowserTab, css, open_tab, wait }
import ./helpers { open_saved, send }
import ./tank { Tank }

with test_tabs

// How many times the lowest ribbon's top edge dips to a pinch.
fn pinches(tab: BrowserTab) -> Int {
  path = tab.attribute(css(".ribbon:first-of-type"), "d") else panic("there's no ribbon")
  heights =
    path.split_text(" L ").list()[1..110].map(point => point.cut(' ').1?.to_float() else 0.0)
  middle = heights.max() else 0.0
  List
    .filled_by(heights.size - 1, at => at)
    .count(at => heights[at] < middle - 1.5 and heights[at + 1] >= middle - 1.5)
}

test "the scope draws a 6 Hz throb with six pinches, and names the chord once it's gone" {
  tab = open_tab("/")
  tab.set_frame_rate(5)
  wait(1s)
  expect tab.texts(css(".scope h2, .scope p")) == ["Throbbing", "4 fish, 4 tones"]
  expect tab.count(css(".ribbon")) == 3 and pinches(tab) == 6

  tab.click("Cleo")
  tab.click("Reed")
  wait(6s)
  expect tab.texts(css(".scope h2")) == ["C major"]
  expect tab.count(css(".ribbon")) == 3 and pinches(tab) == 0
}

test "a fish that's left alone out of tune is named, until it has company" {
  tab = open_tab("/")
  tab.set_frame_rate(5)
  wait(11s)
  send(tab, "Ada", "Reed")
  send(tab, "Bo", "Reed")
  tab.click("Serve dinner")
  wait(28s)
  expect tab.texts(css(".news")) == ["Night 1: all 4 fish ate."]
  expect tab.texts(css(".lonely")) == ["Cleo is alone and out of tune, and needs company."]

  send(tab, "Dov", "Moss")
  wait(10s)
  expect tab.count(css(".lonely")) == 0
  tab.click("Cleo")
  expect tab.has_text(css(".portrait"), "in peace")
}

test "a lonely fish is named only if it's out of tune, and nobody is jammed" {
  (pitch, is_jammed, count) = each((39596, false, 0), (39700, true, 0), (39700, false, 1))
  var tank = Tank()
  if not is_jammed { tank.give_away(2) }
  tab = open_saved(json.encode(tank).replace("39596", "{pitch}"))
  wait(1s)
  expect tab.count(css(".lonely"), showing: "Dov is alone") == count
  expect tab.count(css(".lonely")) == count
}

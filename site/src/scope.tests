import test_tabs { BrowserTab, css, open_tab, wait }

with test_tabs

// How many times the lowest ribbon's top edge dips to a pinch.
fn pinches(tab: BrowserTab) -> Int {
  path = tab.attribute(css(".ribbon:first-of-type"), "d") else panic("there's no ribbon")
  heights =
    path.split_text(" L ").list()[1..110].map(point => point.cut(' ').1?.to_float() else 0.0)
  middle = heights.max() else 0.0
  List
    .filled_by(heights.size - 1, at => at)
    .count(at => heights[at] < middle - 1.5 and heights[at + 1] >= middle - 1.5)
}

test "the scope draws a 6 Hz throb with six pinches, and names the chord once it's gone" {
  tab = open_tab("/")
  tab.set_frame_rate(5)
  wait(1s)
  expect tab.texts(css(".scope h2, .scope p")) == ["Throbbing", "4 fish, 4 tones"]
  expect tab.count(css(".ribbon")) == 3 and pinches(tab) == 6

  tab.click("Cleo")
  tab.click("Reed")
  wait(6s)
  expect tab.texts(css(".scope h2")) == ["C major"]
  expect tab.count(css(".ribbon")) == 3 and pinches(tab) == 0
}

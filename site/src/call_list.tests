import json
import test_tabs { BrowserTab, css, open_tab, wait }
import ./calls { Change, answer }
import ./fish { name_of }
import ./helpers { dine, drag, open_call, open_slowly, send, start_call }
import ./layout { shelter_names }
import ./records { Records }
import ./score { Score }

with test_tabs

fn results(tab: BrowserTab) -> List<Text> {
  tab.click("House calls")
  found = tab.texts(css(".best"))
  for at, result in found {
    expect tab.is_disabled("Start call {at + 1}") == result.starts_with("Opens after")
  }

  tab.click("Back to the tank")
  found
}

test "in a new browser, all eight calls are listed, and only the first is open" {
  tab = open_tab("/")
  expect results(tab) == ["Not solved yet"] + List.filled_by(7, at => "Opens after call {at + 1}")
  tab.click("House calls")
  expect tab.texts(css(".calls small")).join(", ")
    == "4 fish · Par 1, 6 fish · Par 1, 8 fish · Par 2, 9 fish · Par 2, "
      + "11 fish · Par 3, 12 fish · Par 3, 14 fish · Par 4, 16 fish · Par 4"
  expect Set.of(tab.texts(css(".about p"))).size == 8
}

// No answer moves a fish or a piece twice, so each is still where the call began with it.
fn make(tab: BrowserTab, call: Call, change: Change) {
  tank = call.tank()
  match change {
    :rehome(fish, shelter) => send(tab, name_of(fish), shelter_names[shelter])
    :swap(fish, other) => {
      send(tab, name_of(fish), shelter_names[tank.fish(other)?.home else panic("no such fish")])
      tab.click("Swap with {name_of(other)}")
    }
    :move(piece, to) => {
      // The rim is clear of the fish.
      from = tank.layout.place_of(piece)
      drag(tab, (from.x, from.y + 72.0), (to.x, to.y + 72.0))
    }
  }
}

test "each call can be solved by ear at par on the page, which opens just the next" {
  set_time_limit(120s)
  call = each(Call.all)
  tab = open_call(call.number())
  for change in answer(call) { make(tab, call, change) }
  dine(tab)
  changes = call.par.with_noun("change", "changes")
  expect tab.texts(css(".solution")) == ["Solved by ear in {changes}, at par."]
  expect tab.is_visible("Next call") == (call != :opera)

  listed = results(tab)[Int(call)..]
  expected = ["By ear in {changes}", "Not solved yet", "Opens after call {call.number() + 1}"]
  expect listed[..min(3, listed.size)] == expected[..min(3, listed.size)]
}

// Solves call 1 by moving Edie, after moving two pieces in turn to waste changes.
fn solve(tab: BrowserTab, changes: Int, is_by_ear: Bool) {
  start_call(tab, 1)
  if not is_by_ear { tab.click("Clear the water") }
  for wasted in 1..changes {
    tab.press_in(if wasted % 2 == 0 { "Moss shelter" } else { "Reed shelter" }, "up")
  }

  send(tab, "Edie", "Reed")
  dine(tab)
}

test "the best result stays, through a reload and a new tank, and in a second tab" {
  set_time_limit(120s)
  tab = open_slowly()
  for (is_by_ear, changes, record) in [
    (false, 4, "Cleared in 4 changes"),
    (true, 6, "By ear in 6 changes"),
    (false, 5, "By ear in 6 changes"),
    (true, 5, "By ear in 5 changes"),
  ] {
    solve(tab, changes, is_by_ear)
    expect results(tab)[0] == record
  }

  tab.reload()
  expect results(tab)[0] == "By ear in 5 changes"
  tab.click("New tank")
  tab.click("Start over")
  for one in [tab, open_tab("/")] { expect results(one)[0] == "By ear in 5 changes" }
}

test "two tabs that are on calls at once keep the better result" {
  set_time_limit(120s)
  (first, second) = (open_slowly(), open_slowly())
  start_call(second, 1)
  second.click("Clear the water")
  send(second, "Edie", "Reed")
  solve(first, 3, is_by_ear: true)
  wait(25s)
  expect second.has_text(css(".solution"), "cleared in 1 change")
  for tab in [first, second] { expect results(tab)[0] == "By ear in 3 changes" }
}

test "a tab that missed a better result doesn't write over it" {
  tab = open_slowly()
  var better = Records()
  better.enter(:kitchen, Score { is_by_ear: true, changes: 1 })
  tab.store(:local, "calls", json.encode(better), is_heard: false)
  solve(tab, 2, is_by_ear: true)
  expect tab.stored(:local, "calls") == json.encode(better)
}

test "the next call opens even if the browser refuses to save" {
  tab = open_slowly()
  tab.set_storage_full(true)
  solve(tab, 1, is_by_ear: true)
  expect results(tab)[..2] == ["By ear in 1 change", "Not solved yet"]
}

test "records that can't be read are reported, and put aside when a call is solved" {
  tab = open_slowly()
  tab.store(:local, "calls", "?")
  tab.click("House calls")
  expect tab.has_text(css(".calls .alert"), "can't be read")
  tab.click("Back to the tank")
  solve(tab, 1, is_by_ear: true)
  expect results(tab)[0] == "By ear in 1 change" and tab.stored(:local, "calls.unread") == "?"
}

test "the largest call, its swaps and the list all fit a phone" {
  tab = open_call(8)
  tab.resize(360, 740)
  send(tab, "Volta", "Clay")
  expect not tab.overflows_horizontally(css("html, dialog"))
  tab.click("Cancel")
  tab.click("House calls")
  expect not tab.overflows_horizontally(css("html, dialog"))
}

test "nothing that's clicked or typed at random on a call breaks the page" {
  set_time_limit(120s)
  open_call(3).run_random_steps(40)
}

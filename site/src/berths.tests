// The line for berths, as the page shows it: which pairs get a fry when berths are short.
import test_tabs { BrowserTab, css, role }
import ./helpers { dine, give_away, names, open_saved }
import ./samples { full_save }

with test_tabs

// Nell and Pia have been courting longest, and then Gus and Ada. Without Ohm 3 there's one berth.
fn open_with_one_berth() -> BrowserTab {
  tab = open_saved(full_save)
  give_away(tab, "Ohm 3")
  tab
}

fn lineage_of_fry(tab: BrowserTab) -> List<Text> {
  dine(tab)
  expect names(tab).size == 20 and tab.has_text(css(".news"), " Quin 3 hatched.")
  tab.click("Quin 3")
  tab.texts(css(".portrait h2 small"))
}

test "pressing the mate that a fish already has keeps the pair's berth" {
  set_time_limit(120s)
  tab = open_with_one_berth()
  for (name, mate) in [("Nell", "Pia"), ("Pia", "Nell")] {
    tab.click(role(:button, name))
    tab.click("Court {mate}")
    expect tab.has_text(css(".prospects"), "If both eat, a fry hatches")
  }

  expect lineage_of_fry(tab) == ["Fry of Nell and Pia"]
}

test "a pair that parts and courts again goes last" {
  set_time_limit(120s)
  tab = open_with_one_berth()
  for label in ["Nell", "Nobody", "Court Pia"] { tab.click(label) }
  expect lineage_of_fry(tab) == ["Fry of Gus and Ada"]
}

test "two berths go to the first two pairs, whose fry live in the first shelters with room" {
  set_time_limit(120s)
  tab = open_saved(full_save)
  for name in ["Ohm 3", "Pip 3"] { give_away(tab, name) }
  dine(tab)
  expect tab.texts(css(".news")) == ["Night 44: all 18 fish ate. Quin 3 and Rosa 3 hatched."]
  for (name, lineage, shelter) in [
    ("Quin 3", "Fry of Nell and Pia", "Fern"),
    ("Rosa 3", "Fry of Gus and Ada", "Clay"),
  ] {
    tab.click(name)
    expect tab.texts(css(".portrait h2 small")) == [lineage]
    expect tab.texts(css("[aria-label=Shelter] [aria-pressed=true]")) == [shelter]
  }

  expect tab.texts(css(".name:has(.courting)")).sorted()
    == ["Ada 3", "Cleo", "Edie", "Leo 3", "Milo", "Otto", "Volta", "Yara"]
}

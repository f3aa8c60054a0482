// The line for berths, as the page shows it: which pair gets a fry when there's room for only one.
import test_tabs { BrowserTab, css, role }
import ./helpers { dine, give_away, names, open_saved }
import ./samples { full_save }

with test_tabs

// Nell and Pia have been courting longest, and then Gus and Ada. Without Ohm 3 there's one berth.
fn open_with_one_berth() -> BrowserTab {
  tab = open_saved(full_save)
  give_away(tab, "Ohm 3")
  tab
}

fn lineage_of_fry(tab: BrowserTab) -> List<Text> {
  dine(tab)
  expect names(tab).size == 20 and tab.has_text(css(".news"), " Quin 3 hatched.")
  tab.click("Quin 3")
  tab.texts(css(".portrait h2 small"))
}

test "pressing the mate that a fish already has keeps the pair's berth" {
  set_time_limit(120s)
  tab = open_with_one_berth()
  for (name, mate) in [("Nell", "Pia"), ("Pia", "Nell")] {
    tab.click(role(:button, name))
    tab.click("Court {mate}")
    expect tab.has_text(css(".prospects"), "If both eat, a fry hatches")
  }

  expect lineage_of_fry(tab) == ["Fry of Nell and Pia"]
}

test "a pair that parts and courts again goes last" {
  set_time_limit(120s)
  tab = open_with_one_berth()
  for label in ["Nell", "Nobody", "Court Pia"] { tab.click(label) }
  expect lineage_of_fry(tab) == ["Fry of Gus and Ada"]
}

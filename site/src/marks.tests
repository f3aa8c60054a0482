import json
import test_tabs { css, open_blank_tab }
import ./hearing { jams }
import ./helpers { open_stored }
import ./samples { full_tank }
import ./tank { Tank }

with test_tabs

// Two full shelters now share a feeder, and five pairs of fish are jammed at once.
fn crowded_tank() -> Tank {
  var tank = full_tank()
  tank.move(:feeder(2), Point { x: 900.0, y: 455.0 })
  tank.serve_dinner()
  while jams(tank.school, tank.layout).size < 5 { tank.tick() }
  tank
}

test "every throb has a label, which covers no other and no name" {
  blank = open_blank_tab()
  if each(false, true) { blank.add_touch_screen() }
  tab = open_stored(blank, "tank", json.encode(crowded_tank()))
  tab.click("Cleo")
  for (width, height) in [(1280, 800), (601, 800), (360, 800), (740, 360)] {
    tab.resize(width, height)
    expect tab.count(css(".beat")) == tab.count(css(".throb")) and tab.count(css(".beat")) >= 5
    boxes = tab.bounding_boxes(css(".beat, .tag.over"))
    for at, box in boxes { expect not boxes[..at].any(other => other.overlaps(box)) }
    name_tag = tab.bounding_box(css(".name-tag"))
    expect not tab.bounding_boxes(css(".beat")).any(box => box.overlaps(name_tag))
  }
}

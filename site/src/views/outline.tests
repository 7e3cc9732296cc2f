import test_tabs { css, open_tab, role }
import ../helpers { is_inside, open_blocks, open_plan, verdict }
import ../rules/helpers as shapes { part }
import ../rules/percent { Percent }

with test_tabs

test "the outline lists the blocks, and selects one" {
  tab = open_tab("/")
  expect tab.texts(role(:treeitem)) == [
    "X-Road gateway 99.98%",
    "Sign-in One of 2",
    "Population Register One of 2",
    "Business Register One of 2",
    "Income checks At least 2 of 3",
  ]
  tab.click(css("[role=treeitem]", text: "Sign-in One of 2"))
  expect tab.value("Group's name") == "Sign-in"
  tab.click("Add to the service")
  expect tab.value("Group's name") == "Parental benefit application"
}

test "a part that's dragged into a group of alternatives is no longer needed by itself" {
  tab = open_tab("/")
  tab.drag(
    css("[role=treeitem]", text: "X-Road gateway 99.98%"),
    css("[role=treeitem]", text: "Sign-in One of 2"),
  )

  // Of the 44.76 minutes that were left with a perfect gateway, sign-in had caused 2.16.
  expect tab.texts(css(".frame small"))[0] == "One of 3 · 99.9999%"
  expect verdict(tab)[..3] == ["We can promise 99.9%", "42.60 min", "0.60 min"]
  tab.click("Undo")
  expect verdict(tab)[1] == "53.39 min" and tab.is_disabled("Undo")
}

test "the keys put a block in another order, which changes no figure" {
  tab = open_tab("/")
  tab.click(css("[role=treeitem]", text: "X-Road gateway 99.98%"))
  tab.press("alt+shift+down")
  expect tab.texts(css(".tile strong"))[..4]
    == ["Smart-ID", "Mobile-ID", "X-Road gateway", "Population main"]
  expect verdict(tab)[1] == "53.39 min"
}

test "a group's members are listed in order, each with its own uptime" {
  tab = open_tab("/")
  tab.click(css("#place-3"))
  expect tab.texts(role(:treeitem))[1..4] == ["Sign-in One of 2", "Smart-ID 99.5%", "Mobile-ID 99%"]
}

test "on a wide screen the outline has the room that the selected block's panel leaves" {
  set_time_limit(120s)
  tab = open_blocks(List.filled_by(40, id => part(id)), List<Percent>.filled(40, 99.99))
  for (height, block, least_rows) in [(1000, 0, 15), (1000, 1, 9), (1400, 1, 22)] {
    tab.resize(1440, height)
    if block > 0 { tab.click(css("#place-{block}")) }
    (tree, panel) = (tab.bounding_box(css(".outline .rows")), tab.bounding_box(css(".inspector")))
    expect tree.height >= F64(least_rows) * tab.bounding_boxes(role(:treeitem))[0].height
    expect F64(height) - 100.0 < panel.y + panel.height <= F64(height)
  }

  // In a low window, and in one column, it keeps its six rows.
  for (width, height) in [(1440, 600), (390, 1400)] {
    tab.resize(width, height)
    expect tab.bounding_box(css(".outline")).height.round() == 238.0
  }
}

test "a row that's picked stays in sight as the part's panel takes some of the outline's room" {
  tab = open_blocks(List.filled_by(40, id => part(id)), List<Percent>.filled(40, 99.99))
  tab.resize(1440, 1000)
  last_in_sight = css("[role=treeitem]", text: "P16 99.99%")
  tab.click(last_in_sight)
  (tree, row) = (tab.bounding_box(css(".outline .rows")), tab.bounding_box(last_in_sight))
  expect tab.value("Part's name") == "P16" and row.y + row.height <= tree.y + tree.height + 1.0
}

test "with its groups open, the outline leaves the table's first button free" {
  set_time_limit(120s)
  tab = open_tab("/")
  tab.resize(each(390, 1024, 1100), 800)
  for name in ["Income checks", "Business Register", "Population Register", "Sign-in"] {
    tab.click(css("[role=treeitem][aria-level='1']", showing: name))
  }

  expect tab.count(css("[role=treeitem][aria-expanded=true]")) == 4
  expect is_inside(tab.bounding_box(css(".outline .rows")), tab.bounding_box(css(".outline")))
  tab.click("Raise Tallinn data center to 99.9437%")
  expect verdict(tab)[..2] == ["We can promise 99.9%", "43.16 min"]
}

test "on a phone, the last of 60 rows can be selected, and the table's first uptime tapped" {
  set_time_limit(120s)
  parts = List.filled_by(60, at => ("Q{at + 1}", Percent(99.99)))
  tab = open_plan(shapes.team(parts), width: 390, is_touch: true)
  tab.scroll_by(css(".outline"), 0.0, 5000.0)
  tab.tap(css("[role=treeitem]", text: "Q60 99.99%"))
  expect tab.value("Part's name") == "Q60"
  tab.tap("Uptime of Q1")
  expect tab.is_focused("Uptime of Q1")
}

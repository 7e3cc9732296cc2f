// That nothing is covered or cut off, at any width.
import test_tabs { BrowserTab, becomes_true, css, open_tab }
import ./helpers { add_offer, enter, is_inside, open_blocks, open_plan }
import ./rules/examples { Example }
import ./rules/helpers as shapes { group, part }
import ./rules/percent { Percent }

with test_tabs

// These include both sides of each width where the layout changes.
const widths = [320, 390, 704, 705, 768, 769, 800, 1024, 1100, 1101, 1150, 1400, 1920]

// It has the longest names and figures, and its selected part is as deep as a part can be.
fn open_crowded(is_touch: Bool) -> BrowserTab {
  var nest = part(0)
  for _ in 0..7 { nest = group(:at_least(1), [nest]) }
  uptimes = List<Percent>.filled(11, 99.8888) + [0.0001]
  members = [nest, group(:at_least(10), List.filled_by(12, part))] + List.filled_by(12, part)
  var draft = shapes.plan_of(members, uptimes, promise: 20.8888).draft()
  draft.parts[0].name = "W".repeat(60)
  draft.parts[1].name = "Population Register main server in the Tallinn data center"
  offers: List<(Int, Percent, Int)> = [(0, 99.9999, 1_000_000), (1, 88.8888, 1)]
  tab = open_plan(shapes.with_offers(draft.checked(), offers), width: 1400, is_touch: is_touch)
  tab.click(css("#place-8"))
  tab
}

test "at any width, what's in a panel stays inside it, and no panel covers another" {
  set_time_limit(120s)
  tab = open_crowded(each(false, true))
  for width in widths {
    tab.resize(width, 900)
    panels = tab.bounding_boxes(css(".panel"))
    names = ["verdict", "diagram", "ranking", "buying", "outline", "inspector"]
    expect panels.size == names.size and not tab.overflows_horizontally(css("html, .panel"))
    for at, panel in panels {
      expect not panels[..at].any(other => other.overlaps(panel))

      // What's only for screen readers is one pixel wide.
      drawn = tab.bounding_boxes(css(".panel.{names[at]} > *")).filter(box => box.width > 1.0)
      expect drawn.all(box => is_inside(box, panel))
    }
  }
}

test "at any width, on screen and in print, every uptime and each table's names are whole" {
  set_time_limit(120s)
  tab = open_crowded(each(false, true))
  for field in ["Its uptime", "New offer's uptime"] { tab.type(field, "100.0000") }
  tab.set_printing(each(false, true))
  holders = [
    "html",
    "input[inputmode]",
    ".data-table",
    "td:not(.table-actions)",
    ".part button",
    ".tile, .frame small",
    ".outline :is(.rows, .tree-text, .tree-detail)",
  ]
  for width in widths {
    tab.resize(width, 900)
    expect (width, holders.filter(it => tab.overflows_horizontally(css(it)))) == (width, [])
  }
}

test "on a narrow phone, no figure or name is cut off or covered, however long it is" {
  set_time_limit(120s)
  tab = open_blocks([part(0), part(1)], [0.0001, 100], promise: 12.3456)
  tab.click(css("#place-1"))
  enter(tab, "Part's name", "W".repeat(60))
  add_offer(tab, "W".repeat(60), "99.9999", "1000000")
  tab.click("Tick the cheapest")
  for width in [320, 360, 390] {
    tab.resize(width, 800)
    expect not tab.overflows_horizontally(css("html"))
    for selector in [
      ".ranking :is(.part button, .uptime, .reach, .amount, .needed)",
      ".buying :is(.offered-part b, .entry, .saves, button, li, dd)",
    ] {
      boxes = tab.bounding_boxes(css(selector))
      expect boxes.size >= 10
      for at, box in boxes {
        expect box.width > 0.0 and box.x + box.width <= F64(width) - 20.0
        expect not boxes[..at].any(other => other.overlaps(box))
      }
    }
  }
}

test "the uptime that the page suggests can be read in both of its fields" {
  set_time_limit(120s)
  tab = open_plan(Example.benefit.plan(), width: 1400, is_touch: each(false, true))
  tab.click("Raise Tallinn data center to 99.9437%")
  tab.click(css("#place-8"))
  for width in [320, 390, 800, 1150, 1400] {
    tab.resize(width, 900)
    for field in ["Part's uptime", "Uptime of Tallinn data center"] {
      expect tab.value(field) == "99.9437" and not tab.overflows_horizontally(field)
    }
  }
}

test "a long name wraps in its cell, on screen and in print" {
  set_time_limit(120s)
  tab = open_plan(Example.benefit.plan(), width: 1400, is_touch: each(false, true))
  tab.click("Raise Tallinn data center to 99.9437%")
  tab.click(css("#place-7"))
  enter(tab, "Part's name", "Population Register main server in the Tallinn data center")
  for is_printing in [false, true] {
    tab.set_printing(is_printing)
    for width in [320, 390, 800, 1150, 1400] {
      tab.resize(width, 900)
      expect not tab.overflows_horizontally(
        css("html, .ranking :is(.data-table, td, .part button)")
      )
    }
  }
}

test "a part's longest name doesn't widen its panel" {
  tab = open_tab("/")
  tab.click(css("#place-1"))
  enter(tab, "Part's name", "W".repeat(60))
  expect not tab.overflows_horizontally(css(".inspector"))
}

test "the page fits a phone, and brings a selected block's panel into sight" {
  tab = open_tab("/")
  tab.resize(390, 800)
  expect not tab.overflows_horizontally(css("html"))
  tab.click(css("#place-1"))
  expect becomes_true(2s, () => 0.0 <= tab.bounding_box("Part's name").y < 760.0)
}

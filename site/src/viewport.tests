// The layout at each width, for a plan that asks for as much room as it can.
import test_tabs { BrowserTab, css }
import ./helpers { is_inside, open_plan }
import ./rules/helpers as shapes { group, part }
import ./rules/percent { Percent }

with test_tabs

// These include both sides of each width where the layout changes.
const widths = [320, 390, 704, 705, 768, 769, 800, 1024, 1100, 1101, 1150, 1400, 1920]

// It has the longest names and figures, and its selected part is as deep as a part can be.
fn open_crowded(is_touch: Bool) -> BrowserTab {
  var nest = part(0)
  for _ in 0..7 { nest = group(:at_least(1), [nest]) }
  uptimes = List<Percent>.filled(11, 99.8888) + [0.0001]
  members = [nest, group(:at_least(10), List.filled_by(12, part))] + List.filled_by(12, part)
  var draft = shapes.plan_of(members, uptimes, promise: 20.8888).draft()
  draft.parts[0].name = "W".repeat(60)
  draft.parts[1].name = "Population Register main server in the Tallinn data center"
  offers: List<(Int, Percent, Int)> = [(0, 99.9999, 1_000_000), (1, 88.8888, 1)]
  tab = open_plan(shapes.with_offers(draft.checked(), offers), width: 1400, is_touch: is_touch)
  tab.click(css("#place-8"))
  tab
}

test "at any width, what's in a panel stays inside it, and no panel covers another" {
  set_time_limit(120s)
  tab = open_crowded(each(false, true))
  for width in widths {
    tab.resize(width, 900)
    panels = tab.bounding_boxes(css(".panel"))
    names = ["verdict", "diagram", "ranking", "buying", "outline", "inspector"]
    expect panels.size == names.size and not tab.overflows_horizontally(css("html, .panel"))
    for at, panel in panels {
      expect not panels[..at].any(other => other.overlaps(panel))

      // What's only for screen readers is one pixel wide.
      drawn = tab.bounding_boxes(css(".panel.{names[at]} > *")).filter(box => box.width > 1.0)
      expect drawn.all(box => is_inside(box, panel))
    }
  }
}

test "at any width, on screen and in print, every uptime and each table's names are whole" {
  set_time_limit(120s)
  tab = open_crowded(each(false, true))
  for field in ["Its uptime", "New offer's uptime"] { tab.type(field, "100.0000") }
  tab.set_printing(each(false, true))
  holders = [
    "html",
    "input[inputmode]",
    ".data-table",
    "td:not(.table-actions)",
    ".part button",
    ".tile, .frame small",
    ".outline :is(.rows, .tree-text, .tree-detail)",
  ]
  for width in widths {
    tab.resize(width, 900)
    expect (width, holders.filter(it => tab.overflows_horizontally(css(it)))) == (width, [])
  }
}

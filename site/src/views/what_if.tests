import test_tabs { BrowserTab, css, open_tab }
import ../helpers { enter, open_blocks }
import ../rules/helpers as shapes { Few, Shape, group, listed_step, part }

with test_tabs

fn numbers(tab: BrowserTab, selector: Str, names: [Str]) -> List<F64?> {
  names.map(name => tab.attribute(css(".what-if {selector}"), name)?.to_float())
}

test "the line passes through today's downtime, and crosses the promise at the needed uptime" {
  tab = open_tab("/")
  tab.click(css(".part button", text: "Tallinn data center"))
  expect tab.texts(css(".lowest")) == ["99.9%"]

  // The line falls from 62.03 minutes to 18.85. The plot is 264 by 100, and its top is 74.44
  // minutes.
  expect numbers(tab, ".downtime", ["y1", "y2"]) == [24.7, 82.7]
  expect numbers(tab, ".now", ["cx", "cy"]) == [60.8, 36.3]
  expect numbers(tab, ".crossing", ["cx", "cy"]) == [123.4, 50.0]
  expect tab.texts(css("figcaption")) == ["It needs 99.9437% to meet the promise."]
}

test "the caption says what the part can and can't do for the promise" {
  tab = open_tab("/")
  tab.click(css(".part button", text: "X-Road gateway"))
  expect tab.texts(css("figcaption")) == [
    "Even at 100%, X-Road gateway can't meet the promise alone. 44.76 min of downtime would be left.",
  ]
  expect tab.count(css(".crossing")) == 0
  tab.click("Promise 99.5%")
  expect tab.texts(css("figcaption"))
    == ["The promise holds as long as it stays at 99.6033% or more."]
  tab.click(css(".part button", text: "Population backup"))
  expect tab.texts(css("figcaption")) == ["The promise holds even if this part never works."]
}

test "a part that isn't enough is named, whether or not another part would be" {
  tab = open_tab("/")
  tab.click(css(".part button", text: "Smart-ID"))
  expect tab.texts(css("figcaption"))
    == ["Even at 100%, Smart-ID can't meet the promise alone. 51.24 min of downtime would be left."]
  tab.click(css(".part button", text: "Tallinn data center"))
  expect tab.texts(css("figcaption")) == ["It needs 99.9437% to meet the promise."]

  tab.click("Promise 99.99%")
  expect tab.texts(css("figcaption")) == [
    "Even at 100%, Tallinn data center can't meet the promise alone. 18.85 min of downtime would be left.",
  ]
  expect tab.texts(css(".insights li"))[0]
    .ends_with("But even a perfect part can't meet the promise alone.")
}

// The weight of an outage, out of 10^30, if one part never failed.
fn outage_if_perfect(shape: Shape, uptimes: [percent.Percent], perfect: Int) -> i128 {
  shapes.listed_outage(shape, List.filled_by(5, id => if id == perfect {
    all_steps
  } else {
    percent.steps(uptimes[id])
  }))
}

test "a caption gives up only on its own part, and just when no uptime of that part is enough" (
  drawn: Shape,
  uptimes: [percent.Percent; 5],
  chosen: Few,
) {
  shape = shapes.finished(drawn)

  // The chosen part can only just keep this promise, so a weaker one can't.
  allowed = (outage_if_perfect(shape, uptimes, chosen) + listed_step - 1) / listed_step
  promise = percent.from_steps(Steps(all_steps - allowed))
  :ready(found) = report.of(shapes.plan_of([shapes.block_of(shape)], uptimes, promise: promise))
    else panic("the plan should have a report")
  for finding in found.ranking {
    outage = outage_if_perfect(shape, uptimes, finding.part.id)
    left_over = minutes.show(shapes.listed_minutes(outage))
    if outage > allowed * listed_step {
      expect conclusion(finding)
        == "Even at 100%, {finding.part.name} can't meet the promise alone. {left_over} of downtime would be left."
    } else {
      expect not conclusion(finding).contains("can't")
    }
  }
}

test "the chart makes room for a needed uptime below today's, and shades what the promise allows" {
  tab = open_blocks([part(0)], [99.99], promise: 99)
  tab.click(css("#place-1"))

  // The part needs 99%, so the scale starts at 98%. That's 864 minutes, and the top is 1,036.8.
  expect tab.texts(css(".lowest")) == ["98%"]
  expect numbers(tab, ".limit", ["y1", "y2"]) == [66.3, 66.3]
  expect numbers(tab, ".kept", ["y", "height"]) == [66.3, 41.7]
  expect numbers(tab, ".crossing", ["cx", "cy"]) == [140.0, 66.3]
  expect tab.texts(css(".kept-label")) == ["Promise kept"]
}

test "if any uptime will do, the promise is still on the chart, and nothing crosses it" {
  tab = open_blocks([group(:one, [part(0), part(1)])], [99, 99], promise: 90)
  tab.click(css("#place-2"))
  expect numbers(tab, ".limit", ["y1"]) == [24.7] and tab.count(css(".crossing")) == 0
}

test "a part that needs very little still needs something" {
  tab = open_blocks([group(:one, [part(0), part(1)])], [99, 50], promise: 50.0001)
  tab.click(css("#place-2"))
  expect tab.texts(css("figcaption"))
    == ["The promise holds as long as it stays at 0.0002% or more."]
}

test "the promise's line gives the allowed minutes, clear of the chart's other words and dots" {
  set_time_limit(120s)
  tab = open_tab("/")
  tab.click(css(".part button", text: "Tallinn data center"))
  for (promise, allowed) in [
    ("99.9", "43.20 min"), ("99.94", "25.92 min"), ("99.95", "21.60 min"), ("99.97", "12.96 min"),
    ("99.99", "4.32 min"), ("100", "0 min"), ("99.5", "216.00 min"), ("0", "43,200.00 min"),
  ] {
    enter(tab, "Monthly promise", promise)
    expect tab.texts(css(".limit-label")) == ["{allowed} allowed"]
    label = tab.bounding_box(css(".limit-label"))
    line = tab.bounding_box(css(".what-if .limit"))
    expect label.y - 8.0 < line.y < label.y + label.height + 8.0
    others = tab.bounding_boxes(css(".what-if :is(circle, text:not(.limit-label))"))
    expect not others.any(other => other.overlaps(label))
  }
}

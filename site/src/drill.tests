import test_tabs { BrowserTab, css, open_tab }
import ./helpers { open_plan, open_text, save_elsewhere, verdict }
import ./rules/examples { Example }
import ./rules/helpers as shapes { part }

with test_tabs

fn press_part(tab: BrowserTab, name: Str) { tab.click(css(".tile strong", text: name)) }

fn hint(tab: BrowserTab) -> Text { tab.texts(css(".hint")).join("") }

test "a shared part fails everywhere at once, and takes its backup with it" {
  tab = open_tab("/")
  tab.click("Try an outage")
  expect tab.count(css(".reached")) == tab.count(css("polyline:not(.reached)"))
  tab.click(css("#place-8"))
  expect tab.texts(css(".tile.failing strong")) == List.filled(3, "Tallinn data center")
  expect tab.texts(css(".tile[aria-pressed=true] small")) == ["Off", "Off", "Off"]
  expect tab.count(css(".tile small", text: "Off")) == 3
  expect tab.texts(css(".frame.failing strong")) == ["Business Register"]
  expect hint(tab) == "The service is down with 1 part off. Restore all"
  expect tab.count(css(".terminal.failing")) == 1

  tab.click("Restore all")
  expect tab.count(css(".failing")) == 0
  expect verdict(tab)[1] == "53.39 min" and tab.is_disabled("Undo")
}

test "two of three survives one failure, but not two" {
  tab = open_tab("/")
  tab.click("Try an outage")
  press_part(tab, "Tax and Customs Board")
  expect hint(tab) == "The service still works with 1 part off. Restore all"

  // Only the wire that leaves the failed part goes dark.
  expect tab.count(css(".reached")) == tab.count(css("polyline:not(.reached)")) - 1
  press_part(tab, "Unemployment Fund")
  expect hint(tab) == "The service is down with 2 parts off. Restore all"

  // So do the three after the fund, the one that leaves their group, and the one to the answer.
  expect tab.count(css(".reached")) == tab.count(css("polyline:not(.reached)")) - 6
  press_part(tab, "Tax and Customs Board")
  expect hint(tab) == "The service still works with 1 part off. Restore all"
  expect tab.count(css(".terminal.failing")) == 0
  tab.click("Edit")
  expect tab.count(css(".failing, .reached")) == 0
}

test "removing a part starts the drill again" {
  tab = open_tab("/")
  tab.click("Try an outage")
  press_part(tab, "X-Road gateway")
  tab.click(css(".part button", text: "X-Road gateway"))
  tab.click("Remove from here")
  expect hint(tab) == "Press a part to switch it off, in every place at once."
}

test "pressing a part twice leaves it on, and doesn't zoom" {
  tab = open_tab("/")
  tab.click("Try an outage")
  tab.double_click(css("#place-1"))
  expect tab.count(css(".failing")) == 0
  expect tab.is_disabled("Zoom out") and tab.is_enabled("Zoom in")
}

test "switching one part back on leaves the others off" {
  tab = open_tab("/")
  tab.click("Try an outage")
  for name in ["X-Road gateway", "Smart-ID", "Mobile-ID", "Smart-ID"] { press_part(tab, name) }
  expect tab.texts(css(".tile.failing strong")) == ["X-Road gateway", "Mobile-ID"]
}

test "a part that's off doesn't pass that on to a part of the next plan" {
  tab = open_plan(Example.false_backup.plan())
  tab.click("Try an outage")
  press_part(tab, "Main server")
  open_text(tab, shapes.plan_of([part(0), part(1), part(2)], [99, 99, 99]).write())
  expect hint(tab) == "Press a part to switch it off, in every place at once."
}

test "when a plan arrives from elsewhere, a part stays off just if it's still the same part" {
  set_time_limit(120s)
  (was, now, still_off): (Str, Str, List<Text>) =
    each(("Main server", "Front server", []), ("99.95", "99.5", ["Main server"]))
  tab = open_plan(Example.false_backup.plan())
  tab.click("Try an outage")
  press_part(tab, "Main server")
  next = Example.false_backup.plan().write().replace(was, now)
  if each(true, false) { open_text(tab, next) } else { save_elsewhere(tab, next) }
  expect tab.texts(css(".tile.failing strong")) == still_off
}

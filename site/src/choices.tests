import test_tabs { BrowserTab, css, open_tab }
import ./helpers {
  add_offer, add_text, answer, edit_elsewhere, enter, open_plan, open_text, plan_key,
  save_elsewhere, start_from, tick_offers, ticks, verdict,
}
import ./rules/edits
import ./rules/examples { Example }

with test_tabs

fn shows_the_service(tab: BrowserTab) -> Bool { tab.texts(css(".inspector h2")) == ["Service"] }

type Loss =
  | undo_group
  | undo_file
  | undo_part
  | redo_removal
  | undo_opening
  | redo_opening
  | removal_elsewhere
  | opening_elsewhere

// Selects a block, and then takes it away.
fn lose_selected_block(tab: BrowserTab, loss: Loss) {
  match loss {
    :undo_group => tab.click("Add a group")
    :undo_file => add_text(tab, Example.blank.plan().write())
    :undo_part => {
      enter(tab, "Part to add", "DNS")
      tab.click(css("#place-8"))
    }
    :redo_removal => for step in [css("#place-3"), "Remove from here", "Undo", css("#place-3")] {
      tab.click(step)
    }
    :undo_opening | :redo_opening => {
      start_from(tab, "Parental benefit application")
      if loss == :redo_opening { tab.click("Undo") }
      tab.click(css("#place-3"))
    }
    :removal_elsewhere | :opening_elsewhere => tab.click(css("#place-3"))
  }

  expect not shows_the_service(tab)
  match loss {
    :redo_removal | :redo_opening => tab.click("Redo")
    :removal_elsewhere => edit_elsewhere(tab, :remove(3))
    :opening_elsewhere => save_elsewhere(tab, Example.benefit.plan().write())
    else => tab.click("Undo")
  }
}

test "however the selected block goes, the service's panel shows until another is chosen" {
  set_time_limit(120s)
  tab = open_plan(Example.false_backup.plan())
  lose_selected_block(tab, Loss.all[each(0..Loss.all.size)])
  expect shows_the_service(tab)
  if each(true, false) {
    enter(tab, "Part to add", "DNS")
  } else {
    edit_elsewhere(tab, :add_group(0))
  }

  expect shows_the_service(tab)
}

test "a group stays selected for as long as it's in the plan" {
  set_time_limit(120s)
  tab = open_plan(Example.false_backup.plan())
  tab.click(css(".frame strong", text: "Land Register"))
  enter(tab, "Group's name", "Deeds")
  enter(tab, "Part to add", "DNS")
  for (step, name) in [("Undo", "Deeds"), ("Undo", "Land Register"), ("Redo", "Deeds")] {
    tab.click(step)
    expect tab.value("Group's name") == name
  }

  edit_elsewhere(tab, :add_group(1))
  expect tab.value("Group's name") == "Deeds"
}

test "Redo brings a group back, but doesn't select it again" {
  tab = open_tab("/")
  for step in ["Add a group", "Undo", "Redo"] { tab.click(step) }
  expect verdict(tab) == ["The plan isn't finished"] and shows_the_service(tab)
  tab.click("Undo")
  expect verdict(tab)[1] == "53.39 min"
}

test "a part stays selected when another tab sets its uptime, but not when that renames it" {
  set_time_limit(120s)
  (first, second) = (open_tab("/"), open_tab("/"))
  for tab in [first, second] { tab.click(css(".part button", text: "Smart-ID")) }
  enter(second, "Part's uptime", "99.9")
  expect verdict(first)[1] == "51.67 min"
  expect first.value("Part's name") == "Smart-ID" and first.value("Part's uptime") == "99.9"
  enter(second, "Part's name", "Smart-ID+")
  expect verdict(first)[1] == "51.67 min" and shows_the_service(first)
}

test "an offer that its part reaches loses its tick for good" {
  tab = open_tab("/")
  tick_offers(tab, [1, 5])
  enter(tab, "Uptime of Tallinn data center", "99.94")
  expect ticks(tab) == [5] and tab.is_disabled("Tick offer 1, for Tallinn data center")
  enter(tab, "Uptime of Tallinn data center", "99.93")
  expect ticks(tab) == [5] and tab.is_enabled("Tick offer 1, for Tallinn data center")
}

test "a new offer doesn't get the tick of one that has gone" {
  tab = open_tab("/")
  tick_offers(tab, [3])
  tab.click("Remove offer 3, for X-Road gateway")
  add_offer(tab, "Smart-ID", "99.9", "1")
  expect tab.count(css(".tick")) == 6 and ticks(tab).is_empty()
}

type Arrival = file | undo | redo | other_tab | reload

test "no tick outlasts the arrival of another plan, even one with the same offers" {
  set_time_limit(120s)
  arrival = each(Arrival.file, :undo, :redo, :other_tab, :reload)
  other = edits.apply(Example.benefit.plan(), :set_promise(99.95)).write()
  tab = open_tab("/")
  if arrival is :undo | :redo { open_text(tab, other) }
  if arrival == :redo { tab.click("Undo") }
  tick_offers(tab, [1])
  expect ticks(tab) == [1]
  match arrival {
    :file => open_text(tab, other)
    :undo => tab.click("Undo")
    :redo => tab.click("Redo")
    :other_tab => save_elsewhere(tab, other)
    :reload => tab.reload()
  }

  expect tab.count(css(".tick")) == 6 and ticks(tab).is_empty()
}

test "another tab can take away a ticked offer" {
  tab = open_tab("/")
  tick_offers(tab, [1, 5])
  save_elsewhere(tab, edits.apply(Example.benefit.plan(), :remove_offer(0)).write())
  expect tab.count(css(".tick")) == 5 and ticks(tab).is_empty() and tab.is_disabled("Apply")
  expect answer(tab)[0].contains("€1,400")
}

test "opening a plan that's just like this one drops the choices, and is no step to undo" {
  tab = open_tab("/")
  tab.click(css("#place-1"))
  tick_offers(tab, [1])
  open_text(tab, Example.benefit.plan().write())
  expect shows_the_service(tab) and ticks(tab).is_empty() and tab.is_disabled("Undo")
}

test "a save by an earlier release's tab clears the ticks, but not this tab's steps" {
  tab = open_tab("/")
  tab.click("Promise 99.95%")
  tick_offers(tab, [1])
  tab.store(:local, plan_key, Example.false_backup.plan().write())
  expect tab.count(css(".tick")) == 6 and ticks(tab).is_empty() and tab.is_enabled("Undo")
}

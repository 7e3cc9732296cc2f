import test_tabs { BrowserTab, css, open_tab }
import ./helpers { add_text, edit_elsewhere, enter, open_plan, save_elsewhere, start_from, verdict }
import ./rules/examples { Example }

with test_tabs

fn shows_the_service(tab: BrowserTab) -> Bool { tab.texts(css(".inspector h2")) == ["Service"] }

type Loss =
  | undo_group
  | undo_file
  | undo_part
  | redo_removal
  | undo_opening
  | redo_opening
  | removal_elsewhere
  | opening_elsewhere

// Selects a block, and then takes it away.
fn lose_selected_block(tab: BrowserTab, loss: Loss) {
  match loss {
    :undo_group => tab.click("Add a group")
    :undo_file => add_text(tab, Example.blank.plan().write())
    :undo_part => {
      enter(tab, "Part to add", "DNS")
      tab.click(css("#place-8"))
    }
    :redo_removal => for step in [css("#place-3"), "Remove from here", "Undo", css("#place-3")] {
      tab.click(step)
    }
    :undo_opening | :redo_opening => {
      start_from(tab, "Parental benefit application")
      if loss == :redo_opening { tab.click("Undo") }
      tab.click(css("#place-3"))
    }
    :removal_elsewhere | :opening_elsewhere => tab.click(css("#place-3"))
  }

  expect not shows_the_service(tab)
  match loss {
    :redo_removal | :redo_opening => tab.click("Redo")
    :removal_elsewhere => edit_elsewhere(tab, :remove(3))
    :opening_elsewhere => save_elsewhere(tab, Example.benefit.plan().write())
    else => tab.click("Undo")
  }
}

test "however the selected block goes, the service's panel shows until another is chosen" {
  set_time_limit(120s)
  tab = open_plan(Example.false_backup.plan())
  lose_selected_block(tab, Loss.all[each(0..Loss.all.size)])
  expect shows_the_service(tab)
  if each(true, false) {
    enter(tab, "Part to add", "DNS")
  } else {
    edit_elsewhere(tab, :add_group(0))
  }

  expect shows_the_service(tab)
}

test "a group stays selected for as long as it's in the plan" {
  set_time_limit(120s)
  tab = open_plan(Example.false_backup.plan())
  tab.click(css(".frame strong", text: "Land Register"))
  enter(tab, "Group's name", "Deeds")
  enter(tab, "Part to add", "DNS")
  for (step, name) in [("Undo", "Deeds"), ("Undo", "Land Register"), ("Redo", "Deeds")] {
    tab.click(step)
    expect tab.value("Group's name") == name
  }

  edit_elsewhere(tab, :add_group(1))
  expect tab.value("Group's name") == "Deeds"
}

test "Redo brings a group back, but doesn't select it again" {
  tab = open_tab("/")
  for step in ["Add a group", "Undo", "Redo"] { tab.click(step) }
  expect verdict(tab) == ["The plan isn't finished"] and shows_the_service(tab)
  tab.click("Undo")
  expect verdict(tab)[1] == "53.39 min"
}

test "a part stays selected when another tab sets its uptime, but not when that renames it" {
  set_time_limit(120s)
  (first, second) = (open_tab("/"), open_tab("/"))
  for tab in [first, second] { tab.click(css(".part button", text: "Smart-ID")) }
  enter(second, "Part's uptime", "99.9")
  expect verdict(first)[1] == "51.67 min"
  expect first.value("Part's name") == "Smart-ID" and first.value("Part's uptime") == "99.9"
  enter(second, "Part's name", "Smart-ID+")
  expect verdict(first)[1] == "51.67 min" and shows_the_service(first)
}

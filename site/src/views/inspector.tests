import test_tabs { BrowserTab, css, open_tab, role }
import ../helpers { add_part, add_text, enter, open_plan, verdict }
import ../rules/examples { Example }
import ../rules/helpers as shapes { team }
import ../rules/plan

with test_tabs

test "a service is built up from nothing" {
  set_time_limit(120s)
  tab = open_plan(Example.blank.plan())
  expect verdict(tab) == ["The plan isn't finished"]
  add_part(tab, "Add a part", "Gateway", uptime: "99")
  expect verdict(tab)[1] == "432.00 min"

  tab.click("Add a group")
  expect tab.is_focused("Group's name")
  enter(tab, "Group's name", "Mirrors")
  expect tab.has_text(css(".answer"), "“Mirrors” is empty.") and tab.count(css(".ranking")) == 0
  for name in ["A", "B", "C"] { add_part(tab, "Add a part", name, uptime: "90") }

  // The gateway's 0.99 is multiplied by 0.999, then by 0.972, and then by 0.729.
  expect verdict(tab)[3] == "98.901%"
  tab.click("At least")
  expect verdict(tab)[3] == "96.228%"
  tab.type("Number that must work", "3")
  expect verdict(tab)[3] == "72.171%"
  tab.click("One")
  tab.click("All")
  expect verdict(tab)[3] == "72.171%"
}

test "moving a backup out of the shared building keeps the promise" {
  tab = open_plan(Example.false_backup.plan())
  expect verdict(tab) == ["We can't promise 99.95%", "47.52 min", "25.92 min", "99.89%"]
  tab.click(css("#place-7"))
  expect tab.is_visible("It's down 43.20 min a month, in both of its places at once.")
  tab.click("Swap")
  add_part(tab, "Swap it in", "Second building")

  // Each site is down 0.01099 of the time, and 0.01099² of a month is 5.22 minutes.
  expect verdict(tab) == ["We can promise 99.95%", "5.22 min", "16.38 min", "99.9879%"]
  expect tab.count(css(".shared-mark")) == 0
}

test "a backup that names a part in use is that same part" {
  tab = open_plan(Example.false_backup.plan())
  tab.click(css("#place-4"))
  tab.type("Its uptime", "not a number")
  tab.type("Part to add", "data CENTER")
  expect tab.value("Its uptime") == "99.9" and tab.is_disabled("Its uptime")
  tab.click("Add the backup")
  expect verdict(tab)[1] == "47.52 min" and tab.texts(css(".part .shared-mark")) == ["×3"]
}

test "a second need in one place makes only that site weaker" {
  tab = open_plan(Example.false_backup.plan())
  tab.click(css("#place-3"))
  tab.click("Also needs")
  add_part(tab, "Add the dependency", "Power", uptime: "50")

  // That's 0.999 × (1 − 0.505 × 0.01).
  expect verdict(tab)[3] == "99.3955%"
}

test "a half-filled form is explained, and keeps what was typed" {
  tab = open_tab("/")
  add_part(tab, "Add a part", "  ")
  expect tab.texts(role(:alert)) == ["Give the part a name."]
  add_part(tab, "Add a part", "DNS", uptime: "")
  expect tab.texts(role(:alert)) == ["Enter a percentage, such as 99.95."]
  expect tab.value("Part to add") == "DNS" and tab.is_disabled("Undo")
}

test "a part is renamed everywhere, but not to another's name" {
  tab = open_tab("/")
  tab.click(css("#place-8"))
  enter(tab, "Part's name", "tartu data center")
  expect tab.texts(role(:alert)) == ["Another part has that name."]
  enter(tab, "Part's name", "Riigipilv")
  expect tab.count(css(".tile strong", text: "Riigipilv")) == 3
}

test "an entry that's left by selecting another block goes to the part that it was for" {
  tab = open_tab("/")
  tab.click(css("#place-1"))
  tab.type("Part's uptime", "97")
  tab.click(css("#place-3"))
  expect tab.value("Uptime of X-Road gateway") == "97" and tab.value("Part's uptime") == "99.5"
}

test "a group that needs more members than it has gives no figure" {
  tab = open_tab("/")
  for name in ["Tax and Customs Board", "Health Insurance Fund"] {
    tab.click(css(".part button", text: name))
    tab.click("Remove from here")
  }

  expect verdict(tab) == ["The plan isn't finished"]
  expect tab.has_text(css(".answer"), "“Income checks” needs 2 members to work, but has only 1.")
  tab.click("Undo")
  tab.click("Undo")
  expect verdict(tab)[1] == "53.39 min"
}

test "a double click on Remove doesn't take the group as well" {
  tab = open_tab("/")
  tab.click(css(".part button", text: "Smart-ID"))
  tab.double_click("Remove from here")
  expect tab.value("Group's name") == "Sign-in" and tab.count(css(".tile")) == 14
}

test "the panel shows the selected group's rule, and the selected part's own downtime" {
  tab = open_tab("/")
  expect tab.texts(css(".rule [aria-pressed=true]")) == ["All"]
  tab.click(css(".frame strong", text: "Income checks"))
  expect tab.texts(css(".rule [aria-pressed=true]")) == ["At least"]
  tab.click(css(".frame strong", text: "Sign-in"))
  expect tab.texts(css(".rule [aria-pressed=true]")) == ["One"]

  tab.click(css("#place-8"))
  expect tab.is_visible("It's down 34.56 min a month, in all 3 of its places at once.")
  tab.click("Also needs")
  expect tab.texts(css(".adding [aria-pressed=true]")) == ["Also needs"]
}

test "a stray space in a shared part's name doesn't make it a part of its own" {
  tab = open_plan(Example.false_backup.plan())
  tab.click(css("#place-7"))
  tab.click("Swap")
  add_part(tab, "Swap it in", "Data  center")
  expect verdict(tab)[..2] == ["We can't promise 99.95%", "47.52 min"]
}

test "a saved plan with two parts that look alike still opens, and is warned of until it's mended" {
  saved = Example.false_backup.plan().write().replace("Backup server", "Main  server")
  tab = open_plan(plan.read(saved))
  expect verdict(tab)[1] == "47.52 min"
  expect tab.has_text(role(:alert), "Two parts are called “Main server”")
  tab.click(css("#place-6"))
  tab.click("Swap")
  add_part(tab, "Swap it in", "Main server")

  // The one server and its building are up 0.99 × 0.999 of the time.
  expect verdict(tab)[3] == "98.901%" and tab.count(role(:alert)) == 0
}

// The example whose two servers share a building, here called "Data center - Tallinn".
fn open_with_dashed_name() -> BrowserTab {
  open_plan(edits.apply(Example.false_backup.plan(), :rename_part(1, "Data center - Tallinn")))
}

fn swap(tab: BrowserTab, place: Int, name: Str) {
  tab.click(css("#place-{place}"))
  tab.click("Swap")
  add_part(tab, "Swap it in", name)
}

fn names_in_diagram(tab: BrowserTab) -> List<Text> { tab.texts(css(".tile strong")) }

test "another kind of dash, or other spaces beside it, doesn't split a data center in two" {
  tab = open_with_dashed_name()
  swap(tab, 7, each("Data center – Tallinn", "data center—Tallinn", "Data center-Tallinn"))
  expect verdict(tab)[..2] == ["We can't promise 99.95%", "47.52 min"]
  expect tab.count(css(".rank")) == 3
  expect names_in_diagram(tab)
    == ["Main server", "Data center - Tallinn", "Backup server", "Data center - Tallinn"]
}

test "another word, or a space in place of the dash, makes another data center" {
  tab = open_with_dashed_name()
  swap(tab, 7, each("Data center - Tartu", "Data center Tallinn"))
  expect verdict(tab)[..2] == ["We can promise 99.95%", "5.22 min"]
  expect tab.count(css(".rank")) == 4 and tab.count(role(:alert)) == 0
}

test "a part can't take another's name by writing its dash as a minus sign" {
  tab = open_with_dashed_name()
  tab.click(css("#place-6"))
  enter(tab, "Part's name", "Data center\u{2212}Tallinn")
  expect tab.texts(role(:alert)) == ["Another part has that name."]
}

test "a part's own dash can be changed, in all its places" {
  tab = open_with_dashed_name()
  tab.click(css("#place-4"))
  enter(tab, "Part's name", "Data center – Tallinn")
  expect names_in_diagram(tab)
    == ["Main server", "Data center – Tallinn", "Backup server", "Data center – Tallinn"]
  expect verdict(tab)[1] == "47.52 min"
}

// No edit makes this plan now, so one of its dashes is put into the saved text.
fn open_with_two_dashes() -> BrowserTab {
  named = edits.apply(Example.false_backup.plan(), :rename_part(1, "Data center - Tallinn"))
  split = edits.apply(named, :attach(7, :replacement, Entry { name: "Second", uptime: 99.9 }))
  open_plan(plan.read(split.write().replace("Second", "Data center – Tallinn")))
}

test "a saved plan with names that differ by a dash keeps its figures, and is warned of" {
  tab = open_with_two_dashes()
  expect verdict(tab)[1] == "5.22 min"
  expect tab.has_text(role(:alert), "Two parts are called “Data center – Tallinn”")
  tab.click(css("#place-7"))
  enter(tab, "Part's name", "Data center – Tartu")
  expect verdict(tab)[1] == "5.22 min" and tab.count(role(:alert)) == 0
}

test "either of two parts that look alike can be swapped for the other, as the warning says" {
  (place, other) = each((7, "Data center - Tallinn"), (4, "Data center – Tallinn"))
  tab = open_with_two_dashes()
  swap(tab, place, other)
  expect names_in_diagram(tab) == ["Main server", other, "Backup server", other]
  expect verdict(tab)[1] == "47.52 min" and tab.count(role(:alert)) == 0
}

test "after an Undo, two parts that are added to the service both join it" {
  set_time_limit(120s)
  tab = open_tab("/")
  if each(true, false) {
    tab.click("Add a group")
  } else {
    add_text(
      tab,
      team([("Bank link", 99.5), ("Card gateway", 99)], name: "Payments", rule: :one).write(),
    )
  }

  tab.click("Undo")
  for name in ["DNS", "Firewall"] {
    enter(tab, "Part to add", name)
    expect tab.texts(css(".inspector h2")) == ["Service"]
  }

  expect tab.count(css("[role=treeitem][aria-level='1']")) == 7 and verdict(tab)[1] == "139.64 min"
}

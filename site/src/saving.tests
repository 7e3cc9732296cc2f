import test_tabs { TabStorageArea, css, open_blank_tab, open_tab, role }
import ./helpers { enter, open_plan, plan_key, save_unheard, saved_text, start_from, verdict }
import ./rules/edits
import ./rules/helpers as shapes

with test_tabs

test "the plan is kept after a reload, and Undo can't erase another tab's work" {
  (first, second) = (open_tab("/"), open_tab("/"))
  first.click("Promise 99%")
  expect second.value("Monthly promise") == "99" and first.is_enabled("Undo")
  second.click("Promise 99.5%")
  expect first.value("Monthly promise") == "99.5" and first.is_disabled("Undo")
  first.reload()
  expect first.value("Monthly promise") == "99.5"
}

// A test can't kill the browser, so this looks in the one area that outlasts that.
test "an edit is saved where a crash can't take it" {
  tab = open_tab("/")
  tab.click("Promise 99%")
  expect saved_text(tab) == edits.apply(Example.benefit.plan(), :set_promise(99)).write()
}

fn newer_work() -> Text { shapes.plan_of([shapes.part(0)], [90]).write() }

test "an edit doesn't erase work that this tab hasn't heard of yet" {
  tab = open_tab("/")
  save_unheard(tab, newer_work())
  tab.click("Promise 99%")
  expect saved_text(tab) == newer_work()
}

type Save = field | removal | undo | redo | example

test "a tab that's behind catches up and says so, whichever way it tries to save" {
  set_time_limit(120s)
  save = each(Save.field, :removal, :undo, :redo, :example)
  tab = open_tab("/")
  for step in ["Promise 99%", "Promise 99.9%", "Promise 99.5%", "Undo"] { tab.click(step) }
  tab.click(css("#place-1"))
  save_unheard(tab, newer_work())
  match save {
    :field => enter(tab, "Part's uptime", "50")
    :removal => tab.click("Remove from here")
    :undo => tab.click("Undo")
    :redo => tab.click("Redo")
    :example => start_from(tab, "An empty plan")
  }

  expect saved_text(tab) == newer_work() and verdict(tab)[3] == "90%"
  expect tab.has_text(css(".toasts"), "changed in another tab")
  expect tab.is_disabled("Undo") and tab.is_disabled("Redo")
  tab.click("Promise 99.95%")
  expect verdict(tab) == ["We can't promise 99.95%", "4,320.00 min", "4,298.40 min", "90%"]
}

test "editing goes on while the browser's storage is full, and is saved once there's room" {
  tab = open_plan(Example.false_backup.plan())
  tab.set_storage_full(true)
  tab.click("Promise 99%")
  enter(tab, "Uptime of Data center", "100")
  expect verdict(tab)[..2] == ["We can promise 99%", "4.32 min"]
  tab.set_storage_full(false)
  tab.click("Promise 99.5%")
  tab.reload()
  expect verdict(tab)[..2] == ["We can promise 99.5%", "4.32 min"]
  expect tab.browser_messages().is_empty()
}

test "a reload asks first while the plan couldn't be saved" {
  tab = open_tab("/")
  tab.set_storage_full(true)
  tab.click("Promise 99%")
  tab.reload()
  expect tab.browser_messages() == ["Leave site?"]
}

test "a saved plan that can't be read gives way to the example, with a warning" {
  tab = open_tab("/")
  tab.store(each(TabStorageArea.unsent, :local), plan_key, `{"promise": 99}`)
  tab.reload()
  expect tab.has_text(role(:alert), "couldn't be read") and verdict(tab)[1] == "53.39 min"
  tab.click("Promise 99%")
  expect tab.count(role(:alert)) == 0
}

test "a plan that an earlier release saved is still there, and later edits take its place" {
  tab = open_blank_tab()
  tab.store(:local, plan_key, Example.false_backup.plan().write())
  tab.visit("/")
  expect verdict(tab)[..2] == ["We can't promise 99.95%", "47.52 min"]
  tab.click("Promise 99%")
  tab.reload()
  expect verdict(tab)[..2] == ["We can promise 99%", "47.52 min"]
}

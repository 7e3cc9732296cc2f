import test_tabs { css, open_tab, role }

with test_tabs

test "each form says which of the plan's parts a name stands for" {
  tab = open_tab("/")
  tab.type("New offer's part", "smart-id")
  expect tab.texts(css(".add-offer > small")) == ["Smart-ID is at 99.5% now."]
  tab.type("Part to add", "tartu data center")
  expect tab.value("Its uptime") == "99.8"
  expect tab.texts(css(".add-part > small"))
    == ["This shares Tartu data center, which fails in all its places at once."]
}

test "each form suggests the parts that match, and typing or a pick ends its refusal" {
  set_time_limit(120s)
  (field, other, button) = each(
    ("Part to add", "Its uptime", "Add a part"),
    ("New offer's part", "New offer's price", "Add the offer"),
  )
  tab = open_tab("/")
  tab.click(button)
  expect tab.count(role(:alert)) == 1
  tab.type(other, "x")
  expect tab.count(role(:alert)) == 0

  tab.type(field, " data ")
  tab.press_in(field, "enter")
  expect tab.count(role(:alert)) == 1
  tab.press_in(field, "down")
  expect tab.texts(css("[role=option]")) == ["Tallinn data center", "Tartu data center"]
  tab.click(role(:option, "Tartu data center"))
  expect tab.value(field) == "Tartu data center" and tab.count(role(:alert)) == 0
}

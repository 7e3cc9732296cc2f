import ./examples { Example }

fn sample() -> Plan { Example.false_backup.plan() }

test "every example passes the checks, and reads back as it was written" (example: Example) {
  expect read(example.plan().write()) == example.plan()
}

test "a shared part is listed once, with a place for each appearance" {
  plan = sample()
  expect plan.parts.map(part => part.name) == ["Main server", "Data center", "Backup server"]
  expect plan.part_named(" data CENTER")?.id == 1
  expect plan.places_of(1).map(place => plan.group_around(place.id)?.id) == [2, 5]
}

fn read_with(before: Str, after: Str) -> Plan {
  written = sample().write()
  expect written.contains(before)
  read(written.replace(before, after))
}

test "a damaged plan is refused" {
  expect read("") fails Refusal.damaged
  expect read("[".repeat(5000)) fails Refusal.damaged
  expect read_with("99.95", "100.01") fails Refusal.damaged
  expect read_with(`"part":2`, `"part":9`) fails Refusal.damaged
  expect read_with(`"id":7`, `"id":6`) fails Refusal.damaged
  expect read_with(`"id":2,"name":"Backup`, `"id":0,"name":"Backup`) fails Refusal.damaged
  expect read_with(`"one"`, `{"at_least":0}`) fails Refusal.damaged
  expect read_with("Backup server", "MAIN SERVER") fails Refusal.name_taken
  expect read_with("Backup server", " ") fails Refusal.no_name
  expect read_with("Backup server", "õ".repeat(61)) fails Refusal.long_name
}

// People have files and links in this form, so it has to stay readable.
test "a plan from the first release reads as it did, without the part that it doesn't use" {
  parts = `{"id":7,"name":"Spare","uptime":50},{"id":3,"name":"DNS","uptime":99.5}`
  service = `{"id":0,"name":"S","rule":{"at_least":1},"members":[{"place":{"id":1,"part":3}}]}`
  plan = read(`{"promise":99.9,"parts":[` + parts + `],"service":` + service + "}")
  expect plan.promise == 99.9 and plan.parts == [Part { id: 3, name: "DNS", uptime: 99.5 }]
  expect plan.service
    == Group { id: 0, name: "S", rule: :at_least(1), members: [:place(Place { id: 1, part: 3 })] }
  expect plan.offers.is_empty()
}

test "a part's or a group's name can have 60 characters, and no more" {
  for name in ["Backup server", "Land Register lookup"] {
    expect read_with(name, "õ".repeat(60)) succeeds
    expect read_with(name, "õ".repeat(61)) fails Refusal.long_name
  }
}

fn read_offers(offers: [Text]) -> Plan {
  read_with(`"offers":[]`, `"offers":[` + offers.join(",") + "]")
}

fn offer_text(id: Int, part: Int = 0, uptime: Str = "99.9", price: Str = "100") -> Text {
  `{"id":` + "{id}" + `,"part":` + "{part}" + `,"uptime":` + uptime + `,"price":` + price + "}"
}

test "offers are read in their order, even one that its part has caught up with" {
  expect read_offers([
    offer_text(5, part: 2, price: "1000000"),
    offer_text(1, uptime: "50", price: "0"),
  ]).offers
    == [
      Offer { id: 5, part: 2, uptime: 99.9, price: 1_000_000 },
      Offer { id: 1, part: 0, uptime: 50, price: 0 },
    ]
  expect read_offers(List.filled_by(12, id => offer_text(id))).offers.size == 12
}

test "a plan with damaged offers, or too many, is refused" {
  expect read_offers(List.filled_by(13, id => offer_text(id))) fails Refusal.too_many_offers
  expect read_offers([offer_text(0), offer_text(0)]) fails Refusal.damaged
  expect read_offers([offer_text(0, part: 9)]) fails Refusal.damaged
  expect read_offers([offer_text(0, uptime: "100.1")]) fails Refusal.damaged
  expect read_offers([offer_text(0, price: each("-1", "12.5", "1000001"))]) fails Refusal.damaged
}

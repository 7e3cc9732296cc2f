import ./examples { Example }

fn sample() -> Plan { Example.false_backup.plan() }

test "every example passes the checks, and reads back as it was written" (example: Example) {
  expect read(example.plan().write()) == example.plan()
}

test "a shared part is listed once, with a place for each appearance" {
  plan = sample()
  expect plan.parts.map(part => part.name) == ["Main server", "Data center", "Backup server"]
  expect plan.part_named(" data CENTER")?.id == 1
  expect plan.places_of(1).map(place => plan.group_around(place.id)?.id) == [2, 5]
}

fn read_with(before: Str, after: Str) -> Plan {
  written = sample().write()
  expect written.contains(before)
  read(written.replace(before, after))
}

test "a damaged plan is refused" {
  expect read("") fails Refusal.damaged
  expect read("[".repeat(5000)) fails Refusal.damaged
  expect read_with("99.95", "100.01") fails Refusal.damaged
  expect read_with(`"part":2`, `"part":9`) fails Refusal.damaged
  expect read_with(`"id":7`, `"id":6`) fails Refusal.damaged
  expect read_with(`"id":2,"name":"Backup`, `"id":0,"name":"Backup`) fails Refusal.damaged
  expect read_with(`"one"`, `{"at_least":0}`) fails Refusal.damaged
  expect read_with("Backup server", "MAIN SERVER") fails Refusal.name_taken
  expect read_with("Backup server", " ") fails Refusal.no_name
  expect read_with("Backup server", "õ".repeat(61)) fails Refusal.long_name
}

// People have files and links in this form, so it has to stay readable.
test "a plan from the first release reads as it did, without the part that it doesn't use" {
  parts = `{"id":7,"name":"Spare","uptime":50},{"id":3,"name":"DNS","uptime":99.5}`
  service = `{"id":0,"name":"S","rule":{"at_least":1},"members":[{"place":{"id":1,"part":3}}]}`
  plan = read(`{"promise":99.9,"parts":[` + parts + `],"service":` + service + "}")
  expect plan.promise == 99.9 and plan.parts == [Part { id: 3, name: "DNS", uptime: 99.5 }]
  expect plan.service
    == Group { id: 0, name: "S", rule: :at_least(1), members: [:place(Place { id: 1, part: 3 })] }
}

test "a part's or a group's name can have 60 characters, and no more" {
  for name in ["Backup server", "Land Register lookup"] {
    expect read_with(name, "õ".repeat(60)) succeeds
    expect read_with(name, "õ".repeat(61)) fails Refusal.long_name
  }
}

import ./examples { Example }

// Its blocks are the service (0), the register (1), the main site (2) with places 3 and 4, and the
// backup site (5) with places 6 and 7.
fn sample() -> Plan { Example.false_backup.plan() }

fn entry(name: Str) -> Entry { Entry { name, uptime: 95 } }

fn outline(within: Plan, block: Block) -> Text {
  :group(group) = block else return within.name_of(block)
  rule = match group.rule {
    :all => "all"
    :one => "one"
    :at_least(count) => "{count}"
  }

  "{rule}({group.members.map(member => outline(within, member)).join(", ")})"
}

fn register_after(change: Edit) -> Text {
  after = apply(sample(), change)
  outline(after, after.service.members[0])
}

test "a name that's in use shares that part, which keeps its uptime" {
  after = apply(sample(), :add_part(0, entry(" DATA center ")))
  expect after.parts == sample().parts and after.places_of(1).size == 3
}

test "a part is attached in one place only" {
  expect register_after(:attach(4, :backup, entry("Cloud")))
    == "one(all(Main server, one(Data center, Cloud)), all(Backup server, Data center))"
  expect register_after(:attach(3, :dependency, entry("Power")))
    == "one(all(Main server, Power, Data center), all(Backup server, Data center))"
  expect register_after(:attach(7, :replacement, entry("Tartu")))
    == "one(all(Main server, Data center), all(Backup server, Tartu))"
}

test "a part can't be attached to a group" {
  expect apply(sample(), :attach(1, :replacement, entry("Cloud"))) fails Refusal.gone
}

test "a part is forgotten only when its last place is removed" {
  once = apply(sample(), :remove(4))
  expect once.parts.map(part => part.name) == ["Main server", "Backup server", "Data center"]
  expect apply(once, :remove(5)).parts.map(part => part.name) == ["Main server"]
}

test "a block moves with all that's in it, but not into itself" {
  expect register_after(:move(5, 2, 4))
    == "one(all(Main server, all(Backup server, Data center), Data center))"
  expect apply(sample(), :move(1, 5, none)) fails Refusal.inside_itself
  expect apply(sample(), :move(1, 1, none)) fails Refusal.inside_itself
  expect apply(sample(), :remove(0)) fails Refusal.gone
}

test "a plan grows to each limit and no further" {
  var many = Example.blank.plan(), shared = Example.blank.plan(), deep = Example.blank.plan()
  for number in 0..60 { many = apply(many, :add_part(0, entry("Part {number}"))) }
  expect apply(many, :add_part(0, entry("One more"))) fails Refusal.too_many_parts
  for _ in 1..200 { shared = apply(shared, :add_part(0, entry("Again"))) }
  expect apply(shared, :add_group(0)) fails Refusal.too_many_blocks
  for id in 0..7 { deep = apply(deep, :add_group(id)) }
  expect apply(deep, :add_group(7)) fails Refusal.too_deep
  expect plan.read(deep.write()) == deep
}

type Id = Int where 0 <= it <= 10
type Step = add(Id, Id) | nest(Id) | attach(Id, Relation, Id) | remove(Id) | move(Id, Id, Id)

test "no run of edits damages a plan, or loses a place that wasn't removed" (steps: List<Step>) {
  var current = sample()
  for step in steps {
    (change, gain): (Edit, Int) = match step {
      :add(group, name) => (:add_part(group, entry("P{name}")), 1)
      :nest(group) => (:add_group(group), 0)
      :attach(id, relation, name) =>
        (:attach(id, relation, entry("P{name}")), if relation == :replacement { 0 } else { 1 })
      :remove(id) => (:remove(id), 0 - (current.block(id)?.places().size else 0))
      :move(id, into, next) => (:move(id, into, next), 0)
    }

    after = apply(current, change) catch refusal {
      expect refusal != Refusal.damaged
      continue
    }

    expect after.root().places().size == current.root().places().size + gain
    expect plan.read(after.write()) == after
    current = after
  }
}

// Plans to start from. The agencies are real, but the uptimes, hosting and offers are made up.
import ./blocks { Block, Group, Part, Place, Rule }
import ./offers { Offer }
import ./percent { Percent }
import ./plan { Draft, Plan }
import ./price { Price }

pub table Example | title: Str {
  benefit         | "Parental benefit application"
  false_backup    | "A backup in the same building"
  blank           | "An empty plan"
}

pub fn Example.plan(self) -> Plan {
  match self {
    :benefit => benefit()
    :false_backup => false_backup()
    :blank => finish("My service", 99.9, [])
  }
}

fn benefit() -> Plan {
  tallinn = Sketch.part("Tallinn data center", 99.92)
  tartu = Sketch.part("Tartu data center", 99.8)
  finish(
    "Parental benefit application",
    99.9,
    [
      :part("X-Road gateway", 99.98),
      :group("Sign-in", :one, [:part("Smart-ID", 99.5), :part("Mobile-ID", 99)]),
      :group("Population Register", :one, [
        site("Population main", 99.7, tallinn),
        site("Population backup", 99, tartu),
      ]),
      :group("Business Register", :one, [
        site("Business main", 99.6, tallinn),
        site("Business backup", 99, tallinn),
      ]),
      :group("Income checks", :at_least(2), [
        :part("Tax and Customs Board", 99.7),
        :part("Health Insurance Fund", 99.5),
        site("Unemployment Fund", 99, tartu),
      ]),
    ],
    quotes: [
      ("Tallinn data center", 99.94, 900),
      ("Tallinn data center", 99.99, 4000),
      ("X-Road gateway", 99.99, 700),
      ("Unemployment Fund", 99.9, 300),
      ("Mobile-ID", 99.9, 150),
      ("Business backup", 99.9, 250),
    ],
  )
}

fn false_backup() -> Plan {
  building = Sketch.part("Data center", 99.9)
  finish("Land Register lookup", 99.95, [
    :group("Land Register", :one, [
      site("Main server", 99, building),
      site("Backup server", 99, building),
    ]),
  ])
}

// A block as it's written here, before it has any ids.
type Sketch = part(Text, Percent) | group(Text, Rule, List<Sketch>)

fn site(name: Str, uptime: Percent, host: Sketch) -> Sketch {
  :group("", :all, [:part(name, uptime), host])
}

fn finish(
  name: Str,
  promise: Percent,
  members: [Sketch],
  quotes: [(Text, Percent, Price)] = [],
) -> Plan {
  var parts = List<Part>(), last_id = 0
  blocks = members.map(member => number(member, edit parts, edit last_id))
  offers = List.filled_by(quotes.size, id => {
    (quoted, uptime, price) = quotes[id]
    part = parts.first_where(it => it.name == quoted) else panic("an offer is for a listed part")
    Offer { id, part: part.id, uptime, price }
  })

  service = Group { id: 0, name, rule: :all, members: blocks }
  draft = Draft { promise, parts, service, offers }
  draft.checked() catch _ { panic("the examples are within the limits") }
}

fn number(sketch: Sketch, edit parts: List<Part>, edit last_id: Int) -> Block {
  last_id += 1
  id = last_id
  match sketch {
    :part(name, uptime) => {
      part = parts.find_where(it => it.name == name) else parts.size
      if part == parts.size { parts.push(Part { id: part, name, uptime }) }
      :place(Place { id, part })
    }
    :group(name, rule, members) => :group(Group {
      id,
      name,
      rule,
      members: members.map(it => number(it, edit parts, edit last_id)),
    })
  }
}

import ./edits { apply }
import ./examples { Example }
import ./helpers { part, plan_of, team, with_offers }
import ./percent { Percent }
import ./plan { Draft, Refusal }

fn joined(mine: Plan, theirs: Plan) -> Plan { apply(mine, :add_plan(mine.service.id, theirs)) }

// What's in each place, in reading order.
fn placed(within: Plan) -> List<Text> {
  within.root()
    .places()
    .map(place => within.part(place.part))
    .map(it => "{it.name} {percent.show(it.uptime)}")
}

test "a name that I have is my part, with my spelling and my uptime" {
  mine = team([("DNS", 99), ("DC-1", 99.9)])
  theirs = team([(each("DC-1", "dc-1", " DC – 1\u{200b}"), each(Percent(50), 100)), ("Bank", 98)])
  after = joined(mine, theirs)
  expect placed(after) == ["DNS 99%", "DC-1 99.9%", "DC-1 99.9%", "Bank 98%"]
  expect after.parts.size == 3 and after.look_alike() is none
}

test "their offers for a part that we share are for my part, even if they're no better" {
  mine = with_offers(team([("DNS", 99), ("DC", 99.9)]), [(1, 99.99, 5)])
  theirs = with_offers(team([("dc", 90), ("Bank", 98)]), [(1, 99, 7), (0, 95, 6), (0, 99.99, 5)])
  after = joined(mine, theirs)
  expect after.offers.map(it => "{after.part(it.part).name} {percent.show(it.uptime)} {it.price}")
    == ["DC 99.99% 5", "Bank 99% 7", "DC 95% 6", "DC 99.99% 5"]
}

test "their names that look alike stay apart, unless I have that name" {
  pair = team([("DC-1", 90), ("DC – 1", 80)])
  apart = joined(team([("DNS", 99)]), pair)
  expect placed(apart) == ["DNS 99%", "DC-1 90%", "DC – 1 80%"] and apart.look_alike() is not none
  expect placed(joined(team([("DC — 1", 99)]), pair)) == List<Text>.filled(3, "DC — 1 99%")
  expect placed(joined(pair, pair)) == placed(pair) + placed(pair)
}

test "a file's ids can be any numbers, and so can mine" {
  (low, high) = (Int.min_value(), Int.max_value())
  odd = Draft {
    promise: 99,
    parts: [Part { id: high, name: "A", uptime: 90 }, Part { id: low, name: "B", uptime: 80 }],
    service: Group {
      id: high,
      name: "",
      rule: :one,
      members: [:place(Place { id: low, part: high }), :place(Place { id: 0, part: low })],
    },
    offers: [Offer { id: high, part: low, uptime: 99, price: 1 }],
  }.checked()

  plain = with_offers(team([("C", 70)]), [(0, 99, 2)])
  (mine, theirs) = each((odd, plain), (plain, odd), (odd, odd))
  after = joined(mine, theirs)
  expect placed(after) == placed(mine) + placed(theirs) and after.offers.size == 2
}

test "a part that we share counts once toward the limit" {
  full = plan_of(List.filled_by(60, id => part(id)), List<Percent>.filled(60, 99))
  expect joined(full, full).parts.size == 60
  expect joined(full, team([("One more", 99)])) fails Refusal.too_many_parts
}

test "a plan is added up to 200 blocks, and only to a group that's there" {
  mine = plan_of(List.filled(99, part(0)), [99])
  expect joined(mine, mine).root().flattened().size == 200
  expect joined(mine, plan_of(List.filled(100, part(0)), [99])) fails Refusal.too_many_blocks
  expect apply(mine, :add_plan(each(1, 100), Example.blank.plan())) fails Refusal.gone
}

import ./examples { Example }
import ./forecast
import ./minutes { Minutes }
import ./percent { Steps }

// Its blocks are the service (0), the register (1), the main site (2) with places 3 and 4, and the
// backup site (5) with places 6 and 7.
fn sample() -> Plan { Example.false_backup.plan() }

fn entry(name: Str) -> Entry { Entry { name, uptime: 95 } }

fn outline(within: Plan, block: Block) -> Text {
  :group(group) = block else return within.name_of(block)
  rule = match group.rule {
    :all => "all"
    :one => "one"
    :at_least(count) => "{count}"
  }

  "{rule}({group.members.map(member => outline(within, member)).join(", ")})"
}

fn register_after(change: Edit) -> Text {
  after = apply(sample(), change)
  outline(after, after.service.members[0])
}

test "a name that's in use shares that part, which keeps its uptime" {
  after = apply(sample(), :add_part(0, entry(" DATA center ")))
  expect after.parts == sample().parts and after.places_of(1).size == 3
}

test "an Estonian name is the same part in any case, however its letters were typed" {
  once = apply(sample(), :add_part(0, entry("Äriregister")))
  for name in ["äriregister", "A\u{308}RIREGISTER"] {
    expect apply(once, :add_part(0, entry(name))).parts == once.parts
  }
}

// Ways to write "X-Road gateway" that look the same on the page.
fn disguises() -> List<Text> {
  var found = List<Text>()
  for gap in [" ", "  ", "\t", "\u{a0}", "\u{202f}", " \u{200b} "] {
    for hyphen in ["-", "\u{2010}", "\u{2011}"] {
      for hidden in ["", "\u{ad}", "\u{200b}", "\u{200e}", "\u{feff}"] {
        found.push("{hidden}X{hyphen}Road{gap}gate{hidden}way{gap}{hidden}")
      }
    }
  }

  found
}

test "a name that looks like a part's is that part, however it comes into the plan" {
  before = Example.benefit.plan()
  for name in disguises() {
    changes = [Edit.add_part(0, entry(name))]
      + Relation.all.map(relation => Edit.attach(8, relation, entry(name)))
    for change in changes {
      after = apply(before, change)
      expect after.parts.size == before.parts.size and after.places_of(0).size == 2
    }

    expect apply(before, :rename_part(1, name)) fails Refusal.name_taken
    expect apply(before, :rename_part(0, name)) succeeds
  }
}

test "names that look different are different parts" {
  var current = Example.blank.plan()
  names: List<Text> = ["DC 1 2", "DC 12", "DC12", "DC-12", "DC1²", "Oismae", "Õismäe"]
  for name in names { current = apply(current, :add_part(0, entry(name))) }
  expect current.parts.map(part => part.name) == names
}

table Dash | typed: Str {
  plain    | "-"
  hyphen   | "\u{2010}"
  no_break | "\u{2011}"
  figure   | "\u{2012}"
  en       | "\u{2013}"
  em       | "\u{2014}"
  bar      | "\u{2015}"
  minus    | "\u{2212}"
}

table Gap  | typed: Str {
  nothing  | ""
  space    | " "
  no_break | "\u{a0}"
  thin     | "\u{2009}"
  hidden   | " \u{200b} "
}

// One way to write a dash.
data Style { before: Gap, dash: Dash, after: Gap }

// Where a name has its dashes, if it has any. No two of these are the same name.
table Pattern | text: Str {
  joined      | "DCTallinn1"
  spaced      | "DC Tallinn 1"
  early       | "DC-Tallinn 1"
  late        | "DC Tallinn-1"
  both        | "DC-Tallinn-1"
  doubled     | "DC--Tallinn 1"
  leading     | "-DC Tallinn 1"
  trailing    | "DC Tallinn 1-"
}

fn written(pattern: Pattern, styles: [Style; 2]) -> Text {
  pieces = pattern.text.split('-').list()
  var name: Text = pieces[0]
  for at, piece in pieces[1..] {
    name.add("{styles[at].before.typed}{styles[at].dash.typed}{styles[at].after.typed}{piece}")
  }

  name
}

test "names are one part just when their dashes are in the same places, however those are written" (
  first_styles: [Style; 2],
  second_styles: [Style; 2],
  first_pattern: Pattern,
) {
  first = written(first_pattern, first_styles)
  before = apply(sample(), :rename_part(1, first))
  for pattern in Pattern.all {
    second = written(pattern, second_styles)
    is_same = pattern == first_pattern
    changes = [Edit.add_part(0, entry(second))]
      + Relation.all.map(relation => Edit.attach(7, relation, entry(second)))
    for change in changes {
      after = apply(before, change)
      expect after.parts.size == if is_same { 3 } else { 4 }
      expect after.part(1).name == unicode.trim(first)
    }

    if is_same {
      expect apply(before, :rename_part(2, second)) fails Refusal.name_taken
    } else {
      expect apply(before, :rename_part(2, second)).look_alike() is none
    }

    expect apply(before, :rename_part(1, second)).part(1).name == unicode.trim(second)
  }
}

test "a part is attached in one place only" {
  expect register_after(:attach(4, :backup, entry("Cloud")))
    == "one(all(Main server, one(Data center, Cloud)), all(Backup server, Data center))"
  expect register_after(:attach(3, :dependency, entry("Power")))
    == "one(all(Main server, Power, Data center), all(Backup server, Data center))"
  expect register_after(:attach(7, :replacement, entry("Tartu")))
    == "one(all(Main server, Data center), all(Backup server, Tartu))"
}

test "a part can't be attached to a group" {
  expect apply(sample(), :attach(1, :replacement, entry("Cloud"))) fails Refusal.gone
}

test "a part is forgotten only when its last place is removed" {
  once = apply(sample(), :remove(4))
  expect once.parts.map(part => part.name) == ["Main server", "Backup server", "Data center"]
  expect apply(once, :remove(5)).parts.map(part => part.name) == ["Main server"]
}

test "a block moves with all that's in it, but not into itself" {
  expect register_after(:move(5, 2, 4))
    == "one(all(Main server, all(Backup server, Data center), Data center))"
  expect apply(sample(), :move(1, 5, none)) fails Refusal.inside_itself
  expect apply(sample(), :move(1, 1, none)) fails Refusal.inside_itself
  expect apply(sample(), :remove(0)) fails Refusal.gone
}

test "a plan grows to each limit and no further" {
  var many = Example.blank.plan(), shared = Example.blank.plan(), deep = Example.blank.plan()
  for number in 0..60 { many = apply(many, :add_part(0, entry("Part {number}"))) }
  expect apply(many, :add_part(0, entry("One more"))) fails Refusal.too_many_parts
  for _ in 1..200 { shared = apply(shared, :add_part(0, entry("Again"))) }
  expect apply(shared, :add_group(0)) fails Refusal.too_many_blocks
  for id in 0..7 { deep = apply(deep, :add_group(id)) }
  expect apply(deep, :add_group(7)) fails Refusal.too_deep
  expect plan.read(deep.write()) == deep
}

type Id = Int where 0 <= it <= 10
type Step = add(Id, Id) | nest(Id) | attach(Id, Relation, Id) | remove(Id) | move(Id, Id, Id)

test "no run of edits damages a plan, or loses a place that wasn't removed" (steps: List<Step>) {
  var current = sample()
  for step in steps {
    (change, gain): (Edit, Int) = match step {
      :add(group, name) => (:add_part(group, entry("P{name}")), 1)
      :nest(group) => (:add_group(group), 0)
      :attach(id, relation, name) =>
        (:attach(id, relation, entry("P{name}")), if relation == :replacement { 0 } else { 1 })
      :remove(id) => (:remove(id), 0 - (current.block(id)?.places().size else 0))
      :move(id, into, next) => (:move(id, into, next), 0)
    }

    after = apply(current, change) catch refusal {
      expect refusal != Refusal.damaged
      continue
    }

    expect after.root().places().size == current.root().places().size + gain
    expect plan.read(after.write()) == after
    current = after
  }
}

// A plain model of a plan. Its blocks are in one flat list, where each names the group that it's
// in, and a group's members are in the list's order. A place or an offer goes by its part's name.
type Content = part(Text) | group(Text, Rule)
data Node { id: Int, parent: Int?, content: Content }
data Quote { id: Int, part: Text, uptime: Percent, price: Price }
data Model { promise: Percent, uptimes: Map<Text, Percent>, nodes: List<Node>, quotes: List<Quote> }

fn nodes_of(within: Plan, block: Block, parent: Int?) -> List<Node> {
  match block {
    :place(it) => [Node { id: it.id, parent, content: :part(within.part(it.part).name) }]
    :group(it) => [Node { id: it.id, parent, content: :group(it.name, it.rule) }]
      + it.members.flat_map(member => nodes_of(within, member, it.id))
  }
}

fn model_of(within: Plan) -> Model {
  Model {
    promise: within.promise,
    uptimes: Map.of(within.parts, part => (part.name, part.uptime)),
    nodes: nodes_of(within, within.root(), none),
    quotes: within.offers.map(it => Quote {
      id: it.id,
      part: within.part(it.part).name,
      uptime: it.uptime,
      price: it.price,
    }),
  }
}

// The node and all that's under it, in reading order.
fn Model.under(self, node: Node) -> List<Node> {
  [node] + @nodes.filter(it => it.parent == node.id).flat_map(member => @under(member))
}

fn Model.find(self, id: Int) -> Size { @nodes.find_where(it => it.id == id) else fail Refusal.gone }

fn Model.group(self, id: Int) -> (Text, Rule) {
  :group(name, rule) = @nodes[@find(id)].content else fail Refusal.gone
  (name, rule)
}

fn Model.add(edit self, at: Size, parent: Int, content: Content) -> ignorable Int {
  var id = 0
  while @nodes.any(it => it.id == id) { id += 1 }
  @nodes.insert(at, Node { id, parent, content })
  id
}

// What lies between a name's dashes.
fn pieces_of(name: Str) -> List<Text> {
  var marked: Text = name.lower_ascii()
  for dash in Dash.all { marked = marked.replace(dash.typed, "|") }
  marked.split('|').list().map(piece => Text(piece.trim()))
}

fn Model.named(self, name: Str) -> Text? {
  @uptimes.keys().first_where(it => pieces_of(it) == pieces_of(name))
}

fn Model.enter(edit self, it: Entry) -> Content {
  if it.name.is_blank() { fail Refusal.no_name }
  name = @named(it.name) else it.name.trim()
  _ = @uptimes.get_or_insert(name, it.uptime)
  :part(name)
}

fn Model.attach(edit self, id: Int, relation: Relation, it: Entry) {
  at = @find(id)
  if @nodes[at].content is not :part(_) { fail Refusal.gone }
  parent = @nodes[at].parent else panic("a place is in a group")
  content = @enter(it)
  rule: Rule = match relation {
    :backup => :one
    :dependency => :all
    :replacement => {
      @nodes[at].content = content
      return
    }
  }

  @add(at + 1, parent, content)
  if @group(parent).1 == rule { return }
  pair = @add(at, parent, :group("", rule))
  (@nodes[at + 1].parent, @nodes[at + 2].parent) = (pair, pair)
}

fn Model.move(edit self, id: Int, into: Int, next: Int?) {
  node = copy @nodes[@find(id)]
  if node.parent is none { fail Refusal.gone }
  if @under(node).any(it => it.id == into and it.content is :group(_, _)) {
    fail Refusal.inside_itself
  }

  _ = @group(into)
  _ = @nodes.remove(@find(id))
  at = @nodes.find_where(it => it.id == next and it.parent == into) else @nodes.size
  @nodes.insert(at, Node { ..node, parent: into })
}

fn Model.rename(edit self, was: Str, typed: Str) {
  if typed.is_blank() { fail Refusal.no_name }
  if @named(typed) is some(holder) and holder != was { fail Refusal.name_taken }
  uptime = @uptimes.swap_remove(was) else panic("the part is listed")
  @uptimes[typed.trim()] = uptime
  for edit node in @nodes {
    if node.content == :part(was) { node.content = :part(typed.trim()) }
  }

  for edit quote in @quotes {
    if quote.part == was { quote.part = typed.trim() }
  }
}

fn Model.quote(self, id: Int) -> Size {
  @quotes.find_where(it => it.id == id) else fail Refusal.offer_gone
}

fn Model.is_gain(self, part: Str, uptime: Percent) -> Bool {
  uptime > (@uptimes.get(part) else panic("the part is listed"))
}

fn Model.add_quote(edit self, part: Str, uptime: Percent, price: Price) {
  if not @is_gain(part, uptime) { fail Refusal.no_better }
  if @quotes.size == 12 { fail Refusal.too_many_offers }
  @list_quote(part, uptime, price)
}

fn Model.list_quote(edit self, part: Str, uptime: Percent, price: Price) {
  var id = 0
  while @quotes.any(it => it.id == id) { id += 1 }
  @quotes.push(Quote { id, part, uptime, price })
}

fn Model.buy(edit self, ids: [Int]) {
  for id in ids { _ = @quote(id) }
  var raised = Map<Text, Percent>()
  for quote in @quotes {
    if not ids.has(quote.id) { continue }
    if not @is_gain(quote.part, quote.uptime) { fail Refusal.no_better }
    if raised.has(quote.part) { fail Refusal.same_part }
    raised[quote.part] = quote.uptime
  }

  for name, uptime in raised { @uptimes[name] = uptime }
  @quotes.retain(quote => not ids.has(quote.id))
}

// Does what someone would do by hand, who typed the other plan in block by block.
fn Model.add_plan(edit self, into: Int, theirs: Model) {
  _ = @group(into)
  var new_ids = Map<Int?, Int>()
  new_ids[none] = into
  for node in theirs.nodes {
    content = match node.content {
      :part(name) => @enter(Entry { name, uptime: theirs.uptimes.get(name) else panic("unlisted") })
      else => node.content
    }

    parent = new_ids.get(node.parent) else panic("a group comes before its members")
    new_ids[node.id] = @add(@nodes.size, parent, content)
  }

  for quote in theirs.quotes {
    @list_quote(@named(quote.part) else panic("it was entered"), quote.uptime, quote.price)
  }
}

fn name_in(parts: [Part], id: Int) -> Text {
  parts.first_where(it => it.id == id)?.name else fail Refusal.gone
}

// What the edit should make of the plan.
fn modeled(before: Plan, change: Edit) -> Model {
  var model = model_of(before)
  match change {
    :set_promise(promise) => model.promise = promise
    :set_uptime(id, uptime) => model.uptimes[name_in(before.parts, id)] = uptime
    :rename_part(id, name) => model.rename(name_in(before.parts, id), name)
    :rename_group(id, name) =>
      model.nodes[model.find(id)].content = :group(name.trim(), model.group(id).1)
    :set_rule(id, rule) => model.nodes[model.find(id)].content = :group(model.group(id).0, rule)
    :add_part(id, it) => {
      _ = model.group(id)
      content = model.enter(it)
      model.add(model.nodes.size, id, content)
    }
    :add_group(id) => {
      _ = model.group(id)
      model.add(model.nodes.size, id, :group("", :one))
    }
    :add_plan(id, theirs) => model.add_plan(id, model_of(theirs))
    :attach(id, relation, it) => model.attach(id, relation, it)
    :remove(id) => if model.nodes.remove(model.find(id)).parent is none { fail Refusal.gone }
    :move(id, into, next) => model.move(id, into, next)
    :add_offer(id, uptime, price) => model.add_quote(name_in(before.parts, id), uptime, price)
    :set_offer_uptime(id, uptime) => {
      at = model.quote(id)
      if not model.is_gain(model.quotes[at].part, uptime) { fail Refusal.no_better }
      model.quotes[at].uptime = uptime
    }
    :set_offer_price(id, price) => model.quotes[model.quote(id)].price = price
    :remove_offer(id) => _ = model.quotes.remove(model.quote(id))
    :buy(ids) => model.buy(ids)
  }

  nodes = model.under(model.nodes.first_where(it => it.parent is none) else panic("no service"))
  model.uptimes.retain((name, _) => nodes.any(it => it.content == :part(name)))
  model.quotes.retain(quote => nodes.any(it => it.content == :part(quote.part)))
  if model.depth(nodes[0]) > 8 { fail Refusal.too_deep }
  if nodes.size > 200 { fail Refusal.too_many_blocks }
  if model.quotes.size > 12 { fail Refusal.too_many_offers }
  Model { ..model, nodes }
}

fn Model.depth(self, node: Node) -> Int {
  if node.content is :part(_) { return 0 }
  1 + (@nodes.filter(it => it.parent == node.id).map(member => @depth(member)).max() else 0)
}

// A few names, so that they often clash with each other and with the sample's.
table Name | typed: Str {
  cloud    | "Cloud"
  shouted  | " CLOUD "
  center   | "data center"
  dashed   | "Data-center"
  pasted   | "data – center"
  power    | "Power"
  blank    | " "
}

type Needed = Int where 1 <= it <= 3

type Move =
  | set_promise(Percent)
  | set_uptime(Id, Percent)
  | rename_part(Id, Name)
  | rename_group(Id, Name)
  | need_all(Id)
  | need_one(Id)
  | need_some(Id, Needed)
  | add_part(Id, Name, Percent)
  | add_group(Id)
  | add_plan(Id, Example)
  | attach(Id, Relation, Name, Percent)
  | remove(Id)
  | move(Id, Id, Id?)
  | add_offer(Id, Percent, Price)
  | set_offer_uptime(Id, Percent)
  | set_offer_price(Id, Price)
  | remove_offer(Id)
  | buy(Id, Id?, Id?)

// With so few names, a plan stays well under 60 parts, which the model doesn't count.
type Moves = List<Move> where it.size <= 40

fn edit_of(move: Move) -> Edit {
  match move {
    :set_promise(promise) => :set_promise(promise)
    :set_uptime(id, uptime) => :set_uptime(id, uptime)
    :rename_part(id, name) => :rename_part(id, name.typed)
    :rename_group(id, name) => :rename_group(id, name.typed)
    :need_all(id) => :set_rule(id, :all)
    :need_one(id) => :set_rule(id, :one)
    :need_some(id, count) => :set_rule(id, :at_least(count))
    :add_part(id, name, uptime) => :add_part(id, Entry { name: name.typed, uptime })
    :add_group(id) => :add_group(id)
    :add_plan(id, example) => :add_plan(id, example.plan())
    :attach(id, relation, name, uptime) => :attach(id, relation, Entry { name: name.typed, uptime })
    :remove(id) => :remove(id)
    :move(id, into, next) => :move(id, into, next.map(it => Int(it)))
    :add_offer(id, uptime, price) => :add_offer(id, uptime, price)
    :set_offer_uptime(id, uptime) => :set_offer_uptime(id, uptime)
    :set_offer_price(id, price) => :set_offer_price(id, price)
    :remove_offer(id) => :remove_offer(id)
    :buy(first, second, third) =>
      :buy([some(first), second, third].filter_map(id => id.map(it => Int(it))))
  }
}

// The sample with three offers for each part, so that most edits have some to keep or to drop.
fn sample_with_offers() -> Plan {
  var current = sample()
  for at in 0..9 {
    current = apply(current, :add_offer(at % 3, percent.from_steps(Steps(999_100 + 100 * at)), 50))
  }

  current
}

test "an edit does what a plain model does, and leaves all else alone" (moves: Moves) {
  var current = if each(true, false) { sample_with_offers() } else { sample() }
  for move in moves {
    change = edit_of(move)
    expected = modeled(current, change) catch refusal {
      expect apply(current, change) fails (refusal)
      continue
    }

    current = apply(current, change)
    expect model_of(current) == expected
  }
}

fn after_moves(start: Plan, moves: [Move]) -> Plan {
  var current = copy start
  for move in moves {
    current = apply(current, edit_of(move)) catch _ { continue }
  }

  current
}

test "any plan is added to any group as the model adds it" (my_moves: Moves, their_moves: Moves) {
  mine = after_moves(sample(), my_moves)
  theirs = after_moves(if each(true, false) { sample_with_offers() } else { sample() }, their_moves)
  for block in mine.root().flattened().filter(it => it.id() <= 10) {
    change = Edit.add_plan(block.id(), theirs)
    expected = modeled(mine, change) catch refusal {
      expect apply(mine, change) fails (refusal)
      continue
    }

    expect model_of(apply(mine, change)) == expected
  }
}

fn downtime_of(within: Plan) -> Minutes {
  uptimes = within.parts.map(part => percent.steps(part.uptime))
  forecast.of(within.root(), within.parts.map(part => part.id), uptimes, 0).downtime
}

test "in any place, a backup never adds downtime, and a dependency never saves any" (
  moves: Moves,
  name: Name,
  uptime: Percent,
) {
  current = after_moves(sample(), moves)
  added = Entry { name: if name == :blank { "Spare" } else { name.typed }, uptime }
  for place in current.root().places() {
    backed_up = apply(current, :attach(place.id, :backup, added)) catch :too_deep { continue }
    expect downtime_of(backed_up) <= downtime_of(current)
    burdened = apply(current, :attach(place.id, :dependency, added)) catch :too_deep { continue }
    expect downtime_of(burdened) >= downtime_of(current)
  }
}

test "an offer has to beat its part, and a plan takes 12" {
  var current = sample()
  expect apply(current, :add_offer(0, each(Percent(99), 98.9999), 100)) fails Refusal.no_better
  expect apply(current, :add_offer(9, 100, 100)) fails Refusal.gone
  for _ in 0..12 { current = apply(current, :add_offer(0, 99.0001, 100)) }
  expect apply(current, :add_offer(1, 100, 100)) fails Refusal.too_many_offers
  expect apply(current, :set_offer_uptime(3, 99)) fails Refusal.no_better
}

test "an offer that its part has passed stays, and can still be given a new price" {
  passed = apply(apply(sample(), :add_offer(0, 99.5, 100)), :set_uptime(0, 99.9))
  expect apply(passed, :set_offer_price(0, 7)).offers
    == [Offer { id: 0, part: 0, uptime: 99.5, price: 7 }]
}

test "an offer goes with its part's last place, and not to a new part that gets the same id" {
  offered = apply(sample(), :add_offer(1, 99.99, 100))
  once = apply(offered, :remove(4))
  expect once.offers == offered.offers

  gone = apply(once, each(Edit.remove(7), :remove(5), :attach(7, :replacement, entry("Cloud"))))
  again = apply(gone, :add_part(0, entry("Data center")))
  expect again.part(1).name == "Data center" and again.offers.is_empty()
}

test "buying a set raises its parts, and removes just its offers" {
  before = Example.benefit.plan()
  after = apply(before, :buy([4, 0]))
  expect after.offers.map(offer => offer.id) == [1, 2, 3, 5] and after.service == before.service
  expect after.parts
      .filter(part => not before.parts.has(part))
      .map(part => (part.name, part.uptime))
    == [("Mobile-ID", 99.9), ("Tallinn data center", 99.94)]

  expect apply(before, :buy([0, 1])) fails Refusal.same_part
  expect apply(after, :buy([0])) fails Refusal.offer_gone
  expect apply(apply(before, :buy([1])), :buy([0])) fails Refusal.no_better
}

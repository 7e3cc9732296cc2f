// Everything that the architect has entered, and what makes it fit to calculate with.
import json { Json }
import unicode
import ./blocks { Block, Group, Part, Place, blocks_in, places_in, works }
import ./offers { Offer }
import ./percent { Percent }

// These limits keep the page quick, whatever a file or a link holds.
pub const max_parts = 60
pub const max_blocks = 200
pub const max_depth_of_groups = 8
pub const max_name_length = 60
pub const max_offers = 12

// A plan as it's saved, or partway through an edit. Nothing is known about it.
pub data Draft { promise: Percent, parts: List<Part>, service: Group, offers: List<Offer> = [] }
pub Draft is Json

// A draft that has passed the checks. Other files can only get one from `checked`, and it has no
// format of its own to be decoded from.
pub type Plan {
  pub readonly promise: Percent,
  pub readonly parts: List<Part>,
  pub readonly service: Group,
  pub readonly offers: List<Offer>,
}
  // Every place names a part that's listed, and every listed part has a place.
  claim every place in places_in(:group(@service)) {
    any part in @parts { part.id == place.part }
  }
  claim every part in @parts {
    any place in places_in(:group(@service)) { place.part == part.id }
  }
  // No part is listed twice, by its id or by its name.
  claim are_distinct(@parts)
  // An id names one block, so an edit can't reach a second.
  claim have_own_ids(blocks_in(:group(@service)))
  // No offer outlives its part, so none is left for a new part that gets the same id.
  claim every offer in @offers {
    any part in @parts { part.id == offer.part }
  }
  claim are_told_apart(@offers)

pub spec fn have_own_ids(blocks: [Block]) -> Bool {
  every first, a in blocks {
    every second, b in blocks { first == second or a.id() != b.id() }
  }
}

pub spec fn are_distinct(parts: [Part]) -> Bool {
  every first, a in parts {
    every second, b in parts {
      first == second or (a.id != b.id and unicode.name_key(a.name) != unicode.name_key(b.name))
    }
  }
}

pub spec fn are_told_apart(offers: [Offer]) -> Bool {
  every first, a in offers {
    every second, b in offers { first == second or a.id != b.id }
  }
}

pub table Refusal | advice: Str {
  too_many_parts  | "A plan can have up to 60 parts."
  too_many_blocks | "A plan can have up to 200 blocks."
  too_many_offers | "A plan can have up to 12 offers."
  too_deep        | "Groups can be nested up to 8 deep."
  no_name         | "Give the part a name."
  long_name       | "A name can have up to 60 characters."
  name_taken      | "Another part has that name."
  no_better       | "An offer's uptime must be above the part's own."
  offer_gone      | "That offer is no longer in the plan."
  same_part       | "One offer at most can be bought for a part."
  inside_itself   | "A group can't go inside itself."
  gone            | "That block is no longer in the plan."
  damaged         | "That isn't a plan that this page can read."
}

pub fn Plan.root(self) -> Block { :group(@service) }

// Whether the parts are listed by where they first appear, as they are but for a second try.
pub spec fn Plan.is_in_reading_order(self) -> Bool {
  @parts.map(part => part.id) == @root().part_ids()
}

pub fn Draft.root(self) -> Block { :group(@service) }

pub fn Plan.draft(self) -> Draft {
  Draft { promise: @promise, parts: @parts, service: @service, offers: @offers }
}

// The same plan, with its parts listed by where their ids first appear in `ids`.
pub fn Plan.with_parts_ordered_by(self, ids: [Int]) -> Plan {
  claim result.promise == @promise and result.service == @service and result.offers == @offers
  claim is_permutation(result.parts, @parts)

  Plan { ..self, parts: @parts.sorted_by(part => ids.find(part.id) else ids.size) }
}

pub fn Plan.part(self, id: Int) -> read Part {
  claim result.id == id and @parts.has(result)

  @parts.first_where(part => part.id == id)
    else panic("a checked plan lists every part that it uses")
}

// What's left of a name without its case, and without what pasting it can change: the number and
// kind of spaces, the kind of dash, the spaces beside a dash, and invisible characters.
pub fn likeness(name: Str) -> Text {
  var seen = ""
  for char in name.chars {
    if unicode.is_default_ignorable(char) { continue }
    seen.push_char(if char is '\u{2010}'..='\u{2015}' | '\u{2212}' { '-' } else { char })
  }

  unicode.name_key(unicode.words(seen).join(" ").replace(" -", "-").replace("- ", "-"))
}

// Whether no part but this one has a name that looks like `name`.
pub spec fn is_unused(name: Str, within: Plan, part: Int) -> Bool {
  every other in within.parts { other.id == part or likeness(other.name) != likeness(name) }
}

// Names that look alike are the same name, so that one thing isn't counted as two. If a plan has
// two such names already, the spelling tells them apart.
pub fn part_named(parts: [Part], name: Str) -> read Part? {
  (spelling, key) = (unicode.name_key(name), likeness(name))
  if parts.first_where(part => unicode.name_key(part.name) == spelling) is some(part) {
    return part
  }

  parts.first_where(part => likeness(part.name) == key)
}

pub fn Plan.part_named(self, name: Str) -> read Part? {
  // Every part can be picked by its own name, whatever the others are called.
  claim every part in @parts {
    if part.name == name { result == part }
  }

  part_named(@parts, name)
}

// A part whose name looks like an earlier one's. No edit makes such a pair, but a file or an older
// saved plan can have one, and refusing that would lose the plan.
pub fn Plan.look_alike(self) -> read Part? {
  var seen = Set<Text>()
  for part in @parts {
    if not seen.add(likeness(part.name)) { return part }
  }

  none
}

pub fn Plan.block(self, id: Int) -> Block? {
  @root().flattened().first_where(block => block.id() == id)
}

// The group that a block is directly in.
pub fn Plan.group_around(self, id: Int) -> Group? { @root().group_around(id) }

pub fn Plan.places_of(self, part: Int) -> List<Place> {
  claim result == places_in(@root()).filter(place => place.part == part)

  @root().places().filter(place => place.part == part)
}

// Whether a block works while these parts are down and the rest are up.
pub fn Plan.works_without(self, block: Block, down: [Int]) -> Bool {
  claim result
    == works(block, @parts.map(part => part.id), @parts.map(part => not down.has(part.id)))

  ids = @parts.map(part => part.id)
  block.is_working(ids, ids.map(id => not down.has(id)))
}

// The parts that appear in more than one place.
pub fn Plan.shared_parts(self) -> List<Int> {
  places = @root().places()
  @parts.map(part => part.id).filter(id => places.count(place => place.part == id) > 1)
}

// What to call a block. A group with no name goes by its first member.
pub fn Plan.name_of(self, block: Block) -> Text {
  match block {
    :place(place) => @part(place.part).name
    :group(group) if not group.name.is_empty() => group.name
    :group(group) if group.id == @service.id => "The service"
    :group(_) => "{@part((block.places().first() else return "Empty group").part).name} group"
  }
}

// Every edit and every plan that's read ends here. Parts that appear nowhere are dropped, and so
// are their offers.
pub fn Draft.checked(self) -> Plan {
  claim if succeeds { result.promise == @promise and result.service == @service }
  claim if succeeds {
    every part in result.parts { @parts.has(part) }
  }

  claim if succeeds {
    result.offers == @offers.filter(offer => result.parts.any(part => part.id == offer.part))
  }

  claim if succeeds { result.is_in_reading_order() }

  check_blocks(@root())
  check_parts(@parts)
  check_offers(@offers, @parts)
  parts = @root()
    .part_ids()
    .map(id => @parts.first_where(part => part.id == id) else fail Refusal.damaged)
  if parts.size > max_parts { fail Refusal.too_many_parts }
  offers = @offers.filter(offer => parts.any(part => part.id == offer.part))
  Plan { promise: @promise, parts, service: @service, offers }
}

fn check_blocks(root: Block) {
  claim if succeeds { have_own_ids(blocks_in(root)) }

  if root.depth() > max_depth_of_groups { fail Refusal.too_deep }
  blocks = root.flattened()
  if blocks.size > max_blocks { fail Refusal.too_many_blocks }
  var ids = Set<Int>()
  for block in blocks {
    if not ids.add(block.id()) { fail Refusal.damaged }
  }

  for group in root.groups() {
    if group.name.char_count() > max_name_length { fail Refusal.long_name }
    if group.rule is :at_least(count) and not 1 <= count <= max_blocks { fail Refusal.damaged }
  }
}

fn check_parts(parts: [Part]) {
  claim if succeeds { are_distinct(parts) }

  var ids = Set<Int>(), names = Set<Text>()
  for part in parts {
    if unicode.trim(part.name).is_empty() { fail Refusal.no_name }
    if part.name.char_count() > max_name_length { fail Refusal.long_name }
    if not names.add(unicode.name_key(part.name)) { fail Refusal.name_taken }
    if not ids.add(part.id) { fail Refusal.damaged }
  }
}

fn check_offers(offers: [Offer], parts: [Part]) {
  claim if succeeds { are_told_apart(offers) }
  claim if succeeds {
    every offer in offers {
      any part in parts { part.id == offer.part }
    }
  }

  if offers.size > max_offers { fail Refusal.too_many_offers }
  var ids = Set<Int>()
  for offer in offers {
    if not ids.add(offer.id) { fail Refusal.damaged }
    if not parts.any(part => part.id == offer.part) { fail Refusal.damaged }
  }
}

pub fn Draft.write(self) -> Text {
  json.encode_deep(self) catch _ { panic("only checked plans are written, and they're shallow") }
}

pub fn Plan.write(self) -> Text { @draft().write() }

pub fn read(text: Str) -> Plan {
  (json.try_decode<Draft>(text) else fail Refusal.damaged).checked()
}

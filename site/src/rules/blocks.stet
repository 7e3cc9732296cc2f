// What a service depends on: parts, the places where they appear, and groups of those.
import ./percent { Percent }

// Something that can fail, such as a registry or a data center.
pub data Part { key id: Int, name: Text, uptime: Percent }

// One appearance of a part. Several places can name the same part.
pub data Place { id: Int, part: Int }

pub type Rule = all | one | at_least(Int)

pub data Group { id: Int, name: Text, rule: Rule, members: List<Block> }

pub type Block = place(Place) | group(Group)

// How many of the group's members must work.
pub fn Group.needed(self) -> Int {
  match @rule {
    :all => @members.size
    :one => 1
    :at_least(count) => count
  }
}

// A group like this is still being put together, so a figure for it would only mislead.
pub fn Group.is_unfinished(self) -> Bool { @members.is_empty() or @needed() > @members.size }

// Whether the block works while each of `parts` is up or down, as `is_up` says at its position. A
// place has no state of its own, so a part that's down is down everywhere at once.
pub spec fn works(block: Block, parts: [Int], is_up: [Bool]) -> Bool {
  match block {
    :place(place) => parts.find(place.part) is some(position) and is_up.get(position) == true
    :group(group) => group.members.count(member => works(member, parts, is_up)) >= group.needed()
  }
}

// `works` and the code both rely on `needed`, so this says what the rules mean without it.
pub proof fn rules_mean_what_they_say(group: Group, parts: [Int], is_up: [Bool]) {
  claim works(:group(group), parts, is_up) == match group.rule {
    :all => every member in group.members { works(member, parts, is_up) }
    :one => any member in group.members { works(member, parts, is_up) }
    :at_least(count) => group.members.count(member => works(member, parts, is_up)) >= count
  }
}

pub fn Block.is_working(self, parts: [Int], is_up: [Bool]) -> Bool {
  claim result == works(self, parts, is_up)

  match self {
    :place(place) => is_up.get(parts.find(place.part) else return false) == true
    :group(group) => {
      var working = 0
      for member in group.members {
        if member.is_working(parts, is_up) { working += 1 }
      }

      working >= group.needed()
    }
  }
}

pub fn Block.id(self) -> Int {
  match self {
    :place(place) => place.id
    :group(group) => group.id
  }
}

// A block and all those inside it, in reading order.
pub spec fn blocks_in(block: Block) -> [Block] {
  :group(group) = block else return [block]
  [block] + group.members.flat_map(member => blocks_in(member))
}

pub spec fn places_in(block: Block) -> [Place] {
  match block {
    :place(place) => [place]
    :group(group) => group.members.flat_map(member => places_in(member))
  }
}

pub fn Block.flattened(self) -> List<Block> {
  claim result == blocks_in(self)

  var found: List<Block> = [self]
  if self is :group(group) {
    for at, member in group.members {
      invariant found == [self] + group.members[..at].flat_map(done => blocks_in(done))

      found.append(member.flattened())
    }
  }

  found
}

pub fn Block.block_ids(self) -> List<Int> { @flattened().map(block => block.id()) }

pub fn Block.groups(self) -> List<Group> {
  claim every group in result { blocks_in(self).has(:group(group)) }
  claim every block in blocks_in(self) {
    if block is :group(group) { result.has(group) }
  }

  @flattened().filter_map(block => if block is :group(group) { some(group) } else { none })
}

pub fn Block.places(self) -> List<Place> {
  claim result == places_in(self)

  var found = List<Place>()
  match self {
    :place(place) => found.push(place)
    :group(group) => for member in group.members { found.append(member.places()) }
  }

  found
}

// The group inside this block, or the block itself, that has the member with this id.
pub fn Block.group_around(self, id: Int) -> Group? {
  @groups().first_where(group => group.members.any(member => member.id() == id))
}

// Each part in the block once, by where it first appears. That order keeps a decision diagram
// small.
pub fn Block.part_ids(self) -> List<Int> {
  claim every place in places_in(self) { result.has(place.part) }
  claim every id in result {
    any place in places_in(self) { place.part == id }
  }

  claim every later in 0..result.size {
    every earlier in 0..later { result[earlier] != result[later] }
  }

  var ids = List<Int>()
  for place in @places() {
    if not ids.has(place.part) { ids.push(place.part) }
  }

  ids
}

// How many groups deep the block goes.
pub fn Block.depth(self) -> Int {
  :group(group) = self else return 0
  1 + (group.members.map(member => member.depth()).max() else 0)
}

// The group's rule in a few words, as in "2 of 3".
pub fn Group.rule_text(self) -> Text {
  match @rule {
    :all => "All of {@members.size}"
    :one => "One of {@members.size}"
    :at_least(count) => "At least {count} of {@members.size}"
  }
}

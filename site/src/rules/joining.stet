// What another team's plan brings to this one. Each plan numbers its own blocks, parts and offers,
// so theirs get new ids, and a part is known only by its name.
import ./blocks { Block, Group, Part, Place }
import ./offers { Offer }
import ./percent { Percent }
import ./plan { Plan }

// `parts` has only those that my plan lacks.
pub data Addition { service: Block, parts: List<Part>, offers: List<Offer> }

pub fn addition(theirs: Plan, mine: Plan) -> Addition {
  // A name that I have is my part, or a data center that we both use would be counted as two.
  part_ids = free_ids(mine.parts.map(part => part.id), theirs.parts.size)
  parts = List.filled_by(theirs.parts.size, at => {
    mine.part_named(theirs.parts[at].name) else Part { ..theirs.parts[at], id: part_ids[at] }
  })

  new_parts = Renumbering {
    from: theirs.parts.map(part => part.id),
    to: parts.map(part => part.id),
  }

  their_blocks = theirs.root().block_ids()
  new_blocks = Renumbering {
    from: their_blocks,
    to: free_ids(mine.root().block_ids(), their_blocks.size),
  }

  offer_ids = free_ids(mine.offers.map(offer => offer.id), theirs.offers.size)
  Addition {
    service: renumbered(theirs.root(), new_blocks, new_parts),
    parts: parts.filter(part => not mine.parts.has(part)),
    offers: List.filled_by(theirs.offers.size, at => {
      offer = theirs.offers[at]
      Offer { ..offer, id: offer_ids[at], part: new_parts.of(offer.part) }
    }),
  }
}

// A part of mine that their plan has too, and the uptime that they give it.
pub data Overlap { part: Part, their_uptime: Percent }

pub fn Overlap.is_disputed(self) -> Bool { @part.uptime != @their_uptime }

// Those that we disagree on come first.
pub fn overlaps(theirs: Plan, mine: Plan) -> List<Overlap> {
  theirs.parts
    .filter_map(it => some(Overlap { part: try mine.part_named(it.name), their_uptime: it.uptime }))
    .sorted_by(overlap => not overlap.is_disputed())
}

// Each id in `from` becomes the one at the same position in `to`.
data Renumbering { from: List<Int>, to: List<Int> }

fn Renumbering.of(self, id: Int) -> Int {
  @to[@from.find(id) else panic("a checked plan lists every id that it uses")]
}

fn renumbered(block: Block, new_blocks: Renumbering, new_parts: Renumbering) -> Block {
  id = new_blocks.of(block.id())
  match block {
    :place(place) => :place(Place { id, part: new_parts.of(place.part) })
    :group(group) => :group(Group {
      ..group,
      id,
      members: group.members.map(member => renumbered(member, new_blocks, new_parts)),
    })
  }
}

// The lowest ids that aren't in use.
fn free_ids(used: [Int], count: Size) -> List<Int> {
  var found = List<Int>(), id = 0
  while found.size < count {
    if not used.has(id) { found.push(id) }
    id += 1
  }

  found
}

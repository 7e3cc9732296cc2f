// Chooses an order for the parts in which a decision diagram stays small. The diagram has to
// remember a shared part from its first place to its last, so this keeps few of those open at once.
// It's only a rule of thumb, but no figure depends on the order.
import ./blocks { Block }
import ./plan { Plan }

// The same plan, with its parts listed in such an order.
pub fn untangled(plan: Plan) -> Plan {
  claim result.promise == plan.promise
    and result.service == plan.service
    and result.offers == plan.offers
  claim is_permutation(result.parts, plan.parts)

  var visited = List<Int>()
  visit(plan.root(), parts_at_places(plan.root()), edit visited)
  plan.with_parts_ordered_by(visited)
}

fn parts_at_places(block: Block) -> List<Int> { block.places().map(place => place.part) }

// Adds the part at each of the block's places to `visited`, taking the cheapest member first.
fn visit(block: Block, everywhere: [Int], edit visited: List<Int>) {
  match block {
    :place(place) => visited.push(place.part)
    :group(group) => {
      inside = group.members.map(parts_at_places)
      var waiting = List.filled_by(inside.size, at => at)
      while waiting.min_by(at => cost_of(inside[at], visited, everywhere)) is some(next) {
        invariant every at in waiting { 0 <= at < inside.size }
        decreases waiting.size

        waiting.retain(at => at != next)
        visit(group.members[next], everywhere, edit visited)
      }
    }
  }
}

// First comes how many more parts these places would leave open, with a place still to come. Among
// equals the largest is cheapest, since its group has no votes to remember yet.
fn cost_of(places: [Int], visited: [Int], everywhere: [Int]) -> (Int, Int) {
  var change = 0
  for part in Set.of(places) {
    before = visited.count(it => it == part)
    is_last = before + places.count(it => it == part) == everywhere.count(it => it == part)
    if before == 0 and not is_last { change += 1 }
    if before > 0 and is_last { change -= 1 }
  }

  (change, -places.size)
}

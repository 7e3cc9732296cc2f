// The plan as a tree, where blocks can be moved from group to group.
import extra/tree_view
import extra/tree_view/movable { Movable, Move }
import extra/viewers/trees
import ../rules/blocks { Block }
import ../rules/percent
import ../rules/plan { Plan }
import ../state

fn item_of(within: Plan, block: Block) -> trees.Item {
  item = trees.Item { id: "{block.id()}", label: within.name_of(block) }
  match block {
    :place(place) => trees.Item { ..item, detail: percent.show(within.part(place.part).uptime) }
    :group(group) => trees.Item {
      ..item,
      detail: group.rule_text(),
      children: group.members.map(member => item_of(within, member)),
      is_branch: true,
    }
  }
}

fn block_id(item: Str) -> Int { item.to_int() else panic("an item's id is its block's") }

fn move_block(move: Move) {
  into = if move.parent is some(group) { block_id(group) } else { state.plan.service.id }
  state.change(:move(block_id(move.id), into, move.before.map(it => block_id(it))))
}

pub view Outline() {
  live items =
    trees.from_items(state.plan.service.members.map(member => item_of(state.plan, member)))
  live tree = tree_view.tree(
    @items,
    selected: "{state.selected.id()}",
    selects_branches: true,
    on.select: state.select(block_id(value)),
  )

  <section class="outline panel">
    <header>
      <h2 class="eyebrow">"Outline"</h2>
      <button class="link" on.click={state.select(state.plan.service.id)}>
        "Add to the service"
      </button>
    </header>
    if state.plan.service.members.is_empty() {
      <p class="nothing">"Nothing yet. Add the first part below."</p>
    } else {
      <Movable class="rows" tree={@tree} label="Outline" on.move={move_block(value)}/>
    }
    <p>"Drag to regroup, or press Alt, Shift and an arrow."</p>
  </section>
}

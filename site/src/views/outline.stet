// The plan as a tree, where blocks can be moved from group to group.
import extra/tree_view
import extra/tree_view/movable { Movable, Move }
import extra/viewers/trees
import ../choices
import ../rules/blocks { Block }
import ../rules/percent
import ../rules/plan { Plan }
import ../state
import ../viewport

fn item_of(within: Plan, block: Block) -> trees.Item {
  item = trees.Item { id: "{block.id()}", label: within.name_of(block) }
  match block {
    :place(place) => trees.Item { ..item, detail: percent.show(within.part(place.part).uptime) }
    :group(group) => trees.Item {
      ..item,
      detail: group.rule_text(),
      children: group.members.map(member => item_of(within, member)),
      is_branch: true,
    }
  }
}

fn block_id(item: Str) -> Int { item.to_int() else panic("an item's id is its block's") }

fn move_block(move: Move) {
  into = if move.parent is some(group) { block_id(group) } else { state.plan.service.id }
  state.change(:move(block_id(move.id), into, move.before.map(it => block_id(it))))
}

fn add_to_service() {
  choices.select(state.plan.service.id)
  Window.focus("part-to-add")
}

pub view Outline() {
  var picked: Int? = none

  fn pick(block: Int) {
    @picked = block
    choices.select(block)
  }

  // A tree scrolls to its selected row. In one column, that would pull the page away from the
  // diagram.
  live follows_selection = not viewport.is_one_column or @picked == choices.selected.id()
  live items =
    trees.from_items(state.plan.service.members.map(member => item_of(state.plan, member)))
  live tree = tree_view.tree(
    @items,
    selected: if @follows_selection { "{choices.selected.id()}" } else { "" },
    selects_branches: true,
    on.select: pick(block_id(value)),
  )

  <section class="outline panel">
    <header>
      <h2 class="eyebrow">"Outline"</h2>
      <button class="link" on.click={add_to_service()}>"Add to the service"</button>
    </header>
    if state.plan.service.members.is_empty() {
      <p class="nothing">"The parts that you add will be listed here."</p>
    } else {
      <Movable class="rows" tree={@tree} label="Outline" on.move={move_block(value)}/>
    }
    <p>"Drag to regroup, or press Alt, Shift and an arrow."</p>
  </section>
}

// An outage drill, in which parts are switched off to see what stops working. It never changes the
// plan.
import ./state

pub var is_on = false
pub var down = List<Int>()

live known_parts = state.plan.parts.map(part => (part.id, copy part.name))

// The ids of the blocks that don't work.
pub live failing = Set.of(
  state.plan.root()
    .flattened()
    .filter(block => @is_on and not state.plan.works_without(block, @down))
    .map(block => block.id())
)

// An id can pass to a new part, or to one in another plan. So any change to the parts or their
// names starts the drill again.
task follow_parts {
  restart on @known_parts

  restore_all()
}

pub fn switch(on: Bool) {
  @is_on = on
  restore_all()
}

pub fn restore_all() { @down = [] }

pub fn toggle(part: Int) {
  if @down.has(part) { @down.retain(other => other != part) } else { @down.push(part) }
}

// What's been picked out in the open plan: the selected block, and the ticked offers. Neither is
// saved, and only `follow` drops one that the user hasn't.
import ./rules/blocks { Block }
import ./rules/offers { Offer }
import ./state

// After another tab's change, the name tells whether the id is still the same block's.
data Selection { id: Int, name: Text }

var selection: Selection? = none

// The ids of the offers that are being tried. They're always a set that can be bought.
pub var ticked = List<Int>()

// This is the service if there's no other block to show.
pub live selected: Block =
  state.plan.block(@selection?.id else state.plan.service.id) else state.plan.root()

pub live selected_part: Int? = if @selected is :place(place) { place.part } else { none }

// How the open plan came to change.
pub type Change =
  | step       // An edit was made, undone or redone.
  | opening    // Another plan was opened, or that was undone or redone.
  | other_tab  // For all that this tab knows, that one has opened a different plan.

// This has to be called at every change. The id of a block or an offer that has gone can pass to a
// new one, so a choice is dropped at once, and Undo or Redo doesn't bring it back.
pub fn follow(change: Change) {
  match change {
    :step => {
      select(@selected.id())
      @ticked.retain(id => can_be_ticked(id))
    }
    :opening => (@selection, @ticked) = (none, [])
    :other_tab => {
      is_same_block = state.plan.name_of(@selected) == @selection?.name
      select(if is_same_block { @selected.id() } else { state.plan.service.id })
      @ticked = []
    }
  }
}

pub fn select(id: Int) {
  block = state.plan.block(id) else state.plan.root()
  @selection = Selection { id: block.id(), name: state.plan.name_of(block) }
}

pub fn select_part(part: Int) { select((state.plan.places_of(part).first() else return).id) }

// Ticking an offer unticks any other for its part.
pub fn tick(id: Int, is_ticked: Bool) {
  offer = state.plan.offers.first_where(it => it.id == id) else return
  rivals = state.plan.offers.filter(it => it.id == id or (is_ticked and it.part == offer.part))
  @ticked.retain(other => rivals.all(it => it.id != other))
  if is_ticked and can_be_ticked(id) { @ticked.push(id) }
}

pub fn tick_only(set: [Offer]) {
  @ticked = []
  for offer in set { tick(offer.id, true) }
}

fn can_be_ticked(id: Int) -> Bool {
  state.plan.offers.any(offer => offer.id == id and offer.improves(state.plan.parts))
}

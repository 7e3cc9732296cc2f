// The plan that's open, and all that follows from it. Only the functions here can change it.
import extra/undo { History }
import widgets/toasts
import ./rules/blocks { Block }
import ./rules/edits { Edit }
import ./rules/offers { Offer }
import ./rules/plan { Plan }
import ./rules/report
import ./saving

live saved =
  saving.saved_plan(on.outside_change: forget_own_steps(), on.earlier_change: forget_choices())

// Each plan that's opened gets the next number, so that Undo knows when it goes back to another.
data Version { plan: Plan, opening: Int }

var history = History<Version>.new(max_steps: 200)
var opening = 0

// A block's id can pass to a new one, so this is only ever of a block that's in the plan.
var selected_id: Int? = none

// After another tab's change, this tells whether that id is still the same block's.
var selected_name = ""

// The ids of the offers that are being tried. They're always a set that can be bought.
pub var ticked = List<Int>()

pub live plan = @saved.plan
pub live is_saved_plan_unreadable = @saved.is_unreadable
pub live can_undo = @history.can_undo()
pub live can_redo = @history.can_redo()
pub live outlook = report.in_either_order(@plan)
pub live group_uptimes = report.group_uptimes(@plan)
pub live shared_parts = @plan.shared_parts()

// The whole service stands in when nothing is selected, or when what was selected has gone.
pub live selected: Block = @plan.block(@selected_id else @plan.service.id) else @plan.root()
pub live selected_part: Int? = if @selected is :place(place) { place.part } else { none }

pub fn select(block: Int) {
  @selected_id = block
  settle_selection()
}

// If the selected block has gone, the service takes its place for good.
fn settle_selection() {
  (@selected_id, @selected_name) = (@selected.id(), @plan.name_of(@selected))
}

pub fn select_part(part: Int) { select((@plan.places_of(part).first() else return).id) }

// Ticking an offer unticks any other for its part.
pub fn tick(id: Int, is_ticked: Bool) {
  offer = @plan.offers.first_where(it => it.id == id) else return
  rivals = @plan.offers.filter(it => it.id == id or (is_ticked and it.part == offer.part))
  @ticked.retain(other => rivals.all(it => it.id != other))
  if is_ticked and offer.improves(@plan.parts) { @ticked.push(id) }
}

pub fn tick_only(set: [Offer]) {
  @ticked = []
  for offer in set { tick(offer.id, true) }
}

// Makes an edit as one step to undo. If it's refused, this says why and returns false.
pub fn change(edit_to_make: Edit) -> ignorable Bool {
  after = edits.apply(@plan, edit_to_make) catch refusal {
    toasts.show(refusal.advice, kind: :error)
    return false
  }

  keep(after)
}

// Why an edit would be refused, if it would be.
pub fn problem_with(within: Plan, edit_to_make: Edit) -> Text? {
  _ = edits.apply(within, edit_to_make) catch refusal { return refusal.advice }
  none
}

// Takes up another plan, as one step to undo.
pub fn open(other: Plan) {
  if not keep(other) { return }
  @opening += 1
  (@selected_id, @ticked) = (none, [])
}

fn keep(next: Plan) -> Bool {
  before = copy @plan
  if next == before { return true }
  if not save(next) { return false }
  @history.record(Version { plan: before, opening: @opening })
  true
}

pub fn undo() {
  var earlier = Version { plan: @plan, opening: @opening }
  if @history.undo(edit earlier) { restore(earlier) }
}

pub fn redo() {
  var later = Version { plan: @plan, opening: @opening }
  if @history.redo(edit later) { restore(later) }
}

fn restore(version: Version) {
  if save(version.plan) and version.opening != @opening {
    (@opening, @selected_id, @ticked) = (version.opening, none, [])
  }
}

// Undo would erase what another tab has done.
fn forget_own_steps() {
  @history.clear()
  forget_choices()
}

// For all that this tab knows, the other one has opened a different plan.
fn forget_choices() {
  @ticked = []
  if @plan.name_of(@selected) != @selected_name { @selected_id = none }
  settle_selection()
}

fn save(next: Plan) -> ignorable Bool {
  if not @saved.save(next) { return false }
  settle_selection()

  // A tick goes at once, since its offer's id can pass to a new one.
  @ticked.retain(id => next.offers.any(offer => offer.id == id and offer.improves(next.parts)))
  true
}

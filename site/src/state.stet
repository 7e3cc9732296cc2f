// The plan that's open, what follows from it, and the steps that change it. Only the functions here
// can change it, and they tell choices.stet of each change.
import extra/undo { History }
import widgets/toasts
import ./choices
import ./rules/edits { Edit }
import ./rules/plan { Plan }
import ./rules/report
import ./saving

// Each plan that's opened gets the next number, so that Undo knows when it goes back to another.
data Version { plan: Plan, opening: Int }

var history = History<Version>.new(max_steps: 200)
var opening = 0

live saved = saving.saved_plan(
  on.outside_change: follow_other_tab(),
  on.earlier_change: choices.follow(:other_tab),
)

pub live plan = @saved.plan
pub live is_saved_plan_unreadable = @saved.is_unreadable
pub live can_undo = @history.can_undo()
pub live can_redo = @history.can_redo()
pub live outlook = report.outlook_of(@plan)
pub live group_uptimes = report.group_uptimes(@plan)
pub live shared_parts = @plan.shared_parts()

// Makes an edit as one step to undo. If it's refused, this says why and returns false.
pub fn change(edit_to_make: Edit) -> ignorable Bool {
  after = edits.apply(@plan, edit_to_make) catch refusal {
    toasts.show(refusal.advice, kind: :error)
    return false
  }

  after == @plan or take_step(Version { plan: after, opening: @opening })
}

// Why an edit would be refused, if it would be.
pub fn problem_with(within: Plan, edit_to_make: Edit) -> Text? {
  _ = edits.apply(within, edit_to_make) catch refusal { return refusal.advice }
  none
}

// Takes up another plan, as one step to undo. One that's just like this plan needs no step.
pub fn open(other: Plan) {
  next = Version { plan: other, opening: @opening + 1 }
  if other == @plan { arrive_at(next) } else { take_step(next) }
}

pub fn undo() {
  var version = current_version()
  if @history.undo(edit version) { go_to(version) }
}

pub fn redo() {
  var version = current_version()
  if @history.redo(edit version) { go_to(version) }
}

fn current_version() -> Version { Version { plan: @plan, opening: @opening } }

fn take_step(next: Version) -> ignorable Bool {
  before = current_version()
  if not go_to(next) { return false }
  @history.record(before)
  true
}

// Returns false if another tab has changed the plan first.
fn go_to(version: Version) -> ignorable Bool {
  if not @saved.save(version.plan) { return false }
  arrive_at(version)
  true
}

fn arrive_at(version: Version) {
  choices.follow(if version.opening == @opening { :step } else { :opening })
  @opening = version.opening
}

// Undo would erase what the other tab has done, so the history goes.
fn follow_other_tab() {
  @history.clear()
  choices.follow(:other_tab)
}

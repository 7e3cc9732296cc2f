// What the forms for a new part and a new offer have in common.
import router
import text_search
import widgets/combobox { Combobox }
import widgets/floating
import ../rules/edits { Edit }
import ../state

// A form that makes one edit. While it's started, the browser asks `question` before a reload.
pub helper edit_form(is_started: Bool, question: Str) {
  // Why the form wasn't taken. The form clears it when something else is typed.
  pub var problem: Text? = none

  task guard_entries {
    run while is_started

    await router.ask_before_leaving(question)
  }

  pub fn refuse(reason: Str) { @problem = reason }

  pub fn clear_problem() { @problem = none }

  // Returns whether the edit was made.
  pub fn submit(change: Edit) -> Bool {
    @problem = state.problem_with(state.plan, change)
    @problem is none and state.change(change)
  }
}

// A field for a part's name, which suggests the plan's own. `on.input` hears a pick as well.
pub view PartPicker(name: Str, no_options: Str, on.input: Text, ...Combobox) {
  live suggestions =
    state.plan.parts.map(part => part.name).filter(it => text_search.contains(it, name.trim()))

  <Combobox
    text={name}
    options={@suggestions}
    no_options={no_options}
    placement={floating.Placement { side: :top }}
    on.input={on.input(value)}
    on.pick={on.input(value)}
    ...
  >
    view row(suggestion) { {suggestion} }
  </Combobox>
}

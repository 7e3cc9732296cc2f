// A form to name a part to add. Naming one that the plan has already is how a part gets shared.
import router
import text_search
import widgets/combobox { Combobox }
import widgets/floating
import ../rules/edits { Edit, Entry }
import ../rules/percent
import ../state

// `edit_for` says what to do with the part.
pub view AddPart(button: Str, edit_for: fn(Entry) -> Edit) {
  var name = ""
  var uptime = "99.9"
  var problem: Text? = none
  live existing = copy state.plan.part_named(@name)
  live uptime_shown: Text = if @existing is some(part) {
    percent.digits(part.uptime)
  } else {
    @uptime
  }

  live suggestions =
    state.plan.parts.map(part => part.name).filter(it => text_search.contains(it, @name.trim()))

  task guard_name {
    run while not @name.is_blank()

    await router.ask_before_leaving("Leave without adding the part?")
  }

  fn submit() {
    typed = percent.read(@uptime_shown) catch misread {
      @problem = misread.advice
      return
    }

    change = edit_for(Entry { name: @name, uptime: typed })
    @problem = state.problem_with(state.plan, change)
    if @problem is none and state.change(change) { @name = "" }
  }

  <form class="add-part" on.submit={submit()}>
    <div>
      <Combobox
        id="part-to-add"
        aria-label="Part to add"
        placeholder="New or existing part"
        no_options=""
        placement={floating.Placement { side: :top }}
        text={@name}
        options={@suggestions}
        on.input={(@name, @problem) = (value, none)}
        on.pick={(@name, @problem) = (value, none)}
      >
        view row(suggestion) { {suggestion} }
      </Combobox>
    </div>
    <div class="input">
      <input
        aria-label="Its uptime"
        inputmode="decimal"
        autocomplete="off"
        disabled={@existing is not none}
        value={@uptime_shown}
        on.input={(@uptime, @problem) = (value, none)}
      />
      <span class="muted">"%"</span>
    </div>
    if @problem is some(message) {
      <small class="danger" role="alert">{message}</small>
    } else if @existing is some(part) {
      <small class="muted">"This shares {part.name}, which fails in all its places at once."</small>
    }
    <button>{button}</button>
  </form>
}

// A form to name a part to add. Naming one that the plan has already is how a part gets shared.
import ../rules/edits { Edit, Entry }
import ../rules/percent
import ../state
import ./forms { PartPicker }

// `edit_for` says what to do with the part.
pub view AddPart(button: Str, edit_for: fn(Entry) -> Edit) {
  var name = ""
  var uptime = "99.9"
  live adding = forms.edit_form(not @name.is_blank(), "Leave without adding the part?")
  live existing = copy state.plan.part_named(@name)
  live uptime_shown: Text = if @existing is some(part) {
    percent.digits(part.uptime)
  } else {
    @uptime
  }

  fn submit() {
    typed = percent.read(@uptime_shown) catch misread { return @adding.refuse(misread.advice) }
    if @adding.submit(edit_for(Entry { name: @name, uptime: typed })) { @name = "" }
  }

  <form class="add-part" on.submit={submit()}>
    <div>
      <PartPicker
        id="part-to-add"
        aria-label="Part to add"
        placeholder="New or existing part"
        no_options=""
        name={@name}
        on.input={
          @name = value
          @adding.clear_problem()
        }
      />
    </div>
    <div class="input">
      <input
        aria-label="Its uptime"
        inputmode="decimal"
        autocomplete="off"
        disabled={@existing is not none}
        value={@uptime_shown}
        on.input={
          @uptime = value
          @adding.clear_problem()
        }
      />
      <span class="muted">"%"</span>
    </div>
    if @adding.problem is some(message) {
      <small class="danger" role="alert">{message}</small>
    } else if @existing is some(part) {
      <small class="muted">"This shares {part.name}, which fails in all its places at once."</small>
    }
    <button>{button}</button>
  </form>
}

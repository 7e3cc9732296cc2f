// A form to enter an offer for one of the plan's parts.
import router
import text_search
import widgets/combobox { Combobox }
import widgets/floating
import ../rules/edits { Edit }
import ../rules/percent
import ../rules/price
import ../state

pub view AddOffer() {
  var name = ""
  var uptime = ""
  var cost = ""
  var problem: Text? = none
  live suggestions =
    state.plan.parts.map(part => part.name).filter(it => text_search.contains(it, @name.trim()))

  task guard_offer {
    run while not (@name + @uptime + @cost).is_blank()

    await router.ask_before_leaving("Leave without adding the offer?")
  }

  fn refuse(reason: Str) { @problem = reason }

  fn submit() {
    part = (state.plan.part_named(@name) else return refuse("Pick one of the plan's parts.")).id
    offered = percent.read(@uptime) catch misread { return refuse(misread.advice) }
    euros = price.read(@cost) catch misread { return refuse(misread.advice) }
    change = Edit.add_offer(part, offered, euros)
    @problem = state.problem_with(state.plan, change)
    if @problem is none and state.change(change) { (@name, @uptime, @cost) = ("", "", "") }
  }

  <form class="add-offer" on.submit={submit()}>
    <div class="for-part">
      <Combobox
        aria-label="New offer's part"
        placeholder="Part"
        no_options="No part has that name."
        placement={floating.Placement { side: :top }}
        text={@name}
        options={@suggestions}
        on.input={(@name, @problem) = (value, none)}
        on.pick={(@name, @problem) = (value, none)}
      >
        view row(suggestion) { {suggestion} }
      </Combobox>
    </div>
    <div class="input">
      <input
        aria-label="New offer's uptime"
        placeholder="Uptime"
        inputmode="decimal"
        autocomplete="off"
        value={@uptime}
        on.input={(@uptime, @problem) = (value, none)}
      />
      <span class="muted">"%"</span>
    </div>
    <div class="input">
      <input
        aria-label="New offer's price"
        placeholder="Price"
        inputmode="numeric"
        autocomplete="off"
        value={@cost}
        on.input={(@cost, @problem) = (value, none)}
      />
      <span class="muted">"€"</span>
    </div>
    <button>"Add the offer"</button>
    if @problem is some(message) {
      <small class="danger" role="alert">{message}</small>
    } else if state.plan.part_named(@name) is some(part) {
      <small class="muted">"{part.name} is at {percent.show(part.uptime)} now."</small>
    }
  </form>
}

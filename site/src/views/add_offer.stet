// A form to enter an offer for one of the plan's parts.
import ../rules/percent
import ../rules/price
import ../state
import ./forms { PartPicker }

pub view AddOffer() {
  var name = ""
  var uptime = ""
  var cost = ""
  live is_started = not (@name + @uptime + @cost).is_blank()
  live adding = forms.edit_form(@is_started, "Leave without adding the offer?")

  fn submit() {
    part =
      state.plan.part_named(@name)?.id else return @adding.refuse("Pick one of the plan's parts.")
    offered = percent.read(@uptime) catch misread { return @adding.refuse(misread.advice) }
    euros = price.read(@cost) catch misread { return @adding.refuse(misread.advice) }
    if @adding.submit(:add_offer(part, offered, euros)) { (@name, @uptime, @cost) = ("", "", "") }
  }

  <form class="add-offer" on.submit={submit()}>
    <div class="for-part">
      <PartPicker
        aria-label="New offer's part"
        placeholder="Part"
        no_options="No part has that name."
        name={@name}
        on.input={
          @name = value
          @adding.clear_problem()
        }
      />
    </div>
    <div class="input">
      <input
        aria-label="New offer's uptime"
        placeholder="Uptime"
        inputmode="decimal"
        autocomplete="off"
        value={@uptime}
        on.input={
          @uptime = value
          @adding.clear_problem()
        }
      />
      <span class="muted">"%"</span>
    </div>
    <div class="input">
      <input
        aria-label="New offer's price"
        placeholder="Price"
        inputmode="numeric"
        autocomplete="off"
        value={@cost}
        on.input={
          @cost = value
          @adding.clear_problem()
        }
      />
      <span class="muted">"€"</span>
    </div>
    <button>"Add the offer"</button>
    if @adding.problem is some(message) {
      <small class="danger" role="alert">{message}</small>
    } else if state.plan.part_named(@name) is some(part) {
      <small class="muted">"{part.name} is at {percent.show(part.uptime)} now."</small>
    }
  </form>
}

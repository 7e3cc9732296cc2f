// The answer to the page's question: can this promise be made?
import icons { Icon }
import ../offer_figures
import ../rules/advice { Advice }
import ../rules/blocks { Group }
import ../rules/minutes { Minutes }
import ../rules/percent { Percent }
import ../rules/report { Finding, Report }
import ../state
import ./entry { PercentField }
import ./offer_panel { BestBuy }

const usual_promises: List<Percent> = [99, 99.5, 99.9, 99.95, 99.99]

pub view Verdict() {
  <section class="verdict panel" aria-label="Verdict">
    <Promise/>
    match state.outlook {
      :ready(report) => <Answer report={report}/>
      :unfinished(group) => <NoAnswer
        title="The plan isn't finished"
        reason={what_is_missing(group)}
      />
      :too_tangled => <NoAnswer
        title="This plan is too tangled to work out exactly"
        reason="Its parts are shared in too many ways, and this page doesn't estimate. Share fewer, or try putting groups that share parts next to each other."
      />
    }
  </section>
}

view Promise() {
  <div class="promise">
    <h2 class="eyebrow">"Monthly promise"</h2>
    <PercentField
      current={state.plan.promise}
      label="Monthly promise"
      on.enter={state.change(:set_promise(value))}
    />
    <p class="allowed">"Allows {minutes.show(minutes.down_at(state.plan.promise))} in 30 days"</p>
    <div class="usual" role="group" aria-label="Usual promises">
      for promise in usual_promises {
        <button
          class="small"
          aria-label="Promise {percent.show(promise)}"
          aria-pressed={promise == state.plan.promise}
          on.click={state.change(:set_promise(promise))}
        >
          {percent.digits(promise)}
        </button>
      }
    </div>
  </div>
}

view Answer(report: Report) {
  <div class="answer" class.broken={not report.is_kept}>
    <h2 role="status">
      <Icon name={if report.is_kept { icons.circle_check } else { icons.triangle_alert }}/>
      if report.is_kept {
        "We can promise {percent.show(report.promise)}"
      } else {
        "We can't promise {percent.show(report.promise)}"
      }
    </h2>
    <dl class="figures">
      <div><dt>"Expected downtime"</dt><dd>{minutes.show(report.downtime)}</dd></div>
      <div>
        <dt>
          if report.is_kept { "To spare" } else { "Over the promise by" }
        </dt>
        <dd class="margin">{minutes.show_margin(report.downtime, report.allowed())}</dd>
      </div>
      <div><dt>"The most we can promise"</dt><dd>{percent.show(report.availability)}</dd></div>
    </dl>
    <Budget downtime={report.downtime} allowed={report.allowed()}/>
  </div>
  if offer_figures.has_figures {
    <p class="best-buy">
      <Icon name={icons.shopping_cart}/>
      <span><BestBuy/></span>
      <button class="link" on.click={go_to_offers()}>"Offers"</button>
    </p>
  }
  <ul class="insights">
    <li><Icon name={icons.wrench}/><span>{wording(report.advice)}</span></li>
    if cost_of_sharing(report) is some(sentence) {
      <li><Icon name={icons.link}/><span>{sentence}</span></li>
    }
  </ul>
}

fn go_to_offers() {
  Window.focus("buying")
  Window.scroll_to("buying")
}

// A bar as long as the expected downtime, with a mark where the promise runs out.
view Budget(downtime: Minutes, allowed: Minutes) {
  live scale = 100.0 / F64(max(max(downtime, allowed).units, 1))
  live limit = F64(allowed.units) * @scale
  live used = F64(downtime.units) * @scale

  <div class="budget" aria-hidden="true">
    <div class="within" style.width="{min(@used, @limit).round_to(1)}%"></div>
    <div class="over" style.width="{max(@used - @limit, 0.0).round_to(1)}%"></div>
    <div class="limit" class.early={@limit < 25.0} style.left="{@limit.round_to(1)}%">
      <span>"{minutes.show(allowed)} allowed"</span>
    </div>
  </div>
}

view NoAnswer(title: Str, reason: Str) {
  <div class="answer waiting">
    <h2 role="status"><Icon name={icons.circle_dashed}/>{title}</h2>
    <p>{reason}</p>
  </div>
}

fn what_is_missing(group: Group) -> Text {
  name = if group.name.is_empty() { "A group" } else { "“{group.name}”" }
  if group.members.is_empty() { return "{name} is empty. Add a part to it." }
  "{name} needs {group.needed()} members to work, but has only {group.members.size}. Add another, or ask for fewer."
}

fn wording(advice: Advice) -> Text {
  match advice {
    :no_downtime => "There's no downtime left to save."
    :no_part_helps => "No one part would save any downtime, even if it were perfect."
    :could_improve(best) => saves_most(best)
    :raise(best, needed) =>
      "{saves_most(best)} At {percent.show(needed)} it would meet the promise."
    :no_part_is_enough(best) =>
      "{saves_most(best)} But even a perfect part can't meet the promise alone."
  }
}

fn saves_most(best: Finding) -> Text {
  "Improving {best.part.name} would save the most, up to {minutes.show(best.influence.saving)}."
}

fn cost_of_sharing(report: Report) -> Text? {
  unshared = try report.downtime_unshared
  shared = report.ranking.count(finding => finding.places > 1)
  start = if shared == 1 {
    "1 shared part is counted once."
  } else {
    "{shared} shared parts are each counted once."
  }

  if minutes.show(unshared) == minutes.show(report.downtime) { return start }
  direction = if unshared < report.downtime { "too hopeful" } else { "too gloomy" }
  "{start} Counting every place separately would give {minutes.show(unshared)}, which is {direction}."
}

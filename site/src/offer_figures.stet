// The figures for the open plan's offers. A small plan gets them at once. A larger one gets them
// from a worker, and they're kept with the plan that they're for, so that no other plan shows them.
import worker
import ./choices
import ./rules/edits
import ./rules/offer_appraisal { Appraisal }
import ./rules/plan { Plan }
import ./rules/report { Outlook }
import ./state

pub live has_figures = not state.plan.offers.is_empty() and state.outlook is :ready(_)

live is_small = @has_figures and offer_appraisal.is_quick(state.plan)

var late_appraisal: (Plan, Appraisal?)? = none

// It's none while it's being worked out.
pub live appraisal: Appraisal? = if @is_small {
  offer_appraisal.appraisal_of(state.plan)
} else {
  found_for(state.plan, @late_appraisal)
}

// If the worker can't be loaded, a late answer from this thread is better than none.
task appraise_large_plan {
  run while @has_figures and not @is_small
  restart on state.plan

  asked = copy state.plan
  found = await worker.run(() => offer_appraisal.appraisal_of(asked))
    else offer_appraisal.appraisal_of(asked)
  @late_appraisal = (asked, found)
}

// The ticked offers' figures are the report on the very plan that "Apply" would make.
live upgraded: Plan? = if @has_figures and not choices.ticked.is_empty() {
  edits.apply(state.plan, :buy(choices.ticked)) catch _ { panic("the ticked offers can be bought") }
} else {
  none
}

var late_trial: (Plan, Outlook?)? = none

// It's none while nothing is ticked, and while it's being worked out.
pub live trial: Outlook? = match @upgraded {
  none => none
  some(tried) if @is_small => report.outlook_of(tried)
  some(tried) => found_for(tried, @late_trial)
}

task try_on_large_plan {
  run while not @is_small
  restart on @upgraded

  asked = copy (@upgraded else return)
  found = await worker.run(() => report.outlook_of(asked)) else report.outlook_of(asked)
  @late_trial = (asked, found)
}

fn found_for<T: Copy>(wanted: Plan, late: (Plan, T?)?) -> T? {
  (asked, found) = try late
  if asked == wanted { found } else { none }
}

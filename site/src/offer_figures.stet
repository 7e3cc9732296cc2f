// The figures for the open plan's offers: what each saves, the cheapest set, and the ticked one.
import worker
import ./choices
import ./rules/edits
import ./rules/offer_appraisal { Appraisal, appraisal_of, is_quick }
import ./rules/plan { Plan }
import ./rules/report { Outlook, outlook_of }
import ./state

pub live has_figures = not state.plan.offers.is_empty() and state.outlook is :ready(_)

live is_small = @has_figures and is_quick(state.plan)

live appraisal_job: Job<Appraisal?>? = if @has_figures {
  Job { plan: state.plan, work_out: appraisal_of }
} else {
  none
}

// The ticked offers' figures are the report on the very plan that "Apply" would make.
live trial_job: Job<Outlook>? = if @has_figures and not choices.ticked.is_empty() {
  upgraded = edits.apply(state.plan, :buy(choices.ticked)) catch _ {
    panic("the ticked offers can be bought")
  }

  Job { plan: upgraded, work_out: outlook_of }
} else {
  none
}

live appraising = runner(@appraisal_job, @is_small)
live trying = runner(@trial_job, @is_small)

// It's none while it's being worked out.
pub live appraisal: Appraisal? = @appraising.answer else none

// It's none while nothing is ticked, and while it's being worked out.
pub live trial: Outlook? = @trying.answer

// A worker can't call a helper's closure, so the function goes to it as data, with its plan.
data Job<Answer: Owned> { plan: Plan, work_out: fn(Plan) -> Answer }

fn Job.run(self) -> Answer { @work_out(@plan) }

// A small job is answered at once. A larger one goes to a worker, and its answer is kept with the
// job that it's for, so that no other plan shows it.
helper runner<Answer: Copy + Equal + Owned>(job: Job<Answer>?, is_small: Bool) {
  var finished: (Job<Answer>, Answer)? = none

  pub live answer: Answer? = match job {
    some(wanted) if is_small => some(wanted.run())
    some(wanted) if @finished is some((asked, found)) and asked == wanted => some(found)
    else => none
  }

  // If the worker can't be loaded, a late answer from this thread is better than none.
  task ask_worker {
    run while not is_small
    restart on job

    asked = copy (job else return)
    found = await worker.run(() => asked.run()) else asked.run()
    @finished = (asked, found)
  }
}

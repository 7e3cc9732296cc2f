// Fields that take effect at Enter or when they're left, so that half a number is never calculated.
import page
import router
import widgets/floating
import widgets/toasts
import ../presses
import ../rules/percent { Percent }

// `problem_with` says what's wrong with an entry. One that's refused stays in the field, with the
// reason beside it, until it's mended, or Escape is pressed, or the value changes some other way.
// The reason floats, so that it doesn't move the page.
pub view Field(
  text: Str,
  label: Str,
  problem_with: fn(Text) -> Text?,
  on.enter: Text,
  unit: Str = "",
  ...input,
) {
  var draft: Text? = none
  var problem: Text? = none
  var problem_id: HtmlName = "problem-{page.uuid()}"

  fn start_over() { (@draft, @problem) = (none, none) }

  task follow_value {
    restart on text

    start_over()
  }

  task guard_draft {
    run while @draft is not none

    await router.ask_before_leaving("Leave without what you've typed?")
  }

  // The click that leaves a field can also take it away, along with its message.
  task report_loss {
    on_exit(() => if @draft is some(typed) and @problem is some(message) {
      toasts.show("“{typed}” wasn't used. {message}", kind: :warning)
    })

    await sleep(forever)
  }

  fn submit() {
    typed = copy (@draft else return)
    @problem = problem_with(typed)
    if @problem is none {
      start_over()
      on.enter(typed)
    }
  }

  // The entry can move the page under the press that left the field. presses.stet deals with that.
  action leave() {
    skip if running

    await presses.wait_for_tap()
    submit()
  }

  <div class="field">
    <div class="input">
      <input
        aria-label={label}
        aria-invalid={@problem is not none}
        autocomplete="off"
        value={@draft else text}
        on.input={(@draft, @problem) = (value, none)}
        on.blur={leave()}
        on.keydown.enter={submit()}
        on.keydown.escape={start_over()}
        ...
      />
      if not unit.is_empty() { <span class="muted">{unit}</span> }
    </div>
    if @problem is some(message) {
      <floating.Panel
        id={@problem_id}
        anchor={floating.element_before(@problem_id)}
        placement={floating.Placement { side: :top }}
        popup_class="field-problem"
      >
        <small class="danger" role="alert">{message}</small>
      </floating.Panel>
    }
  </div>
}

// `problem_with` can refuse a percentage even though it's well written.
pub view PercentField(
  current: Percent,
  label: Str,
  on.enter: Percent,
  problem_with: (fn(Percent) -> Text?)? = none,
) {
  <Field
    text={percent.digits(current)}
    label={label}
    unit="%"
    inputmode="decimal"
    problem_with={problem_with_percent(problem_with, _)}
    on.enter={on.enter(percent.read(value) catch _ { return })}
  />
}

fn problem_with_percent(problem_with: (fn(Percent) -> Text?)?, typed: Text) -> Text? {
  read = percent.read(typed) catch misread { return misread.advice }
  check = try problem_with
  check(read)
}

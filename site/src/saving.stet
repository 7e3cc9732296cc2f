// Keeps the open plan in the browser's storage, which all its tabs share.
import router
import storage
import widgets/toasts
import ./rules/examples { Example }
import ./rules/plan as plans { Draft, Plan }

const storage_key = "uptime-plan"

// `on.outside_change` runs when another tab saves, or when a crash's last save comes back.
// `on.earlier_change` runs when a tab that still has an earlier release saves.
pub helper saved_plan(on.outside_change, on.earlier_change) {
  // Earlier releases kept the plan here. It's only read, and stands in until the first save.
  live earlier = storage.slot(
    storage_key,
    Example.benefit.plan().draft(),
    from_text: read_draft,
    to_text: Draft.write,
    on.outside_change: on.earlier_change(),
  )

  // A browser that's killed can lose a minute of saves in any area but `:unsent`.
  live slot = storage.slot(
    storage_key,
    @earlier.value,
    area: :unsent,
    from_text: read_draft,
    to_text: Draft.write,
    on.outside_change: on.outside_change(),
  )

  pub live plan = @slot.value.checked() catch _ { panic("only checked plans are saved or read") }
  pub live is_unreadable = @slot.is_unreadable or (@slot.found is none and @earlier.is_unreadable)

  task guard_unsaved_plan {
    run while @slot.has_failed

    await router.ask_before_leaving("The plan couldn't be saved. Leave without downloading it?")
  }

  // A tab may not have heard of another's save yet. It then catches up, leaves that work alone, and
  // returns false.
  pub fn save(next: Plan) -> Bool {
    shown = copy @slot.value
    @slot.read_again()
    if @slot.value != shown {
      toasts.show("The plan was changed in another tab, so that wasn't done.", kind: :error)
      return false
    }

    @slot.set(next.draft())
    true
  }
}

fn read_draft(text: Str) -> Draft? {
  plans.read(text).draft() catch _ { none }
}

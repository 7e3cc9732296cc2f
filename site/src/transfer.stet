// Plans that come and go: examples, files and links.
import browser
import codec
import json
import router
import widgets/dialog
import widgets/toasts
import ./choices
import ./rules/edits { Edit }
import ./rules/examples { Example }
import ./rules/percent
import ./rules/plan { Plan }
import ./rules/sharing { Overlap, Sharing }
import ./state

// A plan of the largest size takes a fraction of this.
const max_bytes = 500_000

// A link has the plan after its "#", which a browser never sends to a server.
const link_prefix = "plan="

// A notice with this duration never goes by itself.
const until_closed = 0s

// The page can be served from any folder, so this isn't always "/".
live own_address: Text = router.url.cut('#').0

// Undo doesn't outlast a reload, so this asks before it replaces any work.
action offer(incoming: Plan) {
  queue if running

  has_work = state.plan != incoming and not Example.all.any(example => example.plan() == state.plan)
  if has_work {
    question = "Replace “{state.plan.name_of(state.plan.root())}”?"
    detail = "This browser keeps one plan. To keep the current one too, download it first."
    if not await dialog.confirm(question, detail: detail, accept: "Replace", is_destructive: true) {
      return
    }
  }

  state.open(incoming)
}

fn offer_text(text: Str?, source: Str) {
  incoming = plan.read(text else "") catch refusal {
    return toasts.show("The {source} couldn't be opened. {refusal.advice}", kind: :error)
  }

  offer(incoming)
}

pub fn open_example(example: Example) { offer(example.plan()) }

pub action open_file(file: File) {
  queue if running

  offer_text(await text_of(file), "file")
}

// Makes the file's service the last member of a group, and selects it.
pub action add_file(file: File, group: Int) {
  queue if running

  // A file can be slow to read, and the group's id could pass to another group meanwhile.
  chosen = state.plan.block(group)
  text = await text_of(file)
  theirs = plan.read(text else "") catch refusal { return refuse_addition(refusal.advice) }
  if state.plan.block(group) != chosen {
    return refuse_addition("The group changed while the file was being read.")
  }

  (change, added) = (Edit.add_plan(group, theirs), edits.free_block_id(state.plan))
  if state.problem_with(state.plan, change) is some(reason) { return refuse_addition(reason) }
  shared = sharing.between(theirs, state.plan)
  if not state.change(change) { return }
  choices.select(added)
  if not shared.named.is_empty() { announce(shared) }
}

// Sharing a part changes the figures, and can set aside the file's uptime for it.
fn announce(shared: Sharing) {
  var names = shared.named.map(describe)
  if shared.others > 0 { names.push("and {shared.others} more") }
  is_disputed = shared.named.any(overlap => overlap.is_disputed())
  toasts.show(
    "Already in your plan, and counted once: {names.join(", ")}.",
    kind: if is_disputed { :warning } else { :info },
    duration: if is_disputed { until_closed } else { 15s },
  )
}

fn describe(overlap: Overlap) -> Text {
  if not overlap.is_disputed() { return overlap.part.name }
  (mine, theirs) =
    (percent.show(overlap.part.uptime), overlap.set_aside.map(percent.show).join(" or "))
  "{overlap.part.name} (at your {mine}, not the file's {theirs})"
}

fn refuse_addition(reason: Str) {
  toasts.show("The file couldn't be added. {reason}", kind: :error)
}

fn text_of(file: File) -> Text? {
  if Files.size(file) > max_bytes { none } else { await Files.read_text(file) }
}

pub fn download() {
  Files.download(File([json.pretty(state.plan.write())], "uptime-plan.json"))
}

pub action copy_link() {
  skip if running

  link = "{window.origin}{@own_address}#{link_prefix}{codec.base64_url(state.plan.write())}"
  if await Clipboard.write(link) {
    toasts.show("The link is copied. It holds the whole plan as it is now.", kind: :success)
  } else {
    toasts.show("This browser wouldn't copy the link. Download the plan instead.", kind: :error)
  }
}

// The plan is then taken out of the address, or a reload would offer it again over newer work.
pub fn open_link() {
  fragment = router.fragment()
  encoded = fragment.strip_prefix(link_prefix) else return
  bytes = codec.from_base64_exact(encoded, codec.base64_url_safe) else []
  offer_text(if bytes.size > max_bytes { none } else { bytes.utf8() }, "link")
  router.replace(Href.on_this_site(@own_address) else "#")
}

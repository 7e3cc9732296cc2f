// An availability calculator. Its rules are in rules/, and what it draws is in views/.
import router
import site
import widgets/dialog
import widgets/shortcuts { Command }
import widgets/toasts
import widgets/tooltips
import ./state
import ./transfer
import ./views/diagram { Diagram }
import ./views/inspector { Inspector }
import ./views/offer_panel { OfferPanel }
import ./views/outline { Outline }
import ./views/ranking { Ranking }
import ./views/toolbar { Toolbar }
import ./views/verdict { Verdict }

const config = site.Config { base: "./" }

type Shortcut = undo | redo

const commands = [
  Command { id: Shortcut.undo, label: "Undo", keys: "mod+z" },
  Command { id: Shortcut.redo, label: "Redo", keys: "mod+shift+z" },
]

task follow_links {
  restart on router.fragment()

  transfer.open_link()
}

view Page() {
  var listener = shortcuts.Listener()

  fn press(key: KeyEvent) {
    shortcut = @listener.press(key, commands) else return
    match shortcut {
      :undo => state.undo()
      :redo => state.redo()
    }
  }

  <div class="page" on.keydown={press(event)}>
    <header class="masthead">
      <hgroup>
        <h1>"The Uptime We Can Promise"</h1>
        <p>"Exact downtime for a service that relies on others, with shared parts counted once"</p>
      </hgroup>
      <Toolbar/>
    </header>
    if state.is_saved_plan_unreadable {
      <p class="alert warning" role="alert">
        "The plan saved in this browser couldn't be read, so this is an example or an older plan."
      </p>
    }
    if state.plan.look_alike() is some(part) {
      <p class="alert warning" role="alert">
        "Two parts are called “{part.name}”, and they're counted as failing separately. Rename one, or swap it for the other if they're the same."
      </p>
    }
    <main>
      <div class="results">
        <Verdict/>
        <Diagram/>
        if state.outlook is :ready(report) { <Ranking report={report}/> }
        <OfferPanel/>
      </div>
      <aside>
        <Outline/>
        <Inspector/>
      </aside>
    </main>
    <footer class="small-print">
      <p>
        "The figures are exact if different parts fail independently, so anything that takes several down together belongs in the plan as a shared part. They're averages over 30-day months, and any one month can be worse."
      </p>
      <p>
        "The examples' uptimes, hosting and offers are made up. Your plan stays in this browser."
      </p>
    </footer>
    <dialog.ConfirmDialog/>
    <toasts.ToastList/>
    <tooltips.Tooltips/>
  </div>
}

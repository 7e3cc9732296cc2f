// An availability calculator. The rules are in rules/, the state in state.stet, and the rest in
// views/.
import ./views/diagram { Diagram }
import ./views/verdict { Verdict }

view Page() {
  <div class="page">
    <header class="masthead">
      <hgroup>
        <h1>"The Uptime We Can Promise"</h1>
        <p>"Exact downtime for a service that relies on others, with shared parts counted once"</p>
      </hgroup>
    </header>
    <main>
      <div class="results">
        <Verdict/>
        <Diagram/>
      </div>
    </main>
  </div>
}

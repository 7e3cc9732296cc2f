// The parts, in the order of the downtime that improving each could save.
import fields { Fields }
import extra/data_table
import ../choices
import ../presses
import ../rules/minutes { Minutes }
import ../rules/percent { Percent }
import ../rules/plan
import ../rules/report { Finding, Report }
import ../state
import ../viewport
import ./entry { PercentField }
import ./marks { SharedMark }

data Row {
  id: Int,
  rank: Int,
  name: Text,
  uptime: Percent,
  reach: F64,
  saving: Minutes,
  needed: Percent?,
  is_single_point: Bool,
}

Row is Fields

fn row_of(finding: Finding) -> Row {
  Row {
    id: finding.part.id,
    rank: finding.influence.rank,
    name: finding.part.name,
    uptime: finding.part.uptime,
    reach: finding.reach(),
    saving: finding.influence.saving,
    needed: finding.influence.needed.map(percent.from_steps),
    is_single_point: finding.is_single_point,
  }
}

fn inspect(part: Int) {
  choices.select_part(part)
  viewport.reveal_inspector()
}

pub view Ranking(report: Report) {
  var query = data_table.Query { page_size: plan.max_parts }
  live rows = report.ranking.map(row_of)

  // An entry can change the ranking. During a press, the rows keep their places, and only their
  // figures are new.
  live places = presses.steady_rows(@rows)
  live columns = [
    data_table.column("name", "Part", cell_class: "wrap"),
    data_table.column("uptime", "Uptime", cell_class: "card-top"),
    data_table.column("reach", "Reach", numeric: true),
    data_table.column("saving", "Saved if perfect", numeric: true),
    data_table.column("needed", "Uptime needed", numeric: true),
  ]
  live table = data_table.table(
    @places.shown,
    row => "{row.id}",
    @columns,
    query: @query,
    on.query: @query = value,
  )

  <section class="ranking panel" on.pointerdown={@places.hold()}>
    <h2>"Which improvement saves the most?"</h2>
    <p class="muted">
      <b>"Reach"</b> " is how much of a part's own downtime takes the service down. "
      <b>"Uptime needed"</b>
      " is the least that keeps {percent.show(report.promise)} if no other part changes."
    </p>
    <data_table.Table table={@table} label="Parts by influence">
      view cell(placed, field) {
        if @rows.first_where(it => it.id == placed.id) is some(row) {
          <Cell row={row} field={field}/>
        }
      }
    </data_table.Table>
  </section>
}

view Cell(row: Row, field: Str) {
  match field {
    "name" => <span class="part">
      <span class="rank">"{row.rank}"</span>
      <span class="about">
        <button
          class="link"
          aria-current={choices.selected_part == row.id}
          on.click={inspect(row.id)}
        >
          {row.name}
        </button>
        <SharedMark part={row.id}/>
        if row.is_single_point { <small class="danger">"Single point of failure"</small> }
      </span>
    </span>
    "uptime" => <span class="uptime">
      <PercentField
        current={row.uptime}
        label="Uptime of {row.name}"
        on.enter={state.change(:set_uptime(row.id, value))}
      />
    </span>
    "reach" => <span class="reach">
      if 0.0 < row.reach < 0.005 { "<0.01%" } else { "{row.reach.to_fixed(2)}%" }
    </span>
    "saving" => <span class="saving">
      <span class="track"><span style.width="{state.outlook.bar_length(row.id)}%"></span></span>
      <span class="amount">{minutes.show(row.saving)}</span>
    </span>
    else => <span class="needed"><Needed row={row}/></span>
  }
}

view Needed(row: Row) {
  match row.needed {
    none => <span class="muted">"Even 100% isn't enough"</span>
    some(needed) if needed == 0 => <span class="muted">"Any will do"</span>
    some(needed) if needed <= row.uptime => "{percent.show(needed)}"
    some(needed) => <button
      class="small primary"
      aria-label="Raise {row.name} to {percent.show(needed)}"
      on.click={state.change(:set_uptime(row.id, needed))}
    >
      "Try {percent.show(needed)}"
    </button>
  }
}

// The offers, in the order that they were entered.
import fields { Fields }
import icons { Icon }
import extra/data_table
import ../choices
import ../offer_figures
import ../rules/minutes
import ../rules/percent { Percent }
import ../rules/plan { Plan }
import ../rules/price { Price }
import ../state
import ./entry { Field, PercentField }
import ./marks { SharedMark }

data Row {
  id: Int,
  number: Int,
  part: Int,
  name: Text,
  now: Percent,
  uptime: Percent,
  price: Price,
  is_better: Bool,
}

Row is Fields

fn rows_of(within: Plan) -> List<Row> {
  List.filled_by(within.offers.size, at => {
    offer = within.offers[at]
    part = within.part(offer.part)
    Row {
      id: offer.id,
      number: at + 1,
      part: part.id,
      name: part.name,
      now: part.uptime,
      uptime: offer.uptime,
      price: offer.price,
      is_better: offer.improves(within.parts),
    }
  })
}

// A part can have several offers, so its name isn't enough for a control's label.
fn Row.label(self) -> Text { "offer {@number}, for {@name}" }

pub view OfferList() {
  live rows = rows_of(state.plan)
  live columns = [
    data_table.column("name", "Part", sortable: false),
    data_table.column("uptime", "Offered uptime", sortable: false),
    data_table.column("price", "Price a month", sortable: false),
    data_table.column("saving", "Saves alone", numeric: true, has_data: false),
    data_table.actions_column("Remove"),
  ]
  live table = data_table.table(@rows, row => "{row.id}-{row.part}", @columns)

  <div class="offers">
    <data_table.Table table={@table} label="Offers">
      view cell(row, field) { <Cell row={row} field={field}/> }
    </data_table.Table>
  </div>
}

view Cell(row: Row, field: Str) {
  match field {
    "name" => <label class="tick">
      <input
        type="checkbox"
        aria-label="Tick {row.label()}"
        checked={choices.ticked.has(row.id)}
        disabled={not row.is_better or not offer_figures.has_figures}
        on.change={choices.tick(row.id, checked)}
      />
      <span class="offered-part">
        <b>{row.name}</b>
        <SharedMark part={row.part}/>
        <small class="muted">"now {percent.show(row.now)}"</small>
      </span>
    </label>
    "uptime" => <span class="entry">
      <PercentField
        current={row.uptime}
        label="Uptime in {row.label()}"
        problem_with={problem_with_uptime(state.plan, row.id, _)}
        on.enter={state.change(:set_offer_uptime(row.id, value))}
      />
    </span>
    "price" => <span class="entry">
      <Field
        text="{row.price}"
        label="Price of {row.label()}"
        unit="€"
        inputmode="numeric"
        problem_with={problem_with_price}
        on.enter={state.change(:set_offer_price(row.id, price.read(value) catch _ { return }))}
      />
    </span>
    "saving" => <span class="saves">
      if not row.is_better {
        <span class="muted">"No better than now"</span>
      } else if offer_figures.appraisal?.savings.get(row.id) is some(saving) {
        {minutes.show(saving)}
      } else {
        <span class="muted">
          if offer_figures.has_figures { "…" } else { "–" }
        </span>
      }
    </span>
    else => <button
      class="ghost icon small"
      aria-label="Remove {row.label()}"
      data-tip="Remove this offer"
      on.click={state.change(:remove_offer(row.id))}
    >
      <Icon name={icons.trash_2}/>
    </button>
  }
}

fn problem_with_uptime(within: Plan, offer: Int, uptime: Percent) -> Text? {
  state.problem_with(within, :set_offer_uptime(offer, uptime))
}

fn problem_with_price(typed: Text) -> Text? {
  _ = price.read(typed) catch misread { return misread.advice }
  none
}

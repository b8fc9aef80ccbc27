// What each segment costs, and how that's worked out.
import fields
import extra/data_table
import ../costs { Cost, Costs }
import ../current
import ../study { Usd }
import ../words

// The row for other setup has no cost of a segment's.
data Row { id: Text, cost: Cost? }
Row is fields.Fields

pub view CostPanel() {
  if costs.of(current.study) is some(found) {
    <section id="costs" class="panel">
      <h2>"What each group costs"</h2>
      <CostTable found={found}/>
      <p class="muted">{words.how_costs_are_worked_out}</p>
    </section>
  }
}

fn rows_of(found: Costs) -> List<Row> {
  var rows = found.rows.map(cost => Row { id: cost.segment.slug(), cost })
  if found.other_setup > 0 { rows.push(Row { id: "other", cost: none }) }
  rows
}

view CostTable(found: Costs) {
  live columns = [
    data_table.column("who", "Who", cell_class: "wrap", has_data: false),
    data_table.column("screening", "Screening", numeric: true, has_data: false),
    data_table.column("rewards", "Rewards", numeric: true, has_data: false),
    data_table.column("setup", "Setup", numeric: true, has_data: false),
    data_table.column("total", "Cost", numeric: true, cell_class: "row-cost", has_data: false),
    data_table.column("per_response", "Per response", numeric: true, has_data: false),
  ]
  live table = data_table.table(rows_of(found), row => row.id, @columns)

  <data_table.Table table={@table} label="Costs" cards={false} class="ledger">
    view cell(row, field) {
      if row.cost is some(cost) {
        <CostCell cost={cost} field={field}/>
      } else {
        <OtherSetupCell amount={found.other_setup} field={field}/>
      }
    }
  </data_table.Table>
}

view CostCell(cost: Cost, field: Str) {
  match field {
    "who" => {
      <span class="swatch tone-{cost.segment.slug()}"></span>
      {current.study.label_of(cost.segment)}
    }
    "screening" => <Figure label="Screening" amount={cost.screening}/>
    "rewards" => <Figure label="Rewards" amount={cost.rewards}/>
    "setup" => <Figure label="Setup" amount={cost.setup}/>
    "total" => <b>{words.money(cost.total)}</b>
    else => <Figure label="Per response" amount={cost.per_response}/>
  }
}

// The label shows on a phone, where there's no header.
view Figure(label: Str, amount: Usd) {
  <span class="figure"><small class="muted">"{label} "</small>{words.money(amount)}</span>
}

// The amount is in both columns, so that each adds up to its figure in the quote.
view OtherSetupCell(amount: Usd, field: Str) {
  match field {
    "who" => "Other setup"
    "setup" => <span class="repeated">{words.money(amount)}</span>
    "total" => <b>{words.money(amount)}</b>
    else => {}
  }
}

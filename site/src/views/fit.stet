// The targets that would bring the quote within its budget, or why there are none.
import extra/data_table
import ../current
import ../fitting { Plan }
import ../lowering
import ../quote { Quote }
import ../words
import ./empty_warnings { MoveWarning }

pub view Fit() {
  if current.budget_outcome is some(outcome) and current.priced is some(priced) {
    <div id="fit" class="callout" class.obstacle={outcome is :no_fit(_)}>
      match outcome {
        :fit(plan) => <Offer plan={plan} before={priced}/>
        :no_fit(cheapest) => {
          <h3>"No fit for this budget"</h3>
          <p>{words.no_fit(cheapest)}</p>
        }
      }
    </div>
  }
}

// Leads from the total to the fit, which is kept apart from the suggestion below the total.
pub view FitLink() {
  if current.budget_outcome is some(outcome) {
    <a class="screen-only" href="#fit">
      if outcome is :fit(_) { "See the fit" } else { "No fit: see why" }
    </a>
  }
}

view Offer(plan: Plan, before: Quote) {
  <h3>"The fit for your budget"</h3>
  <Cuts plan={plan}/>
  <dl>
    <div><dt>"New pool"</dt><dd>{plan.quote.screened.with_commas()}</dd></div>
    <div><dt>"New total"</dt><dd>{words.money(plan.quote.total)}</dd></div>
    <div><dt>"New reserve"</dt><dd>{words.money(plan.reserve().cost)}</dd></div>
    <div><dt>"Saving"</dt><dd>{words.money(before.total - plan.quote.total)}</dd></div>
  </dl>
  <MoveWarning offered={plan.study}/>

  // The second click of a double click would take a fit that has just moved here, unread.
  <button
    class="primary screen-only"
    on.click={if event.click_count < 2 { current.fit_to_budget() }}
  >
    "Fit to the budget"
  </button>
}

view Cuts(plan: Plan) {
  live columns = [
    data_table.column("who", "Group", cell_class: "wrap", has_data: false),
    data_table.column("target", "Target", sortable: false),
    data_table.column("margin", "Margin of error", numeric: true, has_data: false),
  ]
  live cuts = lowering.cuts(current.study, plan.study)
  live table = data_table.table(@cuts, cut => "{cut.group.id}", @columns)

  <data_table.Table table={@table} label="Targets that the fit lowers" cards={false} class="ledger">
    view cell(cut, field) {
      match field {
        "who" => {
          <span class="swatch tone-{cut.group.id}"></span>
          "{cut.group.label()}"
        }
        "target" => "{cut.group.target.with_commas()} → {cut.target.with_commas()}"
        else => "{words.margin(cut.group.target)} → {words.margin(cut.target)}"
      }
    }
  </data_table.Table>
}

// The itemized quote.
import extra/data_table
import ../current
import ../line_items
import ../quote { Quote }
import ../words
import ./bottleneck { Bottleneck }
import ./budget { Standing }
import ./empty_warnings { EmptyWarnings }
import ./export_buttons { ExportButtons }
import ./fit { FitLink }
import ./name_field { NameField }
import ./notice_list { NoticeList }
import ./obstacles { Obstacles }

pub view Receipt() {
  <aside id="quote" class="panel" aria-label="Quote" tabindex="-1">
    <header>
      <h2>"Quote"</h2>
      <NameField
        aria-label="Survey title"
        placeholder={words.untitled}
        maxlength="80"
        name={current.study.title}
        on.entry={current.type_in(:title(value))}
      />
    </header>
    if current.priced is some(priced) {
      <Lines/>
      <Total priced={priced}/>
      <Standing><FitLink/></Standing>
      <Bottleneck/>
      <EmptyWarnings/>
      <Reserve/>
      <NoticeList/>
      <small class="screen-only"><a href="#costs">"See what each group costs"</a></small>
    } else {
      <Obstacles/>
    }
    <ExportButtons/>
  </aside>
}

view Lines() {
  live columns = [
    data_table.column("name", "Item", sortable: false, cell_class: "wrap"),
    data_table.column("quantity", "Count × price", sortable: false),
    data_table.column("amount", "Amount", sortable: false),
  ]
  live items = line_items.of(current.study)
  live table = data_table.table(@items, item => item.id, @columns)

  <data_table.Table table={@table} label="Itemized quote" cards={false} class="ledger">
    view cell(item, field) {
      match field {
        "name" => "{item.name}"
        "quantity" => <span class="muted product">
          "{item.quantity.with_commas()} × {words.money(item.unit_price)}"
        </span>
        else => "{words.money(item.amount)}"
      }
    }
  </data_table.Table>
}

view Total(priced: Quote) {
  live responses = current.study.responses
  live average = priced.total.div(@responses, :half_up)

  <div class="total">
    <div>
      <b>"Total"</b>
      <a class="screen-only" href="#budget">
        if current.study.budget is none { "Set a budget" } else { "Change the budget" }
      </a>
      <small id="average">
        "{@responses.with_noun("response")}, about {words.money(@average)} each"
      </small>
    </div>
    <output id="total" aria-label="Total">{words.money(priced.total)}</output>
  </div>
}

view Reserve() {
  if current.reserve is some(reserve) and words.reserve(reserve) is some(said) {
    <small id="reserve" class="muted">{said.before} <b>{said.stress}</b> {said.after}</small>
  }
}

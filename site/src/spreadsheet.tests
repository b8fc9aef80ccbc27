import ./examples { voters }
import ./model { Draft }
import ./study { Usd }

test "the sheet reads back as the quote's lines, and then its total" (draft: Draft) {
  study = draft.study()
  items = line_items.of(study)
  rows = csv.rows(of(study), ',')
  expect rows.size == items.size + 2
  for i, item in items {
    [name, count, price, amount] = rows[i + 1] else panic("a row has four cells")
    expect name == item.name and count.to_int() == item.quantity
    expect Usd.read(price) == item.unit_price and Usd.read(amount) == item.amount
  }

  expect Usd.read(rows[items.size + 1][3])?.units == model.total_cents(study)
}

test "a group's name can't move its figures to another cell" {
  var study = copy voters
  name = each("Farmers, retired", `The "undecided"`, "Two\nlines", "=1+1", "Québécois")
  study.groups[0].name = name
  expect csv.rows(of(study), ',')[2] == ["Rewards: {name}", "200", "1.50", "300.00"]
}

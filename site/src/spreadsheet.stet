// The itemized quote as a CSV file.
import csv
import ./line_items
import ./study { Study }

// Excel needs this to read the file as UTF-8.
const byte_order_mark = "\u{feff}"

pub fn of(study: Study) -> Text {
  items = line_items.of(study)
  var sheet = csv.Writer.for_people(',', [:words])
  sheet.write_row(["Item", "Count", "Price (USD)", "Amount (USD)"])
  for item in items {
    sheet.write_row([item.name, "{item.quantity}", item.unit_price.text(), item.amount.text()])
  }

  sheet.write_row(["Total", "", "", items.sum(item => item.amount).text()])
  "{byte_order_mark}{sheet.take_text()}"
}

import test_tabs { css, open_tab }
import ../helpers { download_sheet, enter, labeled, text, total }

with test_tabs

const least_farmers = "Least target for Family farmers"

test "a budget and a least target change no total, outlast a reload, and can be cleared" {
  tab = open_tab("/")
  expect tab.value("Budget") == "" and tab.value(least_farmers) == ""
  enter(tab, "Budget", "$4500")
  enter(tab, least_farmers, "1500")
  tab.reload()
  expect tab.value("Budget") == "4,500.00" and tab.value(least_farmers) == "1,500"
  expect total(tab) == "$8,368.00" and tab.value("Target for Family farmers") == "120"
  expect text(tab, "#budget .who small") == "Target: 200 | Target: 180 | Held at 120 | Target: 100"

  enter(tab, "Budget", "")
  enter(tab, least_farmers, " ")
  expect tab.value("Budget") == "" and tab.value(least_farmers) == "" and text(tab, ".toast") == ""
  tab.click("Undo")
  expect tab.value("Budget") == "" and tab.value(least_farmers) == "1,500"
  tab.click("Undo")
  expect tab.value("Budget") == "4,500.00"
}

test "a bad budget or least target is refused, and leaves none of itself behind" {
  (field, start, bad, shown) = each(
    ("Budget", "20000000", "200000000", "$20,000,000.00"),
    (least_farmers, "20000", "200000", "20,000"),
  )
  tab = open_tab("/")
  tab.type(field, start)
  tab.type(field, bad)
  expect text(tab, ".hint").ends_with("or leave it blank.")
  tab.press("tab")
  expect tab.value(field) == "" and tab.is_disabled("Undo")
  expect tab.has_text(css(".toast"), "{field} is still blank.")

  enter(tab, field, start)
  enter(tab, field, "0")
  expect tab.value(field) == shown.replace("$", "")
  expect text(tab, ".toast").contains("{field} is still {shown}.")
}

test "a least target stays with its own group, and doesn't stop a lower target being typed" {
  tab = open_tab("/")
  tab.click("Remove First-time voters")
  enter(tab, least_farmers, "100")
  enter(tab, "Target for Family farmers", "90")
  expect text(tab, "#budget .who small") == "Target: 180 | Held at 90 | Target: 100"
  expect tab.value("Target for Family farmers") == "90" and tab.value(least_farmers) == "100"
}

test "the quote says what's left or over, and whether what's left covers the reserve" {
  tab = open_tab("/")
  expect text(tab, ".standing") == ""
  short = "That wouldn’t cover the reserve of $986.80."
  for (budget, said) in [
    ("9,354.80", "$986.80 left of the budget of $9,354.80. That covers the reserve."),
    ("9,354.79", "$986.79 left of the budget of $9,354.79. {short}"),
    ("9,000", "$632.00 left of the budget of $9,000.00. {short}"),
    ("8,368", "$0.00 left of the budget of $8,368.00. {short}"),
    ("8,367.99", "$0.01 over the budget of $8,367.99."),
  ] {
    tab.type("Budget", budget)
    expect text(tab, "#budget .standing") == said
    expect text(tab, "#quote .standing")
      == if budget == "8,367.99" { "{said} See the fit" } else { said }
  }
}

test "a quote with no reserve says nothing of one, and one with no price has nothing left or over" {
  tab = open_tab("/")
  enter(tab, "Budget", "32,768")
  enter(tab, "Total responses", "20,000")
  expect text(tab, "#quote .standing") == "$0.00 left of the budget of $32,768.00."
  enter(tab, "Frequency of Family farmers", "0")
  expect text(tab, ".standing") == "" and tab.value("Budget") == "32,768.00"
}

test "a reserve that costs nothing is given, but what's left isn't said to cover it" {
  tab = open_tab("/")
  enter(tab, "Screening", "0.00")
  enter(tab, "Budget", "1,968.00")
  sheet = download_sheet(tab)
  expect text(tab, "#reserve").ends_with("hold $0.00 in reserve to screen 2,467 more.")
  expect labeled(sheet, "Reserve: ") == [text(tab, "#reserve")]
  left = "$0.00 left of the budget of $1,968.00."
  expect text(tab, "#quote .standing") == left and labeled(sheet, "Balance: ") == [left]
}

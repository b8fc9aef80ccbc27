// How figures and lists are written on the page.
import ./study { Group, Percent, Usd }

pub fn money(amount: Usd) -> Text {
  sign = if amount < 0 { "−" } else { "" }
  "{sign}${amount.abs().text().with_commas()}"
}

pub fn percent(share: Percent) -> Text { "{share.text().without_trailing_zeros()}%" }

pub fn people(count: Int) -> Text { count.with_noun("person", "people") }

pub fn length(seconds: Int) -> Text {
  match (seconds / 60, seconds % 60) {
    (0, rest) => "{rest} s"
    (minutes, 0) => "{minutes} min"
    (minutes, rest) => "{minutes} min {rest} s"
  }
}

pub fn names(groups: [Group]) -> Text {
  var labels = groups.map(group => group.label())
  last = labels.pop() else return ""
  if labels.is_empty() { last } else { "{labels.join(", ")} and {last}" }
}

expect money(1234.5) == "$1,234.50" and money(-0.05) == "−$0.05"
expect percent(0.5) == "0.5%" and percent(100) == "100%"
expect length(0) == "0 s" and length(120) == "2 min" and length(135) == "2 min 15 s"

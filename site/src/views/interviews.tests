import test_tabs { css, open_tab }
import ../helpers { enter, text }

with test_tabs

test "each interview has its own blocks, length and reward" {
  tab = open_tab("/")
  expect text(tab, "#interviews td b")
    == "First-time voters | Union members | Family farmers | Young veterans | General sample"
  expect text(tab, "#interviews td:nth-child(3)") == "5 min | 6 min | 8 min | 6 min | 4 min"
  expect text(tab, "#interviews td:nth-child(4)") == "$1.50 | $1.80 | $2.40 | $1.80 | $1.20"
  expect text(tab, ".timeline.tone-2 span") == "Top issues | Farm policy | About you"
  expect text(tab, ".timeline.tone-general span") == "Top issues | About you"
  expect tab.attribute(css(".timeline.tone-2 :not(.shared)"), "style") == "width: 50%;"
}

test "a longer block lengthens only the interviews that have it" {
  tab = open_tab("/")
  enter(tab, "Questions in Jobs and benefits", "5")
  expect text(tab, "#interviews td:nth-child(3)")
    == "5 min | 6 min 30 s | 8 min | 6 min 30 s | 4 min"
}

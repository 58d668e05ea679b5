import test_tabs { css }
import ../helpers { open_with }

with test_tabs

test "each kind of event says what it did" {
  tab = open_with([
    "Maya has 900 shares",
    "Pool to 10%",
    "Pool to 5%",
    "Priya gets 40 options",
    "Kim gets 1 share",
  ])
  for (title, summary) in [
    ("Founding", "The company starts with 900 shares."),
    ("Pool to 10%", "The pool gains 100 shares. Outside a round, that dilutes everyone."),
    ("Pool to 5%", "The pool is large enough already, so nothing changes."),
    ("Options for Priya", "These options come out of the pool, so nobody is diluted."),
    ("Shares for Kim", "The company issues 1 share, which dilutes everyone else."),
  ] {
    tab.click("Show {title}")
    expect tab.texts(css(".scene header p")) == [summary]
  }
}

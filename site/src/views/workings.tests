import test_tabs { css, open_tab }
import ../helpers { open_with }

with test_tabs

test "the sum that's shown leads to the price" {
  tab = open_tab("/")
  expect tab.texts(css(".headline dd")) == ["$0.891812", "$10m", "$2.5m", "$12.5m"]
  expect tab.texts(css(".sum dd"))
    == ["$10,000,000", "− $804,094", "− $1,169,591", "$8,026,315", "÷ 9,000,000", "$0.891812"]
}

test "the cap applies in a dear round and the discount in a cheap one" {
  tab = open_with([
    "Maya has 9m shares",
    "Ana invests $500k at $5m cap or 20% discount",
    "Seed at $10m pre",
    "  Fund invests $2m",
    "Raj invests $800k at $26m cap or 20% discount",
    "Series A at $13m pre",
    "  Fund invests $2m",
  ])
  expect tab.texts(css(".choice p, .choice div"))
    == ["Raj turns $800k into 1,000,000 shares", "$26m cap $2.00", "20% discount applies $0.80"]
  tab.click("Show Seed")
  expect tab.texts(css(".choice p, .choice div"))
    == ["Ana turns $500k into 1,000,000 shares", "$5m cap applies $0.50", "20% discount $0.80"]
}

test "money that hasn't converted is named under the table until it does" {
  tab = open_tab("/")
  tab.click("Show Ana invests")
  expect tab.has_text(css(".scene header"), "The cap promises at least 10% of the company")
  tab.click("Show Raj invests")
  expect tab.texts(css(".waiting"))
    == ["Not counted until the next round: $500k from Ana, $200k from Raj."]
  tab.click("Show Seed")
  expect tab.count(css(".waiting")) == 0
}

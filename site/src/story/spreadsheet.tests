import ./story { tell }

const maya_and_pool = "Maya has 3 shares\nPool has 1 share"

test "a sale's rows have its title in the story's currency, and every row has eight fields" {
  text = to_csv(tell("{maya_and_pool}\nSell for £1,234,567.89"))
  expect csv.rows(text, ',').map(row => row.size) == [8, 8, 8, 8, 8]
  expect text.lines()[3..] == [
    `3,Sale for £1.23m,Maya,3,75.00%,,"£1,234,567.89",100.00%`,
    `3,Sale for £1.23m,Option pool,1,25.00%,,£0.00,0.00%`,
  ]
}

test "a sale that's left out adds no columns" {
  rows = csv.rows(to_csv(tell("{maya_and_pool}\nSell for £0")), ',')
  expect rows.map(row => row.size) == [6, 6, 6, 6]
  expect rows[3].join("|") == "3|Left out. Write an amount such as £5,000, £250k or £1.5m.||||"
}

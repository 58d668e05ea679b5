import ../rules/units { Money }

test "numbers are read with commas, decimals and suffixes" {
  expect read_number("5,000,000", 1) == 5_000_000
  expect read_number("2.5m", 1) == 2_500_000
  expect read_number(".25k", dollar) == 250 * dollar
  expect read_number("1b", 1) == 1_000_000_000
  expect read_number("12.5", 100) == 12_50
}

test "a doubtful number isn't guessed at" {
  word = each("", "m", ".", "1,5m", ",500", "1234,567", "1.2.3", "-5", "+5", "1e3", "5mm", "0.5")
  expect read_number(word, 1) is none
}

test "very long numbers don't overflow" {
  expect read_number("9".repeat(40), 1) is none
  expect read_number("0.{"0".repeat(40)}", 1) is none
  expect read_number("{"9".repeat(18)}b", dollar) is not none
  expect read_number("9".repeat(19), 1) is none
  expect read_number(".{"1".repeat(19)}", 1) is none
  expect read_number("{"8".repeat(19)}b", dollar) is not none
}

test "the largest amount can be written to six places" {
  expect read_number("1,000,000,000,000.000000", dollar) == max_money
}

test "a price reads back as it was written" (price: u32) {
  expect read_number(Currency.dollars.price(price)[1..], dollar) == i128(price)
}

test "an exact amount reads back as it was written" (amount: Money) {
  expect read_number(Currency.dollars.exactly(amount)[1..], dollar) == i128(amount)
}

test "the largest cost is written in full" {
  expect Currency.dollars.exactly(i128(max_money) * 1_000_000_000_000 - 1)
    == "$999,999,999,999,999,999,999,999.999999"
}

test "figures are written briefly" {
  expect [stake(10_00), percent(10_00), percent(12_50)] == ["10.00%", "10%", "12.5%"]
  expect [change(-5), change(0), change(1_50)] == ["−0.05", "0.00", "+1.50"]
  expect [700_000, 736_842].map(it => Currency.pounds.price(it)) == ["£0.70", "£0.736842"]

  amounts = [0, 950, 250_000, 999_990, 999_996, 1_255_000, 3_000_000_000]
  expect amounts.map(it => Currency.dollars.amount(it * dollar))
    == ["$0", "$950", "$250k", "$999.99k", "$1m", "$1.26m", "$3b"]
}

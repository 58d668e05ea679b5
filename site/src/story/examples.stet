pub table Example | title: Str                      | text: Str {
  lumen           | "Two founders, to Series B"     | lumen_text
  cap_or_discount | "The cap or the discount?"      | cap_or_discount_text
  pool_shuffle    | "Who pays for the option pool?" | pool_shuffle_text
  overpromised    | "Promising away the company"    | overpromised_text
  sale            | "Who gets what in a sale?"      | sale_text
}

const lumen_text = """
  # Lumen Robotics. Change any number,
  # or click a line to see that moment.

  Maya has 5,000,000 shares
  Tom has 3,500,000 shares
  Option pool has 500,000 shares

  # These convert at the next round.
  Ana invests $500k at $5m cap or 20% discount
  Raj invests $200k at 20% discount

  Seed at $10m pre-money
    Northwind invests $2.5m
    Pool to 10%

  Priya gets 600,000 options

  Series A at $32m pre-money
    Harbor invests $6.4m
    Northwind invests $1.6m
    Pool to 10%

  Series B at $140m post-money
    Summit invests $21m

  """

const cap_or_discount_text = """
  # Ana gets the cheaper of two prices.
  # Change $6m to $12m, and her cap wins.

  Maya has 9,000,000 shares

  Ana invests $500k at $5m cap or 20% discount

  Seed at $6m pre-money
    Northwind invests $1.5m

  """

const pool_shuffle_text = """
  # Inside a round, the pool dilutes only
  # those who came before. Take away its
  # indent, and Northwind pays a share too.

  Maya has 4,200,000 shares
  Tom has 1,800,000 shares

  Seed at $8m pre-money
    Northwind invests $2m
    Pool to 20%

  """

const overpromised_text = """
  # Each deal seems fine by itself.
  # Together they leave Maya nothing.

  Maya has 1,000,000 shares

  Ana invests $400k at $1m cap
  Raj invests $900k at 50% discount
  Lee invests $1.2m at $2m cap

  Seed at $3m pre-money
    Northwind invests $2m
    Pool to 15%

  """

const sale_text = """
  # Maya owns 64%, but investors are repaid
  # first. Click a sale to see what she gets,
  # then take away the word “participating”.

  Maya has 8,000,000 shares

  Seed at $8m pre-money
    Northwind invests $2m

  Series A at $40m pre-money
    Harbor invests $10m
    1.5x participating preference

  Sell for $15m
  Sell for $40m
  Sell for $200m

  """

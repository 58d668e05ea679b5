import ./cap_table { CapTable }

// Maya's points for each of the new issues, when she starts with 600 shares out of 1,000.
fn points(issues: [(Str, Int)]) -> List<Int> {
  var table = CapTable()
  table.issue(:person("Maya"), 600)
  table.issue(:person("Tom"), 400)

  var issuance = Issuance(table)
  for line, (name, shares) in issues {
    issuance.add(Issue { line, holder: :person(name), shares, cause: :purchase })
  }

  divide(issuance, :person("Maya")).map(part => part.points)
}

test "a drop is divided in proportion to the new shares, in either order" {
  expect points([("Fund", 750), ("Ana", 250)]) == [22_50, 7_50]
  expect points([("Ana", 250), ("Fund", 750)]) == [7_50, 22_50]
}

test "her own purchase wins some back" {
  // She ends with 850 of 2,000, so she's down 17.5 points.
  expect points([("Fund", 750), ("Maya", 250)]) == [22_50, -5_00]
}

test "parts that would each round up still add up" {
  // She goes from 60% to 46.15%, and each part is 4.6154 points.
  expect points([("A", 100), ("B", 100), ("C", 100)]) == [4_62, 4_61, 4_62]
}

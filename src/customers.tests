import ./sheet { Sheet }

fn address_problems(addresses: [Str]) -> List<Text> {
  input = Sheet.parse("no,email\n{addresses.map(address => "C1,{address}").join("\n")}")
  check_addresses(input.rows, Column { name: "email", index: 1 }) catch Held(held) {
    return held.reasons.map(reason => reason.explanation())
  }

  []
}

test "a customer's addresses may differ in capitals" {
  expect address_problems(["ann@x.test", " ANN@X.test"]).is_empty()
}

test "each row with a blank, bad or different address is named" {
  expect address_problems(["ann", "ann@x.test", "", "bob@x.test", "Ann@x.test"]) == [
    "row 2 doesn't have one plain email address",
    `row 4 has no value for "email"`,
    "row 5 has a different address from row 3",
  ]
}

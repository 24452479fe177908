import ./sheet { Sheet }

fn address_problems(addresses: [Str]) -> List<Text> {
  input = Sheet.parse("no,email\n{addresses.map(address => "C1,{address}").join("\n")}")
  check_addresses(input.rows, Column { name: "email", index: 1 }) catch Held(held) {
    return held.reasons.map(reason => reason.explanation())
  }

  []
}

test "a customer's addresses may differ in capitals" {
  expect address_problems(["ann@x.test", " ANN@X.test"]).is_empty()
}

test "each row with a blank, bad or different address is named" {
  expect address_problems(["ann", "ann@x.test", "", "bob@x.test", "Ann@x.test"]) == [
    "row 2 doesn't have one plain email address",
    `row 4 has no value for "email"`,
    "row 5 has a different address from row 3",
  ]
}

fn number_problem(key: Str) -> Text? {
  listed = Sheet.parse("name,no\nAnn,C1\nBo,C2\nCy,\n\nBo,C2\nDi, C2\n")
  check_number(key, CustomerList(listed.rows, Column { name: "no", index: 1 })) catch Held(held) {
    return held.reasons.map(reason => reason.explanation()).join("; ")
  }

  none
}

test "a customer has to be in the list just once" {
  expect number_problem("C1") is none
  expect number_problem("") == "there's no customer number"
  expect number_problem("c1") == `customer "c1" isn't in the customer list`
  expect number_problem("C2") == `customer "C2" is in rows 3 and 6 of the customer list`
}

test "a blank or bad address in the list is reported once, by its row there" {
  (address, problem) =
    each(("", Reason.missing_list_value(9, "email")), ("none", Reason.invalid_address_in_list(9)))
  listing = Frozen.of(Listing { number: 9, cells: [address] })
  rows = Sheet.parse("no\nC1\nC1\n").rows.map(row => row.joined(listing))
  check_addresses(rows, Column { name: "email", index: 0, is_listed: true }) catch Held(held) {
    expect held.reasons == [problem]
    return
  }

  panic("the customer wasn't held back")
}

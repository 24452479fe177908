// Who a row is for: an address, or with --key a customer, who may have to be in the list.
import server/scenarios { run_command, write_file }
import ../main { with_tool }
import ./helpers {
  body_of, listed, listed_email, none_held, note, orders, some_held, with_list, write_tables,
}

test "each recipient gets a draft of their own rows" with scenarios {
  with_tool(() => {
    write_file("note", note(sender: "shop@x.test", subject: `For {{name}}`))
    expect run_command("orders note out")
      == none_held("2 drafts (3 rows), 0 recipients held back (0 rows)")
    expect body_of("out/drafts/0002-ann@x.test.eml") == "- pen\n- pad\n"
    expect body_of("out/drafts/0003-bob@x.test.eml") == "- ink\n"
    expect listed("out/held-back.csv").is_empty()
    expect listed("out/rows.csv") == [
      "2,ann@x.test,drafted,0002-ann@x.test.eml",
      "3,bob@x.test,drafted,0003-bob@x.test.eml",
      "4,ann@x.test,drafted,0002-ann@x.test.eml",
    ]
  })
}

test "an address with a stray dot is held back as a bad address" with scenarios {
  with_tool(() => {
    write_file("orders", orders.replace("bob@", "bob.@"))
    expect run_command("orders note out").exit_code == 1
    expect listed("out/held-back.csv") == ["bob.@x.test,3,this isn't one plain email address"]
  })
}

test "with --key, one address that's out of line holds back the whole customer" with scenarios {
  with_tool(() => {
    write_file(
      "orders",
      """
        no,email,item
        C1,ann@x.test,Pen
        C2,bob@x.test,Ink
        C2,ann@x.test,Nails
        C1,ANN@x.test,Pad
        C3,cy@x.test,Glue
        C3,,Tape

        """,
    )
    expect run_command("orders note out --key {each("no", "' no '")}")
      == some_held("1 draft (2 rows), 2 recipients held back (4 rows)")
    expect body_of("out/drafts/0002-ann@x.test.eml") == "- Pen\n- Pad\n"
    expect listed("out/held-back.csv") == [
      "bob@x.test,3 4,row 4 has a different address from row 3,C2",
      "cy@x.test,6 7,row 7 has no value for email,C3",
    ]
  })
}

test "rows with no customer number are held back together, whatever their addresses"
    with scenarios {
  with_tool(() => {
    write_file("orders", "no,email,item\n,ann@x.test,Pen\nC1,ann@x.test,Ink\n ,bob,Pad\n")
    expect run_command("orders note out --key no")
      == some_held("1 draft (1 row), 1 recipient held back (2 rows)")
    expect listed("out/held-back.csv") == ["ann@x.test,2 4,there's no customer number,"]
  })
}

test "only a customer who's in the list just once gets a draft" with scenarios {
  with_tool(() => {
    write_tables(
      "no,item\n007,Pen\n7,Ink\nc1,Pad\n,Glue\n,Tape\nC2,Nails\n",
      "no,email\n007,ann@x.test\nC1,bob@x.test\n,cy@x.test\nC2,di@x.test\nC2,di@x.test\n",
    )
    write_file("note", note(to: listed_email))
    expect run_command(with_list) == some_held("1 draft (1 row), 4 recipients held back (5 rows)")
    expect body_of("out/drafts/0002-ann@x.test.eml") == "- Pen\n"
    expect listed("out/held-back.csv") == [
      ",3,customer 7 isn't in the customer list,7",
      ",4,customer c1 isn't in the customer list,c1",
      ",5 6,there's no customer number,",
      ",7,customer C2 is in rows 5 and 6 of the customer list,C2",
    ]
    expect listed("out/rows.csv")[..2]
      == ["2,ann@x.test,drafted,0002-ann@x.test.eml,007", "3,,held back,,7"]
  })
}

test "the list is checked before an address that's in the table" with scenarios {
  with_tool(() => {
    write_tables("no,email,item\nC9,nine,Pen\nC1,ann@x.test,Ink\n", "no,email\nC1,old@x.test\n")
    expect run_command(with_list) == some_held("1 draft (1 row), 1 recipient held back (1 row)")
    expect body_of("out/drafts/0003-ann@x.test.eml") == "- Ink\n"
    expect listed("out/held-back.csv") == ["nine,2,customer C9 isn't in the customer list,C9"]
  })
}

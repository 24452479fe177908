// A line break in a cell refuses its file, unless --multiline names its column.
import server/scenarios { CommandResult, read_file, run_command, write_file }
import ../main { with_tool }
import ./helpers {
  attached, body_of, listed_email, none_held, note, orders, refusal, some_held, with_list,
  write_attachments, write_tables,
}

fn line_break_refusal(line: Int, column: Str) -> CommandResult {
  advice = "Look for a stray quote, or use --multiline if it's meant"
  refusal("orders: line {line}: this row has a line break in column \"{column}\". {advice}")
}

test "a table in which stray quotes have joined two rows is refused" with scenarios {
  joined = each(
    orders.replace("pen", `"Ruler, steel`).replace("ink", `Nails 6"`),
    "email,item\nann@x.test,\"Ruler\nbob@x.test,Nails 6\"\n",
  )
  with_tool(() => {
    write_file("orders", joined)
    expect run_command("orders note out") == line_break_refusal(2, "item")
    expect run_command("orders note out --multiline item") == refusal(
      "orders: line 2: a cell in quotes seems to hold other rows of the table. Look for a stray quote"
    )
    expect read_file("out/rows.csv") is none
  })
}

test "stray quotes can't put a row that has no address in someone else's draft" with scenarios {
  with_tool(() => {
    write_file("orders", "email,name,item\nann@x.test,Ann,\"Ruler\n,Bob,Nails 6\"\n")
    expect run_command("orders note out") == line_break_refusal(2, "item")
    expect read_file("out/rows.csv") is none
  })
}

test "a line break is refused even at the end of a cell that the template doesn't use"
    with scenarios {
  with_tool(() => {
    write_file(
      "orders",
      "email,item,remark\nann@x.test,\"Pen\nengraved\",\nbob@x.test,Ink,\"fragile\n\"\n",
    )
    expect run_command("orders note out --multiline item") == line_break_refusal(4, "remark")
    expect read_file("out/rows.csv") is none
  })
}

test "line breaks are kept in the columns that --multiline names" with scenarios {
  again = each("", "--multiline item", "--multiline ' item '")
  with_tool(() => {
    write_file("orders", "email,item,ship to\nann@x.test,\"Pen\nengraved\",\"1 High St\nLeeds\"\n")
    write_file("note", note(body: [`{{item}}`, "goes to", `{{ship to}}`]))
    expect run_command("orders note out --multiline 'ship to' --multiline item {again}")
      == none_held("1 draft (1 row), 0 recipients held back (0 rows)")
    expect body_of("out/drafts/0002-ann@x.test.eml") == "Pen\nengraved\ngoes to\n1 High St\nLeeds\n"
  })
}

test "a line break that --multiline allows still can't add a header" with scenarios {
  with_tool(() => {
    write_file(
      "orders",
      "email,name,item\nann@x.test,\"Ann\nBcc: eve@x.test\",Pen\nbob@x.test,Bob,Ink\n",
    )
    write_file("note", note(subject: `For {{name}}`))
    expect run_command("orders note out --multiline name")
      == some_held("1 draft (1 row), 1 recipient held back (1 row)")
    expect read_file("out/drafts/0002-ann@x.test.eml") is none
    expect body_of("out/drafts/0003-bob@x.test.eml") == "- Ink\n"
  })
}

test "the list has its own separator, and its own --multiline columns" with scenarios {
  with_tool(() => {
    write_tables(
      "no,order,name\nC1,1,Pen\nC2,2,Ink\n C1 ,3,Pad\n",
      "name;no;email;post\nBob Ray;C2;bob@x.test;York\nCy;C3;none;\n"
        + "Ann Lee;C1;ann@x.test;\"1 High St\nLeeds\"\n;;;\n",
    )
    lines: List<Text> = [
      `{{customer.name}}`,
      `{{customer.post}}`,
      `{{#each}}`,
      `- {{name}}`,
      `{{/each}}`,
    ]
    write_file("note", note(to: listed_email, attach: [`inv-{{order}}.txt`], body: lines))
    write_attachments(["inv-1.txt", "inv-2.txt", "inv-3.txt"])
    expect run_command("{with_list} --attachments files --multiline customer.post")
      == none_held("2 drafts (3 rows), 0 recipients held back (0 rows)")
    expect body_of("out/drafts/0002-ann@x.test.eml") == "Ann Lee\n1 High St\nLeeds\n- Pen\n- Pad\n"
    expect attached("out/drafts/0002-ann@x.test.eml")
      == ["inv-1.txt: about inv-1.txt", "inv-3.txt: about inv-3.txt"]
    expect attached("out/drafts/0003-bob@x.test.eml") == ["inv-2.txt: about inv-2.txt"]
  })
}

test "--multiline allows line breaks in just one file's column" with scenarios {
  advice = "Look for a stray quote, or use --multiline if it's meant"
  with_tool(() => {
    write_file("note", note(to: listed_email))
    write_tables("no,name,item\nC1,Ann,Pen\n", "no,name,email\nC1,\"Ann\nC2,Bob\",bob@x.test\n")
    expect run_command("{with_list} --multiline name")
      == refusal("list: line 2: this row has a line break in column \"name\". {advice}")

    write_tables("no,name,item\nC1,\"Ann\nLee\",Pen\n", "no,name,email\nC1,Ann,ann@x.test\n")
    expect run_command("{with_list} --multiline customer.name") == line_break_refusal(2, "name")

    write_tables("no,item\nC1,Pen\n", "no,name,email\nC1,\"Ann,ann@x.test\nC2,Bob\",bob@x.test\n")
    expect run_command("{with_list} --multiline customer.name").stderr
      .starts_with("mailmerge: list: line 2: a cell in quotes seems to hold other rows")
    expect read_file("out/rows.csv") is none
  })
}

test "--multiline has to name one column, as a template does" with scenarios {
  with_tool(() => {
    write_file("twice", "email,name,item,note,note\nann@x.test,Ann,pen,,\n")
    expect run_command("orders note out --multiline Item")
      == refusal(`orders: line 1: --multiline: the table has no column named "Item"`)
    expect run_command("twice note out --multiline note")
      == refusal(`twice: line 1: --multiline: the table has more than one column named "note"`)
    expect read_file("out/rows.csv") is none
  })
}

test "a name after --multiline has to fit one column of the two files" with scenarios {
  with_tool(() => {
    write_tables(
      "no,item,customer.note,customer.post\nC1,Pen,\"a\nb\",\n",
      "no,email,post\nC1,ann@x.test,\n",
    )
    write_file("note", note(to: listed_email))
    command = "{with_list} --multiline customer.note"
    expect run_command("{command} --multiline email")
      == refusal(`orders: line 1: --multiline: the table has no column named "email"`)
    expect run_command("{command} --multiline customer.item")
      == refusal(`list: line 1: --multiline: the table has no column named "item"`)
    expect run_command("{command} --multiline customer.post")
      == refusal(`list: --multiline: the table has more than one column named "customer.post"`)
    expect run_command(command).exit_code == 0
  })
}

test "--multiline can name a column of the table that looks like one of the list's" with scenarios {
  with_tool(() => {
    write_tables(
      "no;customer.note;size, color, make, year\nC1;\"Ring\ntwice\";S, red, Acme, 2020\n",
      "no,email\nC1,ann@x.test\n",
    )
    write_file("note", note(to: listed_email, body: [`{{customer.note}}`]))
    expect run_command("{with_list} --multiline customer.note")
      == none_held("1 draft (1 row), 0 recipients held back (0 rows)")
    expect body_of("out/drafts/0002-ann@x.test.eml") == "Ring\ntwice\n"
  })
}

test "--multiline can't name a column that both files have" with scenarios {
  with_tool(() => {
    write_tables("no,item,customer.post\nC1,Pen,York\n", "no,email,post\nC1,ann@x.test,Leeds\n")
    write_file("note", note(to: listed_email))
    expect run_command("{with_list} --multiline customer.post")
      == refusal(`list: --multiline: the table has more than one column named "customer.post"`)
  })
}

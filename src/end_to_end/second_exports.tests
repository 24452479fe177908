// A second export in one file has to have its columns in the same order.
import server/scenarios { CommandResult, read_file, run_command, write_file }
import ../main { with_tool }
import ./helpers { body_of, listed_email, none_held, note, refusal, with_list, write_tables }

fn reordered_refusal(file: Str, line: Int) -> CommandResult {
  advice = "Put the columns of each export in the same order"
  refusal("{file}: line {line}: this row has the column names in another order. {advice}")
}

test "a list with a second export in another order is refused" with scenarios {
  with_tool(() => {
    write_tables(
      "no,item\nC1,Pen\nC2,Ink\n",
      "no,email,agent\nC1,ann@x.test,rep@y.test\nno,agent,email\nC2,rep@y.test,bob@x.test\n",
    )
    write_file("note", note(to: listed_email))
    expect run_command(with_list) == reordered_refusal("list", 3)
    expect read_file("out/rows.csv") is none
  })
}

test "a table with such an export is refused, even if its row of names would be skipped"
    with scenarios {
  with_tool(() => {
    write_file(
      "orders",
      "\u{feff}email,agent,item,status\nann@x.test,rep@y.test,Pen,late\n"
        + "\u{feff}Agent,Email,Item,Status\nrep@y.test,bob@x.test,Ink,late\n",
    )
    expect run_command("orders note out --only status=late") == reordered_refusal("orders", 3)
    expect read_file("out/rows.csv") is none
  })
}

test "a second export in the same order is read" with scenarios {
  with_tool(() => {
    write_tables(
      "no,item\nC1,Pen\nC2,Ink\n",
      "no,email,agent\nC1,ann@x.test,rep@y.test\nno,email,agent\nC2,bob@x.test,rep@y.test\n",
    )
    write_file("note", note(to: listed_email))
    expect run_command(with_list) == none_held("2 drafts (2 rows), 0 recipients held back (0 rows)")
    expect body_of("out/drafts/0003-bob@x.test.eml") == "- Ink\n"
  })
}

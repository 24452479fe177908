// Who --only chooses, and what becomes of everyone else.
import server/scenarios { read_file, run_command, write_file }
import ../main { with_tool }
import ./helpers {
  attached, body_of, listed, listed_email, none_held, note, some_held, with_list, write_tables,
}

const statuses =
  "email,item,status\nann@x.test,Pen,paid\nbob@x.test,Ink,paid\nANN@x.test,Pad, Late \n"

test "--only drafts all of a chosen recipient's rows, and skips the others" with scenarios {
  with_tool(() => {
    write_file("orders", statuses)
    expect run_command("orders note out --only status=late")
      == none_held("1 draft (2 rows), 0 recipients held back (0 rows), 1 recipient skipped (1 row)")
    expect body_of("out/drafts/0002-ann@x.test.eml") == "- Pen\n- Pad\n"
    expect read_file("out/drafts/0003-bob@x.test.eml") is none
    expect listed("out/held-back.csv").is_empty()
    expect listed("out/rows.csv") == [
      "2,ann@x.test,drafted,0002-ann@x.test.eml",
      "3,bob@x.test,skipped,",
      "4,ann@x.test,drafted,0002-ann@x.test.eml",
    ]
  })
}

test "a comparison with nothing chooses those who have a blank cell" with scenarios {
  with_tool(() => {
    write_file(
      "orders",
      "email,item,note\nann@x.test,Pen,call\nbob@x.test,Ink,call\nann@x.test,Pad,\n",
    )
    expect run_command("orders note out --only note=")
      == none_held("1 draft (2 rows), 0 recipients held back (0 rows), 1 recipient skipped (1 row)")
    expect body_of("out/drafts/0002-ann@x.test.eml") == "- Pen\n- Pad\n"
  })
}

test "a skipped recipient's bad address, blank value or missing file doesn't matter"
    with scenarios {
  with_tool(() => {
    write_file(
      "orders",
      """
        email,order,item,status
        ann@x.test,1,Pen,late
        bob,2,Ink,paid
        cy@x.test,3,,paid
        di@x.test,4,Glue,
        di@x.test,5,Tape,later

        """,
    )
    write_file("note", note(attach: [`inv-{{order}}.txt`]))
    for i, text in ["one", "two", "three"] { write_file("files/inv-{i + 1}.txt", text) }
    expect run_command("orders note out --only 'status = late' --attachments files") == none_held(
      "1 draft (1 row), 0 recipients held back (0 rows), 3 recipients skipped (4 rows)"
    )
    expect attached("out/drafts/0002-ann@x.test.eml") == ["inv-1.txt: one"]
    expect listed("out/held-back.csv").is_empty()
  })
}

test "meeting any one --only is enough, and then all of a customer's rows are checked"
    with scenarios {
  with_tool(() => {
    write_file(
      "orders",
      """
        no,email,item,status,note
        C1,pay@x.test,Pen,late,
        C2,pay@x.test,Ink,paid,
        C3,cy@x.test,Pad,paid,call
        C4,di@x.test,Glue,late,
        C4,di@x.test,,paid,

        """,
    )
    expect run_command("orders note out --key no --only status=late --only note")
      == some_held("2 drafts (2 rows), 1 recipient held back (2 rows), 1 recipient skipped (1 row)")
    expect listed("out/rows.csv") == [
      "2,pay@x.test,drafted,0002-pay@x.test.eml,C1",
      "3,pay@x.test,skipped,,C2",
      "4,cy@x.test,drafted,0004-cy@x.test.eml,C3",
      "5,di@x.test,held back,,C4",
      "6,di@x.test,held back,,C4",
    ]
  })
}

test "a condition on the list doesn't skip a customer who isn't in it just once" with scenarios {
  with_tool(() => {
    write_tables(
      "no,item\nC1,Pen\nC2,Ink\nC2,Pad\nC3,Glue\nC9,Tape\n,Nails\n",
      """
        no,email,tier
        C1,ann@x.test,Gold
        C2,bob@x.test,
        C3,cy@x.test,basic
        C3,cy@x.test,basic
        C5,ed@x.test,gold

        """,
    )
    write_file("note", note(to: listed_email))
    expect run_command("{with_list} --only 'customer.tier = gold'")
      == some_held("1 draft (1 row), 3 recipients held back (3 rows), 1 recipient skipped (2 rows)")
    expect listed("out/rows.csv") == [
      "2,ann@x.test,drafted,0002-ann@x.test.eml,C1",
      "3,bob@x.test,skipped,,C2",
      "4,bob@x.test,skipped,,C2",
      "5,,held back,,C3",
      "6,,held back,,C9",
      "7,,held back,,",
    ]
  })
}

test "if nobody is chosen, the folder is saved with no drafts" with scenarios {
  with_tool(() => {
    write_tables(
      "no,item,status\nC1,Pen,paid\nC9,Ink,paid\n,Pad,paid\n",
      "no,email\nC1,ann@x.test\n",
    )
    write_file("note", note(to: listed_email))
    expect run_command("{with_list} --only status=late") == none_held(
      "0 drafts (0 rows), 0 recipients held back (0 rows), 3 recipients skipped (3 rows)"
    )
    expect listed("out/held-back.csv").is_empty()
    expect listed("out/rows.csv") == ["2,ann@x.test,skipped,,C1", "3,,skipped,,C9", "4,,skipped,,"]
  })
}

test "with --only, the summary has a third part even if nobody is skipped" with scenarios {
  with_tool(() => {
    write_file("orders", "email,item,status\nann@x.test,Pen,late\n,Ink,late\n")
    expect run_command("orders note out --only status=late")
      == some_held("1 draft (1 row), 1 recipient held back (1 row), 0 recipients skipped (0 rows)")
    expect body_of("out/drafts/0002-ann@x.test.eml") == "- Pen\n"
  })
}

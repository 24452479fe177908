// These tests run the real main, and the real Python, on a simulated machine.
import server/scenarios { read_file, run_command, write_file }
import ./end_to_end/helpers {
  attached, body_of, listed, listed_email, none_held, note, orders, refusal, some_held,
  with_attachments, with_list, write_attachments, write_tables,
}

// The machine starts with the table "orders", and a template for it named "note". This helper is
// here since no other file can name main.
pub fn with_tool(scene: fn()) {
  scenarios.run(main, autostart: false, files: [("orders", orders), ("note", note())], scene)
}

test "bad input is refused, and nothing is saved" with scenarios {
  with_tool(() => {
    write_file("ragged", "{orders}eve@x.test,Eve\n")
    write_file("latin1", [0xe9])
    write_file("typo", note(body: [`{{#each}}`, `- {{iten}}`, `{{/each}}`]))
    expect run_command("nothing note out") == refusal("nothing: no such file or folder")
    expect run_command("latin1 note out") == refusal("latin1: it isn't UTF-8 text")
    expect run_command("ragged note out")
      == refusal("ragged: line 5: this row has 2 cells, but the first row has 3")
    expect run_command("orders typo out")
      == refusal(`typo: line 6: the table has no column named "iten"`)
    expect read_file("out/rows.csv") is none
  })
}

test "Attach lines and --attachments need each other" with scenarios {
  with_attachments(() => {
    expect run_command("orders attach out")
      == refusal("the template attaches files, so name their folder with --attachments")
    expect run_command("orders note out --attachments files")
      == refusal("--attachments is given, but the template has no Attach: line")
    expect run_command("orders attach out --attachments nothing")
      == refusal("nothing: no such file or folder")
  })
}

test "--key has to name one column" with scenarios {
  with_tool(() => {
    write_file("twice", "email,name,item,no,no\nann@x.test,Ann,pen,1,1\n")
    expect run_command("orders note out --key no")
      == refusal(`orders: --key: the table has no column named "no"`)
    expect run_command("twice note out --key no")
      == refusal(`twice: --key: the table has more than one column named "no"`)
    expect read_file("out/rows.csv") is none
  })
}

test "the key's column settles the separator of a table with no addresses" with scenarios {
  with_tool(() => {
    write_tables(
      "no;item;size, color, make, year\nC1;Pen;S, red, Acme, 2020\n",
      "no,email\nC1,a@x.test\n",
    )
    write_file("note", note(to: listed_email))
    expect run_command(with_list).exit_code == 0
    expect body_of("out/drafts/0002-a@x.test.eml") == "- Pen\n"
  })
}

test "a mistake in the list is refused with its file's name" with scenarios {
  (list, message) = each(
    ("", "line 1: the table is empty, but needs a row of column names"),
    ("id,email\n", `--key: the table has no column named "no"`),
    ("no,email,no\n", `--key: the table has more than one column named "no"`),
    ("no,email\nC1,ann@x.test\nC7\n", "line 3: this row has 1 cell, but the first row has 2"),
  )
  with_tool(() => {
    write_tables("no,item\nC1,Pen\n", list)
    write_file("note", note(to: listed_email))
    expect run_command(with_list) == refusal("list: {message}")
    expect read_file("out/rows.csv") is none
  })
}

test "--customers needs --key, and a file" with scenarios {
  with_tool(() => {
    expect run_command("orders note out --key name --customers list")
      == refusal("list: no such file or folder")
    write_file("list", "no,email\nC1,ann@x.test\n")
    expect run_command("orders note out --customers list")
      == refusal("--customers needs --key, to name the column that both files have")
    expect read_file("out/rows.csv") is none
  })
}

test "a second --key isn't dropped" with scenarios {
  with_tool(() => {
    write_tables(
      "branch,no,item\nnorth,1,Pen\nsouth,1,Ink\n",
      "branch,no,email\nnorth,1,ann@x.test\n",
    )
    write_file("note", note(to: listed_email))
    run = run_command("orders note out --key branch --key no --customers list")
    expect run.exit_code == 2 and run.stdout == "" and run.stderr.contains("--key was given twice")
    expect read_file("out/rows.csv") is none
  })
}

test "an option that takes one value can't be repeated, even with the same value" with scenarios {
  (option, value) = each(("--key", "no"), ("--customers", "list"), ("--attachments", "files"))
  again = "{option}{each(" ", "=")}{each(value, "other")}"
  arguments = "{with_list} --attachments files"
  with_tool(() => {
    write_tables("no,item\nC1,Pen\n", "no,email\nC1,ann@x.test\n")
    write_file("note", note(to: listed_email, attach: [`{{item}}`]))
    write_attachments(["Pen"])
    run = run_command(each("{again} {arguments}", "{arguments} {again}"))
    expect run.exit_code == 2
      and run.stdout == ""
      and run.stderr.contains("{option} was given twice")
    expect read_file("out/rows.csv") is none
  })
}

const statuses =
  "email,item,status\nann@x.test,Pen,paid\nbob@x.test,Ink,paid\nANN@x.test,Pad, Late \n"

test "--only drafts all of a chosen recipient's rows, and skips the others" with scenarios {
  with_tool(() => {
    write_file("orders", statuses)
    expect run_command("orders note out --only status=late")
      == none_held("1 draft (2 rows), 0 recipients held back (0 rows), 1 recipient skipped (1 row)")
    expect body_of("out/drafts/0002-ann@x.test.eml") == "- Pen\n- Pad\n"
    expect read_file("out/drafts/0003-bob@x.test.eml") is none
    expect listed("out/held-back.csv").is_empty()
    expect listed("out/rows.csv") == [
      "2,ann@x.test,drafted,0002-ann@x.test.eml",
      "3,bob@x.test,skipped,",
      "4,ann@x.test,drafted,0002-ann@x.test.eml",
    ]
  })
}

test "a skipped recipient's bad address, blank value or missing file doesn't matter"
    with scenarios {
  with_tool(() => {
    write_file(
      "orders",
      """
        email,order,item,status
        ann@x.test,1,Pen,late
        bob,2,Ink,paid
        cy@x.test,3,,paid
        di@x.test,4,Glue,
        di@x.test,5,Tape,later

        """,
    )
    write_file("note", note(attach: [`inv-{{order}}.txt`]))
    for i, text in ["one", "two", "three"] { write_file("files/inv-{i + 1}.txt", text) }
    expect run_command("orders note out --only 'status = late' --attachments files") == none_held(
      "1 draft (1 row), 0 recipients held back (0 rows), 3 recipients skipped (4 rows)"
    )
    expect attached("out/drafts/0002-ann@x.test.eml") == ["inv-1.txt: one"]
    expect listed("out/held-back.csv").is_empty()
  })
}

test "meeting any one --only is enough, and then all of a customer's rows are checked"
    with scenarios {
  with_tool(() => {
    write_file(
      "orders",
      """
        no,email,item,status,note
        C1,pay@x.test,Pen,late,
        C2,pay@x.test,Ink,paid,
        C3,cy@x.test,Pad,paid,call
        C4,di@x.test,Glue,late,
        C4,di@x.test,,paid,

        """,
    )
    expect run_command("orders note out --key no --only status=late --only note")
      == some_held("2 drafts (2 rows), 1 recipient held back (2 rows), 1 recipient skipped (1 row)")
    expect listed("out/rows.csv") == [
      "2,pay@x.test,drafted,0002-pay@x.test.eml,C1",
      "3,pay@x.test,skipped,,C2",
      "4,cy@x.test,drafted,0004-cy@x.test.eml,C3",
      "5,di@x.test,held back,,C4",
      "6,di@x.test,held back,,C4",
    ]
  })
}

test "a condition on the list doesn't skip a customer who isn't in it just once" with scenarios {
  with_tool(() => {
    write_tables(
      "no,item\nC1,Pen\nC2,Ink\nC2,Pad\nC3,Glue\nC9,Tape\n,Nails\n",
      """
        no,email,tier
        C1,ann@x.test,Gold
        C2,bob@x.test,
        C3,cy@x.test,basic
        C3,cy@x.test,basic
        C5,ed@x.test,gold

        """,
    )
    write_file("note", note(to: listed_email))
    expect run_command("{with_list} --only 'customer.tier = gold'")
      == some_held("1 draft (1 row), 3 recipients held back (3 rows), 1 recipient skipped (2 rows)")
    expect listed("out/rows.csv") == [
      "2,ann@x.test,drafted,0002-ann@x.test.eml,C1",
      "3,bob@x.test,skipped,,C2",
      "4,bob@x.test,skipped,,C2",
      "5,,held back,,C3",
      "6,,held back,,C9",
      "7,,held back,,",
    ]
  })
}

test "if nobody is chosen, the folder is saved with no drafts" with scenarios {
  with_tool(() => {
    write_tables(
      "no,item,status\nC1,Pen,paid\nC9,Ink,paid\n,Pad,paid\n",
      "no,email\nC1,ann@x.test\n",
    )
    write_file("note", note(to: listed_email))
    expect run_command("{with_list} --only status=late") == none_held(
      "0 drafts (0 rows), 0 recipients held back (0 rows), 3 recipients skipped (3 rows)"
    )
    expect listed("out/held-back.csv").is_empty()
    expect listed("out/rows.csv") == ["2,ann@x.test,skipped,,C1", "3,,skipped,,C9", "4,,skipped,,"]
  })
}

test "with --only, the summary has a third part even if nobody is skipped" with scenarios {
  with_tool(() => {
    write_file("orders", "email,item,status\nann@x.test,Pen,late\n,Ink,late\n")
    expect run_command("orders note out --only status=late")
      == some_held("1 draft (1 row), 1 recipient held back (1 row), 0 recipients skipped (0 rows)")
    expect body_of("out/drafts/0002-ann@x.test.eml") == "- Pen\n"
  })
}

const one_comparison = "a condition makes just one comparison, so it can have only one ="

test "a condition that a template would refuse is refused after --only" with scenarios {
  (condition, message) = each(
    ("state=late", `the table has no column named "state"`),
    ("customer.tier", `the table has no column named "customer.tier"`),
    ("status==paid", one_comparison),
    (
      "status=“paid”",
      "write a comparison with one = and no quotes or tags, as in #if status = late",
    ),
    ("", "write a condition on one line and with no tags, as in status = late"),
  )
  earlier = each("", "--only status=late")
  with_tool(() => {
    write_file("orders", statuses)
    expect run_command("orders note out {earlier} --only '{condition}'")
      == refusal("--only \"{condition}\": {message}")
    expect read_file("out/rows.csv") is none
  })
}

test "two comparisons in one condition don't tell a late customer that all is paid" with scenarios {
  condition = "status = late or status = overdue"
  with_tool(() => {
    write_file("orders", "email,item,status\nann@x.test,Pen,late\nbob@x.test,Ink,paid\n")
    expect run_command("orders note out --only '{condition}'")
      == refusal("--only \"{condition}\": {one_comparison}")

    write_file("note", note(body: [`{{#if ` + condition + `}}Please pay{{else}}All paid{{/if}}`]))
    expect run_command("orders note out") == refusal("note: line 5: {one_comparison}")
    expect read_file("out/rows.csv") is none
  })
}

const turkish_statuses =
  "email,durum\nann@x.test,GECİKTİ\nbob@x.test,gecikti\ncy@x.test,KAPALI\ndi@x.test,İptal\n"

test "a cancelled order isn't on its way because of a Turkish capital" with scenarios {
  with_tool(() => {
    write_file("orders", turkish_statuses)
    write_file("note", note(body: [`{{#if durum = iptal}}Cancelled{{else}}On its way{{/if}}`]))
    expect run_command("orders note out").exit_code == 0
    expect body_of("out/drafts/0005-di@x.test.eml") == "Cancelled\n"
  })
}

test "--only ignores Turkish capitals too" with scenarios {
  with_tool(() => {
    write_file("orders", turkish_statuses)
    write_file("note", note(body: [`{{#if durum = gecikti}}Late{{else}}Closed{{/if}}`]))
    expect run_command("orders note out --only durum=gecikti --only durum=kapalı") == none_held(
      "3 drafts (3 rows), 0 recipients held back (0 rows), 1 recipient skipped (1 row)"
    )
    expect body_of("out/drafts/0002-ann@x.test.eml") == "Late\n"
    expect body_of("out/drafts/0003-bob@x.test.eml") == "Late\n"
    expect body_of("out/drafts/0004-cy@x.test.eml") == "Closed\n"
  })
}

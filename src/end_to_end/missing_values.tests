// A blank cell that the message needs holds it back.
import server/scenarios { read_file, run_command, write_file }
import ../main { with_tool }
import ./helpers { body_of, listed, note, orders, some_held }

test "one missing value holds back that recipient, and nobody else" with scenarios {
  with_tool(() => {
    write_file("orders", orders.replace("pad", ""))
    expect run_command("orders note out")
      == some_held("1 draft (1 row), 1 recipient held back (2 rows)")
    expect read_file("out/drafts/0002-ann@x.test.eml") is none
    expect body_of("out/drafts/0003-bob@x.test.eml") == "- ink\n"
    expect listed("out/held-back.csv") == ["ann@x.test,2 4,row 4 has no value for item"]
  })
}

test "a blank status doesn't tell the customer that all is well" with scenarios {
  with_tool(() => {
    write_file(
      "orders",
      """
        email,status
        ann@x.test,shipped
        ann@x.test,
        bob@x.test,
        bob@x.test,late
        cy@x.test,shipped

        """,
    )
    write_file("note", note(body: [`{{#any status = late}}Sorry{{else}}All is well{{/any}}`]))
    expect run_command("orders note out")
      == some_held("2 drafts (3 rows), 1 recipient held back (2 rows)")
    expect listed("out/held-back.csv") == ["ann@x.test,2 3,row 3 has no value for status"]
    expect body_of("out/drafts/0004-bob@x.test.eml") == "Sorry\n"
    expect body_of("out/drafts/0006-cy@x.test.eml") == "All is well\n"
  })
}

test "a blank is only missed by a comparison that's reached, and has an else part" with scenarios {
  line = `{{item}}{{#if gift = yes}} (gift){{/if}}: `
    + `{{#if note}}{{#if note = rush}}rushed{{else}}noted{{/if}}{{else}}no note{{/if}}, `
    + `{{#if status = late}}late{{else}}sent{{/if}}`
  with_tool(() => {
    write_file(
      "orders",
      "email,item,gift,note,status\nann@x.test,Pen,,,shipped\nbob@x.test,Ink,yes,rush,\n",
    )
    write_file("note", note(body: [`{{#each}}`, line, `{{/each}}`]))
    expect run_command("orders note out")
      == some_held("1 draft (1 row), 1 recipient held back (1 row)")
    expect listed("out/held-back.csv") == ["bob@x.test,3,row 3 has no value for status"]
    expect body_of("out/drafts/0002-ann@x.test.eml") == "Pen: no note, sent\n"
  })
}

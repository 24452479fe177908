// A condition is read and judged in the same way in a template and after --only.
import server/scenarios { read_file, run_command, write_file }
import ../main { with_tool }
import ./helpers { body_of, none_held, note, refusal }

const one_comparison = "a condition makes just one comparison, so it can have only one ="

test "a condition that a template would refuse is refused after --only" with scenarios {
  (condition, message) = each(
    ("state=late", `the table has no column named "state"`),
    ("customer.tier", `the table has no column named "customer.tier"`),
    ("status==paid", one_comparison),
    (
      "status=“paid”",
      "write a comparison with one = and no quotes or tags, as in #if status = late",
    ),
    ("", "write a condition on one line and with no tags, as in status = late"),
  )
  earlier = each("", "--only status=late")
  with_tool(() => {
    write_file(
      "orders",
      "email,item,status\nann@x.test,Pen,paid\nbob@x.test,Ink,paid\nANN@x.test,Pad, Late \n",
    )
    expect run_command("orders note out {earlier} --only '{condition}'")
      == refusal("--only \"{condition}\": {message}")
    expect read_file("out/rows.csv") is none
  })
}

test "two comparisons in one condition don't tell a late customer that all is paid" with scenarios {
  condition = "status = late or status = overdue"
  with_tool(() => {
    write_file("orders", "email,item,status\nann@x.test,Pen,late\nbob@x.test,Ink,paid\n")
    expect run_command("orders note out --only '{condition}'")
      == refusal("--only \"{condition}\": {one_comparison}")

    write_file("note", note(body: [`{{#if ` + condition + `}}Please pay{{else}}All paid{{/if}}`]))
    expect run_command("orders note out") == refusal("note: line 5: {one_comparison}")
    expect read_file("out/rows.csv") is none
  })
}

const turkish_statuses =
  "email,durum\nann@x.test,GECİKTİ\nbob@x.test,gecikti\ncy@x.test,KAPALI\ndi@x.test,İptal\n"

test "a cancelled order isn't on its way because of a Turkish capital" with scenarios {
  with_tool(() => {
    write_file("orders", turkish_statuses)
    write_file("note", note(body: [`{{#if durum = iptal}}Cancelled{{else}}On its way{{/if}}`]))
    expect run_command("orders note out").exit_code == 0
    expect body_of("out/drafts/0005-di@x.test.eml") == "Cancelled\n"
  })
}

test "--only ignores Turkish capitals too" with scenarios {
  with_tool(() => {
    write_file("orders", turkish_statuses)
    write_file("note", note(body: [`{{#if durum = gecikti}}Late{{else}}Closed{{/if}}`]))
    expect run_command("orders note out --only durum=gecikti --only durum=kapalı") == none_held(
      "3 drafts (3 rows), 0 recipients held back (0 rows), 1 recipient skipped (1 row)"
    )
    expect body_of("out/drafts/0002-ann@x.test.eml") == "Late\n"
    expect body_of("out/drafts/0003-bob@x.test.eml") == "Late\n"
    expect body_of("out/drafts/0004-cy@x.test.eml") == "Closed\n"
  })
}

// The table and the customer list have everyone's rows, so they're never attached.
import io
import sim
import server/scenarios { main_host, read_file, run_command, write_file }
import ../main { with_tool }
import ./helpers {
  attached, listed, listed_email, none_held, note, orders, some_held, with_attachments, with_list,
  write_attachments, write_tables,
}

test "a copy of the table or of the list isn't sent" with scenarios {
  (rows, list) =
    ("no,item,doc\nC1,Pen,copy.txt\nC2,Ink,b.txt\n", "no,email\nC1,ann@x.test\nC2,bob@x.test\n")
  (contents, original) = each((rows, "the table"), (list, "the customer list"))
  with_tool(() => {
    write_tables(rows, list)
    write_file("note", note(to: listed_email, attach: [`{{doc}}`]))
    write_attachments(["b.txt"])
    write_file("files/copy.txt", contents)
    expect run_command("{with_list} --attachments files")
      == some_held("1 draft (1 row), 1 recipient held back (1 row)")
    expect attached("out/drafts/0003-bob@x.test.eml") == ["b.txt: about b.txt"]
    expect listed("out/held-back.csv")
      == ["ann@x.test,2,copy.txt has the same contents as {original},C1"]
  })
}

test "a shared file can't be a copy of the table either, but one byte makes it another file"
    with scenarios {
  with_attachments(() => {
    rows = "\u{feff}{orders}"
    write_file("orders", rows)
    write_file("files/terms", rows)
    expect run_command("orders attach out --attachments files")
      == some_held("0 drafts (0 rows), 2 recipients held back (3 rows)")

    write_file("files/terms", each("{rows}\n", rows.replace("pen", "Pen")))
    expect run_command("orders attach edited --attachments files").exit_code == 0
  })
}

// No run in these tests has this many file operations.
const last_operation = 150

test "the table or the list isn't sent, whenever it's edited and saved again" with scenarios {
  (name, operation) = (each("orders", "list"), each(1..=last_operation))
  with_tool(() => {
    write_file("note", note(to: listed_email, attach: [`{{item}}`]))
    write_file("files/orders", "no,item\nC1,{name}\n")
    write_file("files/list", "no,email\nC1,ann@x.test\n")
    edited = "{read_file("files/{name}") else panic("it was just written")}\n"
    (run, saved) = sim.pause_at_file_operation(
      operation,
      1m,
      () => run_command(
        "files/orders note out --key no --customers files/list --attachments files"
      ),
      _ => main_host().run_function(() => io.save("files/{name}", edited)),
    )

    if operation == last_operation { expect saved is none }  // So no operation was left out.
    expect run == some_held("0 drafts (0 rows), 1 recipient held back (1 row)")
  })
}

test "saving the table again during a run holds back nobody who doesn't name it" with scenarios {
  operation = each(1..=last_operation)
  with_attachments(() => {
    (run, saved) = sim.pause_at_file_operation(
      operation,
      1m,
      () => run_command("orders attach out --attachments files"),
      _ => main_host().run_function(() => io.save("orders", "{orders}\n")),
    )

    if operation == last_operation { expect saved is none }
    expect run == none_held("2 drafts (3 rows), 0 recipients held back (0 rows)")
  })
}

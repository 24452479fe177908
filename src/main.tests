// These tests run the real main, and the real Python, on a simulated machine. Those here are of the
// options and the inputs that they name. end_to_end/ has a file for each of the other rules.
import server/scenarios { read_file, run_command, write_file }
import ./end_to_end/helpers {
  body_of, listed_email, note, orders, refusal, with_attachments, with_list, write_attachments,
  write_tables,
}

// The machine starts with the table "orders", and a template for it named "note". This helper is
// here since no other file can name main.
pub fn with_tool(scene: fn()) {
  scenarios.run(main, autostart: false, files: [("orders", orders), ("note", note())], scene)
}

test "bad input is refused, and nothing is saved" with scenarios {
  with_tool(() => {
    write_file("ragged", "{orders}eve@x.test,Eve\n")
    write_file("latin1", [0xe9])
    write_file("typo", note(body: [`{{#each}}`, `- {{iten}}`, `{{/each}}`]))
    expect run_command("nothing note out") == refusal("nothing: no such file or folder")
    expect run_command("latin1 note out") == refusal("latin1: it isn't UTF-8 text")
    expect run_command("ragged note out")
      == refusal("ragged: line 5: this row has 2 cells, but the first row has 3")
    expect run_command("orders typo out")
      == refusal(`typo: line 6: the table has no column named "iten"`)
    expect read_file("out/rows.csv") is none
  })
}

test "a mistake in the list is refused with its file's name" with scenarios {
  (list, message) = each(
    ("", "line 1: the table is empty, but needs a row of column names"),
    ("id,email\n", `--key: the table has no column named "no"`),
    ("no,email,no\n", `--key: the table has more than one column named "no"`),
    ("no,email\nC1,ann@x.test\nC7\n", "line 3: this row has 1 cell, but the first row has 2"),
  )
  with_tool(() => {
    write_tables("no,item\nC1,Pen\n", list)
    write_file("note", note(to: listed_email))
    expect run_command(with_list) == refusal("list: {message}")
    expect read_file("out/rows.csv") is none
  })
}

test "of several mistakes, the first in this order is reported" with scenarios {
  (good_rows, good_list) = ("no,customer.post\n", "no,post\n")
  (rows, list, multiline, message) = each(
    ("a,b\n1\n", "", "c", `orders: line 1: --multiline: the table has no column named "c"`),
    ("a,b\n1\n", "", "a", "orders: line 2: this row has 1 cell, but the first row has 2"),
    ("a,b\n", "", "customer.c", `orders: --key: the table has no column named "no"`),
    (
      good_rows,
      "a,b\n1\n",
      "customer.c",
      `list: line 1: --multiline: the table has no column named "c"`,
    ),
    (
      good_rows,
      "a,post\n1\n",
      "customer.post",
      "list: line 2: this row has 1 cell, but the first row has 2",
    ),
    (good_rows, "a,post\n", "customer.post", `list: --key: the table has no column named "no"`),
    (
      good_rows,
      good_list,
      "customer.post",
      `list: --multiline: the table has more than one column named "customer.post"`,
    ),
    (good_rows, good_list, "no", `note: line 2: the table has no column named "email"`),
  )
  with_tool(() => {
    write_tables(rows, list)
    expect run_command("{with_list} --multiline {multiline}") == refusal(message)
  })
}

test "--key has to name one column" with scenarios {
  with_tool(() => {
    write_file("twice", "email,name,item,no,no\nann@x.test,Ann,pen,1,1\n")
    expect run_command("orders note out --key no")
      == refusal(`orders: --key: the table has no column named "no"`)
    expect run_command("twice note out --key no")
      == refusal(`twice: --key: the table has more than one column named "no"`)
    expect read_file("out/rows.csv") is none
  })
}

test "the key's column settles the separator of a table with no addresses" with scenarios {
  with_tool(() => {
    write_tables(
      "no;item;size, color, make, year\nC1;Pen;S, red, Acme, 2020\n",
      "no,email\nC1,a@x.test\n",
    )
    write_file("note", note(to: listed_email))
    expect run_command(with_list).exit_code == 0
    expect body_of("out/drafts/0002-a@x.test.eml") == "- Pen\n"
  })
}

test "--customers needs --key, and a file" with scenarios {
  with_tool(() => {
    expect run_command("orders note out --key name --customers list")
      == refusal("list: no such file or folder")
    write_file("list", "no,email\nC1,ann@x.test\n")
    expect run_command("orders note out --customers list")
      == refusal("--customers needs --key, to name the column that both files have")
    expect read_file("out/rows.csv") is none
  })
}

test "Attach lines and --attachments need each other" with scenarios {
  with_attachments(() => {
    expect run_command("orders attach out")
      == refusal("the template attaches files, so name their folder with --attachments")
    expect run_command("orders note out --attachments files")
      == refusal("--attachments is given, but the template has no Attach: line")
    expect run_command("orders attach out --attachments nothing")
      == refusal("nothing: no such file or folder")
  })
}

test "a second --key isn't dropped" with scenarios {
  with_tool(() => {
    write_tables(
      "branch,no,item\nnorth,1,Pen\nsouth,1,Ink\n",
      "branch,no,email\nnorth,1,ann@x.test\n",
    )
    write_file("note", note(to: listed_email))
    run = run_command("orders note out --key branch --key no --customers list")
    expect run.exit_code == 2 and run.stdout == "" and run.stderr.contains("--key was given twice")
    expect read_file("out/rows.csv") is none
  })
}

test "an option that takes one value can't be repeated, even with the same value" with scenarios {
  (option, value) = each(("--key", "no"), ("--customers", "list"), ("--attachments", "files"))
  again = "{option}{each(" ", "=")}{each(value, "other")}"
  arguments = "{with_list} --attachments files"
  with_tool(() => {
    write_tables("no,item\nC1,Pen\n", "no,email\nC1,ann@x.test\n")
    write_file("note", note(to: listed_email, attach: [`{{item}}`]))
    write_attachments(["Pen"])
    run = run_command(each("{again} {arguments}", "{arguments} {again}"))
    expect run.exit_code == 2
      and run.stdout == ""
      and run.stderr.contains("{option} was given twice")
    expect read_file("out/rows.csv") is none
  })
}

// A draft has its recipient's own files and the shared ones, and nobody else's.
import server/scenarios { read_file, run_command, write_file }
import ../main { with_tool }
import ./helpers {
  attached, body_of, listed, listed_email, none_held, note, orders, some_held, with_attachments,
  with_list, write_attachments, write_tables,
}

test "each draft has its own files, and the shared ones" with scenarios {
  with_attachments(() => {
    expect run_command("orders attach out --attachments files").exit_code == 0
    expect attached("out/drafts/0002-ann@x.test.eml")
      == ["pen: about pen", "pad: about pad", "terms: about terms"]
    expect attached("out/drafts/0003-bob@x.test.eml") == ["ink: about ink", "terms: about terms"]
  })
}

test "a shared file's condition is judged for each row" with scenarios {
  choice = `{{#if country = DE}}agb.txt{{else}}terms.txt{{/if}}`
  with_tool(() => {
    write_file(
      "orders",
      "email,item,country\nann@x.test,Pen,DE\nbob@x.test,Ink,de\nann@x.test,Pad,UK\n",
    )
    write_file("note", note(attach_shared: [choice]))
    write_attachments(["agb.txt", "terms.txt"])
    expect run_command("orders note out --attachments files")
      == none_held("2 drafts (3 rows), 0 recipients held back (0 rows)")
    expect attached("out/drafts/0002-ann@x.test.eml")
      == ["agb.txt: about agb.txt", "terms.txt: about terms.txt"]
    expect attached("out/drafts/0003-bob@x.test.eml") == ["agb.txt: about agb.txt"]
  })
}

// Returns the held recipients, after Ann's second row is changed to name this file.
fn held_for_naming(name: Str) -> List<Text> {
  write_file("files/orders", orders.replace("pad", name))
  expect run_command("files/orders attach out --attachments files").exit_code == 1
  expect read_file("out/drafts/0002-ann@x.test.eml") is none
  listed("out/held-back.csv")
}

test "a cell can only name a plain file in the folder" with scenarios {
  (name, reason) = each(
    ("cap", "isn't in the attachments folder"),
    ("PAD", "isn't in the attachments folder"),
    ("./ink", "isn't in the attachments folder"),
    ("../orders", "isn't in the attachments folder"),
    ("old/ink", "isn't in the attachments folder"),
    ("old", "is a folder, a link or a special file"),
    ("orders", "is the table itself"),
  )
  with_attachments(() => {
    write_file("files/old/ink", "Bob's")
    expect held_for_naming(name) == ["ann@x.test,2 4,{name} {reason}"]
  })
}

test "a file that two recipients name holds back both" with scenarios {
  with_attachments(() => {
    expect held_for_naming("ink") == [
      "ann@x.test,2 4,ink is also named by row 3, which is someone else's",
      "bob@x.test,3,ink is also named by row 4, which is someone else's",
    ]
  })
}

test "a file isn't sent if it may belong to someone whose order hasn't shipped" with scenarios {
  with_tool(() => {
    write_file(
      "orders",
      "email,name,item,status\nann@x.test,Ann,7,shipped\nbob@x.test,Bob,7,late\n",
    )
    write_file("attach", note(attach: [`{{#if status = shipped}}invoice-{{item}}.txt{{/if}}`]))
    write_file("files/invoice-7.txt", "Ann's or Bob's")
    expect run_command("orders attach out --attachments files").exit_code == 1
    expect listed("out/held-back.csv")
      == ["ann@x.test,2,invoice-7.txt is also named by row 3, which is someone else's"]
    expect attached("out/drafts/0003-bob@x.test.eml").is_empty()
  })
}

test "a file isn't sent if someone else's row spells its name in other capitals" with scenarios {
  with_tool(() => {
    write_file(
      "orders",
      """
        email,item,order,status
        ann@x.test,Pen,a7,shipped
        ann@x.test,Pad,a8,late
        bob@x.test,Ink,A7,late

        """,
    )
    write_file("note", note(attach: [`{{#if status = shipped}}inv-{{order}}.txt{{/if}}`]))
    write_attachments(["inv-a7.txt"])
    expect run_command("orders note out --attachments files")
      == some_held("1 draft (1 row), 1 recipient held back (2 rows)")
    expect listed("out/held-back.csv")
      == ["ann@x.test,2 3,inv-a7.txt is also named by row 4, which is someone else's"]
    expect attached("out/drafts/0004-bob@x.test.eml").is_empty()
  })
}

test "one recipient's file isn't shared with the others" with scenarios {
  with_attachments(() => {
    write_file("orders", orders.replace("ink", "terms"))
    expect run_command("orders attach out --attachments files").exit_code == 1
    expect listed("out/held-back.csv")
      == ["ann@x.test,2 4,terms is also named by row 3, which is someone else's"]
  })
}

test "customers who share an address share no draft and no file" with scenarios {
  with_attachments(() => {
    write_file(
      "orders",
      "no,email,item\n1,a@x.test,pen\n2,a@x.test,ink\n3,a@x.test,ink\n4,a@x.test,pad\n",
    )
    write_file("note", note(attach: [`{{item}}`]))
    expect run_command("orders note out --key no --attachments files")
      == some_held("2 drafts (2 rows), 2 recipients held back (2 rows)")
    expect attached("out/drafts/0002-a@x.test.eml") == ["pen: about pen"]
    expect attached("out/drafts/0005-a@x.test.eml") == ["pad: about pad"]
  })
}

test "customers with one address in the list can still contest a file" with scenarios {
  with_tool(() => {
    write_tables(
      "no,order,item\nC1,1,Pen\nC2,2,Ink\nC3,2,Pad\nC4,4,Glue\n",
      "no,email\nC1,pay@x.test\nC2,pay@x.test\nC3,pay@x.test\nC4,pay@x.test\n",
    )
    write_file("note", note(to: listed_email, attach: [`inv-{{order}}.txt`]))
    write_attachments(["inv-1.txt", "inv-2.txt", "inv-4.txt"])
    expect run_command("{with_list} --attachments files")
      == some_held("2 drafts (2 rows), 2 recipients held back (2 rows)")
    expect attached("out/drafts/0002-pay@x.test.eml") == ["inv-1.txt: about inv-1.txt"]
    expect attached("out/drafts/0005-pay@x.test.eml") == ["inv-4.txt: about inv-4.txt"]
  })
}

test "an unlisted customer's file isn't sent to another, and the list isn't sent at all"
    with scenarios {
  with_tool(() => {
    write_file("orders", "no,file,item\nC1,a.txt,Pen\nC9,a.txt,Ink\nC2,c.csv,Pad\nC3,b.txt,Glue\n")
    write_file("note", note(to: listed_email, attach: [`{{file}}`]))
    write_attachments(["a.txt", "b.txt"])
    write_file("files/c.csv", "no,email\nC1,ann@x.test\nC2,bob@x.test\nC3,cy@x.test\n")
    expect run_command("orders note out --key no --customers files/c.csv --attachments files")
      == some_held("1 draft (1 row), 3 recipients held back (3 rows)")
    expect attached("out/drafts/0005-cy@x.test.eml") == ["b.txt: about b.txt"]
    expect listed("out/held-back.csv") == [
      "ann@x.test,2,a.txt is also named by row 3, which is someone else's,C1",
      ",3,customer C9 isn't in the customer list,C9",
      "bob@x.test,4,c.csv is the customer list itself,C2",
    ]
  })
}

test "a customer who's listed twice owns files, and one with no orders doesn't" with scenarios {
  with_tool(() => {
    write_tables(
      "no,item\nC1,Pen\nC1,Ink\nC2,Pad\nC3,Glue\nC4,Tape\n",
      """
        no,email,name,ref
        C1,ann@x.test,,a
        C2,bob@x.test,Bob,b
        C3,cy@x.test,Cy,c
        C3,cy@x.test,Cy,d
        C4,di@x.test,Di,d
        C5,ed@x.test,Ed,b

        """,
    )
    write_file("note", note(to: listed_email, attach: [`{{customer.ref}}.txt`], body: [
      `Dear {{customer.name}}`,
    ]))
    write_attachments(["a.txt", "b.txt", "c.txt", "d.txt"])
    expect run_command("{with_list} --attachments files")
      == some_held("1 draft (1 row), 3 recipients held back (4 rows)")
    expect body_of("out/drafts/0004-bob@x.test.eml") == "Dear Bob\n"
    expect attached("out/drafts/0004-bob@x.test.eml") == ["b.txt: about b.txt"]
    expect listed("out/held-back.csv") == [
      "ann@x.test,2 3,row 2 of the customer list has no value for name,C1",
      ",5,customer C3 is in rows 4 and 5 of the customer list,C3",
      "di@x.test,6,d.txt is also named by row 5, which is someone else's,C4",
    ]
  })
}

test "a customer who's listed twice owns what any order spells with either row" with scenarios {
  with_tool(() => {
    write_tables(
      "no,item,order\nC1,Pen,2\nC2,Ink,1\nC2,Pad,2\nC3,Glue,4\n",
      "no,email,ref\nC1,ann@x.test,b\nC2,bob@x.test,a\nC2,bob@x.test,b\nC3,cy@x.test,c\n",
    )
    write_file("note", note(to: listed_email, attach: [`{{customer.ref}}-{{order}}.txt`]))
    write_attachments(["b-2.txt", "c-4.txt"])
    expect run_command("{with_list} --attachments files")
      == some_held("1 draft (1 row), 2 recipients held back (3 rows)")
    expect attached("out/drafts/0005-cy@x.test.eml") == ["c-4.txt: about c-4.txt"]
    expect listed("out/held-back.csv") == [
      "ann@x.test,2,b-2.txt is also named by row 4, which is someone else's,C1",
      ",3 4,customer C2 is in rows 3 and 4 of the customer list,C2",
    ]
  })
}

test "a skipped recipient's file isn't sent to a chosen one" with scenarios {
  with_attachments(() => {
    write_file("orders", "email,item,status\nann@x.test,ink,late\nbob@x.test,ink,paid\n")
    write_file("note", note(attach: [`{{item}}`]))
    expect run_command("orders note out --only status=late --attachments files")
      == some_held("0 drafts (0 rows), 1 recipient held back (1 row), 1 recipient skipped (1 row)")
    expect listed("out/held-back.csv")
      == ["ann@x.test,2,ink is also named by row 3, which is someone else's"]
  })
}

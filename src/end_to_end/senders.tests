// How the name on the From: line is read.
import server/scenarios { read_file, read_file_bytes, run_command, write_file }
import ../mime { Mime }
import ../main { with_tool }
import ./helpers { none_held, note, refusal }

test "a sender's name is shown without the backslashes before its quotes" with scenarios {
  with_tool(() => {
    write_file("orders", "email,item\nann@x.test,Pen\n")
    write_file("note", note(sender: `"Acme \"Direct\"" <s@x.test>`))
    expect run_command("orders note out")
      == none_held("1 draft (1 row), 0 recipients held back (0 rows)")
    draft = read_file_bytes("out/drafts/0002-ann@x.test.eml") else panic("there's no draft")
    expect Mime.parse(draft).senders.map(sender => sender.name) == [`Acme "Direct"`]
  })
}

test "a sender's name with spaces to spare holds nobody back" with scenarios {
  with_tool(() => {
    write_file("note", note(sender: "Acme  Orders <shop@x.test>"))
    expect run_command("orders note out").exit_code == 0
    expect read_file("out/drafts/0002-ann@x.test.eml")?.contains("From: Acme Orders <shop") == true
  })
}

test "a sender's name that's already encoded is a mistake in the template" with scenarios {
  with_tool(() => {
    write_file("note", note(sender: "=?utf-8?q?M=FCller?= <shop@x.test>"))
    expect run_command("orders note out")
      == refusal("note: line 1: From: has to be one fixed address, as in Acme <orders@example.com>")
  })
}

// The output folder appears whole or not at all, and never replaces or mixes with another.
import server/scenarios {
  check_all_or_nothing, check_concurrent, read_file, run_command, write_file,
}
import ../main { with_tool }
import ./helpers { body_of, orders, refusal }

test "earlier drafts are never replaced or added to" with scenarios {
  with_tool(() => {
    expect run_command("orders note out").exit_code == 0
    write_file("orders", orders.replace("pen", "cap"))
    expect run_command("orders note out")
      == refusal("out already exists. Name a new or empty folder")
    expect body_of("out/drafts/0002-ann@x.test.eml") == "- pen\n- pad\n"
  })
}

test "a folder that has only an earlier run's list is left alone too" with scenarios {
  with_tool(() => {
    write_file("orders", "email,item\nann@x.test,Pen\n")
    write_file("out/rows.csv", "An earlier run\n")
    expect run_command("orders note out")
      == refusal("out already exists. Name a new or empty folder")
    expect read_file("out/rows.csv") == "An earlier run\n"
  })
}

test "whatever fails, the folder is whole or isn't there" with scenarios {
  with_tool(() => check_all_or_nothing("orders note out"))
}

test "two runs at once don't mix their drafts" with scenarios {
  with_tool(() => {
    write_file("others", orders.replace("bob", "eve").replace("pen", "cap"))
    check_concurrent("orders note out", "others note out", busy: ["busy"])
  })
}

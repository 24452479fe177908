test "header text has no line break or control character" {
  c = each("\n", "\r", "\t", "\u{0}", "\u{b}", "\u{1c}", "\u{7f}", "\u{85}", "\u{2028}", "\u{2029}")
  expect HeaderText.of("Hi{c}Bcc: eve@x.test") is none
}

test "header text can be in any language" { expect HeaderText.of("Grüße, 山田 🙂") is not none }

test "ordinary addresses are accepted" {
  expect Address.of(each("ann@x.test", "Ann.O'Neil+shop@mail.x.test", "a/b@x.test")) is not none
}

test "an address is exactly one mailbox" {
  text = each(
    "",
    "ann",
    "ann@",
    "@x.test",
    "ann@x",
    "ann@x..test",
    "ann.@x.test",
    "ann..lee@x.test",
    "ann @x.test",
    "änn@x.test",
    "ann@x.test,eve@x.test",
    "ann@x.test;eve@x.test",
    "ann@x.test eve@x.test",
    "Ann <ann@x.test>",
    "ann@x.test\nBcc: eve@x.test",
    "=?utf-8?q?eve?=@x.test",
  )
  expect Address.of(text) is none
}

test "a sender may have a name" {
  expect Mailbox.parse("shop@x.test") == Mailbox { name: "", address: "shop@x.test" }
  expect Mailbox.parse(each("Acme, Inc. <shop@x.test>", `"Acme, Inc." <shop@x.test>`))
    == Mailbox { name: "Acme, Inc.", address: "shop@x.test" }
  expect Mailbox.parse("山田\u{3000}商店 \u{a0} Ltd <shop@x.test>")?.name == "山田\u{3000}商店 Ltd"
  expect Mailbox.parse(each("Acme", "Acme <shop@x.test", "A <a@x.test>, B <b@x.test>")) is none
}

test "a backslash only escapes a quote or a backslash, and only in a name that's in quotes" {
  (written, shown) = each(
    (`"Acme \"Direct\""`, `Acme "Direct"`),
    (`"A\\B \\\"C"`, `A\B \"C`),
    (`"A\\"B"`, `A\"B`),
    (`"A\B \\\n"`, `A\B \\n`),
    (`"Acme\"`, `Acme\`),
    (`Acme \"Direct\" A\\B`, `Acme \"Direct\" A\\B`),
  )
  expect Mailbox.parse("{written} <shop@x.test>")?.name == shown
}

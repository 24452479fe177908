const note = Message {
  sender: Mailbox { name: "Acme, Inc.", address: "shop@x.test" },
  to: "ann@x.test",
  subject: "Your order",
  body: "Grüße\n",
  attachments: [],
}

test "a plain message is written as an unsent draft" {
  expect Mime.write(note).utf8_lossy().split_text("\r\n").list() == [
    `Content-Type: text/plain; charset="utf-8"`,
    "Content-Transfer-Encoding: quoted-printable",
    "MIME-Version: 1.0",
    `From: "Acme, Inc." <shop@x.test>`,
    "To: ann@x.test",
    "Subject: Your order",
    "X-Unsent: 1",
    "",
    "Gr=C3=BC=C3=9Fe",
    "",
  ]
}

test "an attachment's type comes from its name" {
  names: List<HeaderText> = ["a.PDF", "forwarded.eml", "unknown"]
  attachments = names.map(name => Attachment { name, contents: [0, 255] })
  parts = Mime.parse(Mime.write(Message { ..note, attachments })).parts
  expect parts.map(part => part.media_type) == [
    "multipart/mixed", "text/plain", "application/pdf", "application/octet-stream",
    "application/octet-stream",
  ]
  expect parts[2].file_name == "a.PDF" and parts[2].contents == [0, 255]
}

test "an encoded line break in a subject stays encoded" {
  subject: HeaderText = "=?utf-8?q?Hi=0D=0ABcc:_eve@x.test?="
  parsed = Mime.parse(Mime.write(Message { ..note, subject }))
  expect parsed.subject == subject and not parsed.parts[0].header_names.has("bcc")
}

test "the parser reports every header and every addressee" {
  parsed = Mime.parse("To: a@x.test, B <b@x.test>\r\nBcc: c@x.test\r\nTo: d@x.test\r\n\r\nHi")
  expect parsed.parts[0].header_names == ["to", "bcc", "to"]
  expect parsed.addressees.map(mailbox => mailbox.address) == ["a@x.test", "b@x.test", "d@x.test"]
}

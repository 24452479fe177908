import glue
import ./headers { Address, HeaderText, Mailbox }

const note = Message {
  sender: Mailbox { name: "Acme", address: "shop@x.test" },
  to: "ann@x.test",
  subject: "Your order",
  body: "Dear Ann\n",
  attachments: [],
}

const invoice = Message { ..note, attachments: [Attachment { name: "1.pdf", contents: [1, 2, 3] }] }

// Has the writer make this one slip, and returns what the real parser and the comparison find.
fn caught(message: Message, right: Str, wrong: Str) -> Difference? {
  bytes = Mime.write(message)
  expect bytes.contains(right)
  Mime.write.answer_next(bytes.replace(right, wrong))
  _ = Draft.of_message(message) catch :reread_differently(difference) { return difference }
  none
}

test "a slip in the headers or the text is caught" {
  message = each(note, invoice)
  expect caught(message, "Acme", "Acme") is none
  expect caught(message, "shop@", "eve@") == :sender
  expect caught(message, "Acme", "Eve") == :sender
  expect caught(message, "ann@x.test", "eve@x.test") == :addressees
  expect caught(message, "ann@x.test", "ann@x.test, eve@x.test") == :addressees
  expect caught(message, "Your order", "Your order\r\nTo: eve@x.test") == :addressees
  expect caught(message, "Your order", "Your order\r\nBcc: eve@x.test") == :headers
  expect caught(message, "Your order", "Your order\r\nSubject: Again") == :headers
  expect caught(message, "X-Unsent: 1", "Cc: eve@x.test") == :headers
  expect caught(message, "Your order", "Your order\r\nno colon") == :defects
  expect caught(message, "Your order", "Your orders") == :subject
  expect caught(message, "Dear Ann", "Dear Bob") == :body
  expect caught(message, "utf-8", "latin-1") == :body
  expect caught(message, "text/plain", "text/html") == :body
}

test "a slip in the attachments is caught" {
  end = "--=_next_part--"
  expect caught(invoice, "1.pdf", "2.pdf") == :attachments
  expect caught(invoice, "AQID", "AQIE") == :attachments
  expect caught(invoice, end, "--=_next_part\r\n\r\nBob's order\r\n{end}") == :attachments
  expect caught(invoice, end, "{end}\r\nBob's order") == :defects
  expect caught(invoice, "base64", "base64\r\nX-Note: Bob's order") == :headers
  expect caught(invoice, "quoted-printable", "quoted-printable\r\nX-Note: Bob's order") == :headers
}

test "a draft that lacks an attachment, or has one too many, is caught" {
  (pdf, other) = (invoice.attachments[0], Attachment { name: "2.pdf", contents: [4] })
  lists: List<List<Attachment>> = [[], [pdf], [other], [pdf, other], [other, pdf], [pdf, pdf]]
  (meant, written) = (each(lists), each(lists))
  parsed = Mime.parse(Mime.write(Message { ..note, attachments: written }))
  expected: Difference? = if meant == written { none } else { :attachments }
  expect find_difference(Message { ..note, attachments: meant }, parsed) == expected
}

// Text that mail formats treat specially.
table Piece    | text: Str {
  word         | "word"
  space        | " "
  accents      | "Grüße"
  emoji        | "🙂"
  long_word    | "0123456789012345678901234567890123456789012345678901234567890123456789012345678"
  encoded_word | "=?utf-8?q?a=0ABcc:_eve@x.test?="
  punctuation  | `"(,;:\)'%41*<`
  dot          | "."
  from_line    | "From "
  boundary     | "--=_next_part"
  wide_space   | "\u{a0}"
}

fn joined(pieces: [Piece]) -> Text { pieces.map(piece => piece.text).join("") }

fn header_text(text: Str) -> HeaderText { HeaderText.of(text) else panic("no piece has a break") }

test "awkward text survives the round trip" (
  subject: List<Piece>,
  lines: List<List<Piece>>,
  name: List<Piece>,
  contents: List<u8>?,
) {
  body = "{lines.map(line => joined(line)).join("\n")}\n"
  var message = Message { ..note, subject: header_text(joined(subject)), body }
  if contents is some(bytes) {
    file_name = header_text("a{joined(name).first_bytes(250)}.txt")
    message.attachments.push(Attachment { name: file_name, contents: bytes })
  }

  draft = Draft.of_message(message)
  expect draft.bytes.is_ascii() and draft.bytes.split('\n').all(line => line.size <= 999)
}

test "any text survives as a body" (text: Text) {
  _ = Draft.of_message(Message { ..note, body: "{text.replace("\r", "\n")}\n" })
}

test "a sender's name can be long, accented or punctuated" {
  name = each(
    "",
    "J. \"Jo\" O'Neil (Sales)",
    "Müller & Söhne, Großhandel für Bürobedarf in Köln-Mülheim",
  )
  _ = Draft.of_message(Message {
    ..note,
    sender: Mailbox { ..note.sender, name: header_text(name) },
  })
}

// Every text of up to three of these pieces.
fn short_texts(pieces: [Text]) -> List<Text> {
  choices = pieces + [""]
  Set.of(choices.flat_map(a => choices.flat_map(b => choices.map(c => a + b + c)))).keys()
}

const name_pieces: List<Text> = [
  "a",
  "ü",
  " ",
  "\u{a0}",
  `"`,
  `\`,
  "(",
  ",",
  ".",
  "=?utf-8?q?=FF?=",
]

test "every sender that's accepted passes its rereading" {
  set_time_limit(120s)
  quote = each("", `"`)
  for name in short_texts(name_pieces) {
    sender = Mailbox.parse("{quote}{name}{quote} <shop@x.test>") else continue
    expect Draft.of_message(Message { ..note, sender }).bytes.contains("shop@x.test")
  }
}

test "a sender's name that's escaped and put in quotes is shown as it was meant" {
  set_time_limit(120s)
  for name in short_texts(["a", "ü", `"`, `\`, "("]) {
    escaped = name.replace(`\`, `\\`).replace(`"`, `\"`)
    sender = Mailbox.parse("\"{escaped}\" <shop@x.test>") else panic("{name} was refused")
    draft = Draft.of_message(Message { ..note, sender })
    expect Mime.parse(draft.bytes).senders[0].name == name
  }
}

test "every address that's accepted passes its rereading" {
  set_time_limit(120s)
  domain = each("x.test", "x..test", "x.test.", "[1.2.3.4]")
  for local_part in short_texts(["a", ".", "'", "=", "?", "/", `"`]) {
    to = Address.of("{local_part}@{domain}") else continue
    expect Draft.of_message(Message { ..note, to }).bytes.contains("To: {to}\r\n")
  }
}

test "a failure in Python is a reason to hold the message" {
  failure = glue.LibraryError { message: "no memory" }
  if each(true, false) { Mime.write.answer_next(failure) } else { Mime.parse.answer_next(failure) }
  expect Draft.of_message(note) fails :email_package_failed("no memory")
}

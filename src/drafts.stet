// Turns a message into the bytes of a draft. Nothing can be proved about the Python that writes
// them, so they're parsed again and compared here, and there's no other way to make a Draft.
import ./line_breaks { has_no_line_break }
import ./mime { Attachment, Message, Mime, Parsed, ParsedMailbox, Part }
import ./reasons { Difference, Reason }

pub type Draft { pub readonly bytes: List<u8> }

pub fn Draft.of_message(message: Message) -> Draft fails Reason {
  // The very bytes that are released were parsed, and found to say what was meant.
  claim if succeeds {
    any Mime.parse(bytes) returned parsed { bytes == result.bytes and says(parsed, message) }
  }

  // It's only refused if Python failed, or what it wrote says something else.
  claim if fails {
    Mime.write failed _
      or Mime.parse failed _
      or any Mime.parse(_) returned parsed { not says(parsed, message) }
  }

  claim before Mime.parse(bytes) {
    any Mime.write(written) returned made { written == message and made == bytes }
  }

  // No line break reaches the writer in anything that becomes a header.
  claim before Mime.write(written) {
    has_no_line_break(written.to)
      and has_no_line_break(written.subject)
      and has_no_line_break(written.sender.name)
      and has_no_line_break(written.sender.address)
      and every attachment in written.attachments { has_no_line_break(attachment.name) }
  }

  bytes = Mime.write(message) catch e { fail Reason.email_package_failed(e.message) }
  parsed = Mime.parse(bytes) catch e { fail Reason.email_package_failed(e.message) }
  if find_difference(message, parsed) is some(found) { fail Reason.reread_differently(found) }
  Draft { bytes }
}

spec fn is_intended_header(name: Str) -> Bool {
  name is "from" | "to" | "subject" | "mime-version" | "x-unsent"
    or name is "content-type" | "content-transfer-encoding" | "content-disposition"
}

// Whether a parsed draft has all of the message, and nothing else.
spec fn says(parsed: Parsed, message: Message) -> Bool {
  parsed.defects.size == 0
    and parsed.senders.size == 1
    and parsed.senders[0].name == message.sender.name
    and parsed.senders[0].address == message.sender.address
    and parsed.addressees.size == 1
    and parsed.addressees[0].name == ""
    and parsed.addressees[0].address == message.to
    and parsed.subject == message.subject
    and has_parts(parsed.parts, message)
}

spec fn has_parts(parts: [Part], message: Message) -> Bool {
  if message.attachments.size == 0 {
    return parts.size == 1 and has_text(parts[0], message.body) and has_just(parts[0], [
      "from", "to", "subject", "mime-version", "x-unsent", "content-type",
      "content-transfer-encoding",
    ])
  }

  parts.size == 2 + message.attachments.size
    and parts[0].media_type == "multipart/mixed"
    and has_just(parts[0], ["from", "to", "subject", "mime-version", "x-unsent", "content-type"])
    and has_text(parts[1], message.body)
    and has_just(parts[1], ["content-type", "content-transfer-encoding"])
    and every i, file in message.attachments { has_file(parts[2 + i], file) }
}

spec fn has_text(part: Part, body: Str) -> Bool {
  part.contents == body.replace("\n", "\r\n")
    and part.media_type == "text/plain"
    and part.charset == "utf-8"
    and part.file_name is none
}

spec fn has_file(part: Part, file: Attachment) -> Bool {
  part.file_name is some(name)
    and name == file.name
    and part.contents == file.contents
    and has_just(part, ["content-type", "content-transfer-encoding", "content-disposition"])
}

spec fn has_just(part: Part, headers: [Text]) -> Bool {
  part.header_names.size == headers.size
    and every name: Text { part.header_names.has(name) == headers.has(name) }
}

const message_headers: List<Text> = ["from", "to", "subject", "mime-version", "x-unsent"]
const multipart_headers: List<Text> = ["content-type"]
const text_headers: List<Text> = ["content-type", "content-transfer-encoding"]

const file_headers: List<Text> = [
  "content-type", "content-transfer-encoding", "content-disposition",
]

pub fn find_difference(message: Message, parsed: Parsed) -> Difference? {
  claim (result is none) == says(parsed, message)

  // What passes goes to one address, with no copies, and has no header that wasn't meant.
  claim if result is none {
    parsed.addressees.size == 1 and parsed.addressees[0].address == message.to
  }

  claim if result is none {
    every part in parsed.parts {
      every name in part.header_names { is_intended_header(name) }
    }
  }

  // Each part after the text is one of the message's own files.
  claim if result is none {
    every part in parsed.parts[min(2, parsed.parts.size)..] {
      any file in message.attachments { part.contents == file.contents }
    }
  }

  if not parsed.defects.is_empty() { return :defects }
  if not is_only(parsed.senders, message.sender.name, message.sender.address) { return :sender }
  if not is_only(parsed.addressees, "", message.to) { return :addressees }
  if parsed.subject != message.subject { return :subject }

  // With no attachments, the message is its own text part. Otherwise it holds that and the files.
  if message.attachments.is_empty() {
    [whole] = parsed.parts else return :attachments
    if not has_headers(whole, message_headers + text_headers) { return :headers }
    return if is_body(whole, message.body) { none } else { :body }
  }

  [whole, text, ..] = parsed.parts else return :attachments
  files = parsed.parts[2..]
  if whole.media_type != "multipart/mixed" or not are_attachments(files, message.attachments) {
    return :attachments
  }

  has_right_headers = has_headers(whole, message_headers + multipart_headers)
    and has_headers(text, text_headers)
    and files.all(file => has_headers(file, file_headers))
  if not has_right_headers { return :headers }
  if is_body(text, message.body) { none } else { :body }
}

fn is_only(mailboxes: [ParsedMailbox], name: Str, address: Str) -> Bool {
  mailboxes is [only] and only.name == name and only.address == address
}

// Whether the part has each of these different names once, and no others.
fn has_headers(part: Part, names: [Text]) -> Bool {
  part.header_names.size == names.size
    and names.all(name => part.header_names.has(name))
    and part.header_names.all(name => names.has(name))
}

fn is_body(part: Part, body: Str) -> Bool {
  part.media_type == "text/plain"
    and part.charset == "utf-8"
    and part.file_name is none
    and part.contents == body.replace("\n", "\r\n").bytes
}

fn are_attachments(parts: [Part], attachments: [Attachment]) -> Bool {
  if parts.size != attachments.size { return false }
  for i, part in parts {
    is_named_right = part.file_name is some(name) and name == attachments[i].name
    if not is_named_right or part.contents != attachments[i].contents { return false }
  }

  true
}

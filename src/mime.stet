// Writes and parses messages with Python's email package. mime.py answers the port.
import glue
import ./headers { Address, HeaderText, Mailbox }

pub data Attachment { name: HeaderText, contents: List<u8> }

// The body's lines each end with LF.
pub data Message {
  sender: Mailbox,
  to: Address,
  subject: HeaderText,
  body: Text,
  attachments: List<Attachment>,
}

// What a parser finds in a message. `parts` has the message itself, and then any parts inside it.
pub data Parsed {
  senders: List<ParsedMailbox>,
  addressees: List<ParsedMailbox>,
  subject: Text,
  parts: List<Part>,
  defects: List<Text>,
}

pub data ParsedMailbox { name: Text, address: Text }

// The header names are in lower case, and the contents are decoded. They're empty in a multipart.
pub data Part {
  header_names: List<Text>,
  media_type: Text,
  charset: Text?,
  file_name: Text?,
  contents: List<u8>,
}

pub port Mime {
  write(message: Message) readonly -> List<u8> fails glue.LibraryError
  parse(bytes: [u8]) readonly -> Parsed fails glue.LibraryError
}

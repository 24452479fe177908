// Picks a recipient's files out of the attachments folder.
import io
import ./headers { HeaderText }
import ./mime { Attachment }
import ./owners { Owners, is_nobody_elses }
import ./reasons { Held, Reason }

// Names are looked up in the listing, so that they have to match exactly on every kind of disk,
// and a cell can't lead into another folder.
pub type AttachmentFolder { folder: io.Folder, names: Set<Text>, table_stat: io.Stat? }

pub fn AttachmentFolder.open(path: Path, table_path: Path) -> AttachmentFolder {
  folder = io.Folder.open_to_read(path)
  names = Set.of(folder.list_names())
  AttachmentFolder { folder, names, table_stat: io.stat(table_path) }
}

// Returns all of the named files, or fails with what's wrong with each one that can't be attached.
pub fn AttachmentFolder.pick(
  self,
  names: [HeaderText],
  recipient: Str,
  file_owners: Owners,
) -> List<Attachment> fails Held {
  claim if succeeds { result.map(file => file.name) == names }
  claim if succeeds {
    every file in result { was_read(file) }
  }

  claim if succeeds {
    every file in result {
      is_nobody_elses(file.name, recipient, file_owners.template, file_owners.rows)
    }
  }

  var files = List<Attachment>(), reasons = List<Reason>()
  for name in names {
    if file_owners.find_rival(name, recipient) is some(row) {
      reasons.push(:contested_file(name, row))
      continue
    }

    contents = @read(name) catch reason {
      reasons.push(reason)
      continue
    }

    files.push(Attachment { name, contents })
  }

  if not reasons.is_empty() { fail Held.because(reasons) }
  files
}

pub spec fn was_read(file: Attachment) -> Bool {
  any io.Folder.read(_, name, _) returned contents {
    name == file.name and contents == file.contents
  }
}

fn AttachmentFolder.read(self, name: Str) -> List<u8> fails Reason {
  if not @names.has(name) { fail Reason.missing_file(name) }

  {
    stat = @folder.stat(name) else fail Reason.missing_file(name)

    // A link could lead to another recipient's file, and the table has everyone's rows.
    if stat.kind is not :file { fail Reason.not_a_plain_file(name) }
    if @table_stat is some(input) and input.is_same_file(stat) {
      fail Reason.file_is_the_table(name)
    }

    @folder.read(name)
  } catch io.Error(e) {
    fail Reason.unreadable_file(e.unquoted())
  }
}

// Picks a recipient's files out of the attachments folder.
import io
import ./headers { HeaderText }
import ./mime { Attachment }
import ./owners { Owners, is_nobody_elses }
import ./reasons { Held, InputRole, Reason }

// The table or the customer list. It has everyone's rows, so it's never attached.
pub type InputFile {
  role: InputRole,
  pub readonly name: Text,  // as the command line gives it, for errors
  path: Path,
  pub readonly text: Text,
  stat_when_read: io.Stat?,
}

pub fn InputFile.read(role: InputRole, name: Str, path: Path) -> InputFile {
  claim if succeeds {
    result.path == path
      and io.read_text(path, _) returned result.text
      and io.stat(path) returned result.stat_when_read
  }

  InputFile { role, name, path, text: io.read_text(path), stat_when_read: io.stat(path) }
}

// Names are looked up in the listing, so that they have to match exactly on every kind of disk,
// and a cell can't lead into another folder.
pub type AttachmentFolder {
  folder: io.Folder,
  names: Set<Text>,
  pub readonly inputs: List<InputFile>,
}

pub fn AttachmentFolder.open(path: Path, take inputs: List<InputFile>) -> AttachmentFolder {
  claim if succeeds {
    any io.Folder.list_names(_, _) returned listed {
      every name: Text { result.names.has(name) == listed.has(name) }
    }
  }

  claim if succeeds { identical(result.inputs, old inputs) }

  folder = io.Folder.open_to_read(path)
  names = Set.of(folder.list_names())
  AttachmentFolder { folder, names, inputs }
}

// Returns all of the named files, or fails with what's wrong with each one that can't be attached.
pub fn AttachmentFolder.pick(
  self,
  names: [HeaderText],
  recipient: Str,
  file_owners: Owners,
) -> List<Attachment> fails Held {
  claim if succeeds { result.map(file => file.name) == names }
  claim if succeeds {
    every file in result { was_read(file) and not is_copy(file.contents, @inputs) }
  }

  claim if succeeds {
    every file in result {
      is_nobody_elses(
        file.name, recipient, file_owners.template, file_owners.grouping, file_owners.rows,
      )
    }
  }

  claim if fails {
    any name in names {
      not is_nobody_elses(
        name, recipient, file_owners.template, file_owners.grouping, file_owners.rows,
      ) or was_unavailable(name)
    }
  }

  // Nothing is read unless it's in the listing, and was found to be a file that may be sent.
  claim before io.Folder.read(_, path, _) { @names.has(path) and was_found_sendable(path, @inputs) }

  var files = List<Attachment>(), reasons = List<Reason>()
  for name in names {
    if file_owners.find_rival(name, recipient) is some(row) {
      reasons.push(:contested_file(name, row))
      continue
    }

    contents = @read(name) catch reason {
      reasons.push(reason)
      continue
    }

    files.push(Attachment { name, contents })
  }

  if not reasons.is_empty() { fail Held.because(reasons) }
  files
}

pub spec fn was_read(file: Attachment) -> Bool {
  any io.Folder.read(_, name, _) returned contents {
    name == file.name and contents == file.contents
  }
}

pub spec fn was_unavailable(name: Str) -> Bool {
  any AttachmentFolder.read(_, asked) failed _ { asked == name }
}

fn AttachmentFolder.read(self, name: Str) -> List<u8> fails Reason {
  claim if succeeds {
    any io.Folder.read(_, path, _) returned contents { path == name and contents == result }
  }

  claim if succeeds { not is_copy(result, @inputs) }

  // Once it has been read, it's found to be a file that may be sent.
  claim if succeeds {
    after io.Folder.read(_, _, _) returned _ { was_found_sendable(name, @inputs) }
  }

  // A file is only refused if it isn't listed, the disk fails, or it isn't one that may be sent.
  claim if fails {
    not @names.has(name)
      or io.stat failed _
      or io.Folder.stat failed _
      or io.Folder.read failed _
      or (any io.Folder.stat(_, asked) returned found {
        asked == name and is_forbidden(found, @inputs)
      })
      or any io.Folder.read(_, path, _) returned contents {
        path == name and is_copy(contents, @inputs)
      }
  }

  if not @names.has(name) { fail Reason.missing_file(name) }

  {
    @check_sendable(name)
    contents = @folder.read(name)
    @check_sendable(name)  // An input may have been saved under this name just now.
    for input in @inputs {
      if contents == input.text.bytes { fail Reason.file_copies_input(name, input.role) }
    }

    contents
  } catch io.Error(e) {
    fail Reason.unreadable_file(e.unquoted())
  }
}

fn AttachmentFolder.check_sendable(self, name: Str) {
  claim if succeeds { was_found_sendable(name, @inputs) }

  stat = @folder.stat(name) else fail Reason.missing_file(name)

  // A link could lead to another recipient's file.
  if stat.kind is not :file { fail Reason.not_a_plain_file(name) }

  // Many editors save by putting a new file in the old one's place.
  for input in @inputs {
    if is_same(input.stat_when_read, stat) or is_same(io.stat(input.path), stat) {
      fail Reason.file_is_input(name, input.role)
    }
  }
}

fn is_same(input: io.Stat?, file: io.Stat) -> Bool {
  // The claims on which files are refused compare them through this function.
  claim result == (input is some(stat) and stat.device == file.device and stat.inode == file.inode)

  input is some(stat) and stat.is_same_file(file)
}

pub spec fn is_copy(contents: [u8], inputs: [InputFile]) -> Bool {
  any input in inputs { contents == input.text }
}

// Whether it was seen to be a plain file, and not one that an input was read from, or that's been
// found at an input's path.
spec fn was_found_sendable(name: Str, inputs: [InputFile]) -> Bool {
  any io.Folder.stat(_, asked) returned found {
    asked == name and found is some(stat) and stat.kind is :file and every input in inputs {
      not is_same(input.stat_when_read, stat)
        and any io.stat(path) returned now { path == input.path and not is_same(now, stat) }
    }
  }
}

spec fn is_forbidden(found: io.Stat?, inputs: [InputFile]) -> Bool {
  if found is some(stat) and stat.kind is :file {
    any input in inputs {
      is_same(input.stat_when_read, stat)
        or any io.stat(path) returned now { path == input.path and is_same(now, stat) }
    }
  }
}

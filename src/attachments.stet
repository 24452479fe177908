// Picks a recipient's files out of the attachments folder.
import io
import ./headers { HeaderText }
import ./mime { Attachment }
import ./owners { Owners, is_nobody_elses }
import ./reasons { Held, Reason }

// Names are looked up in the listing, so that they have to match exactly on every kind of disk,
// and a cell can't lead into another folder.
pub type AttachmentFolder {
  folder: io.Folder,
  names: Set<Text>,
  table_stat: io.Stat?,
  list_stat: io.Stat?,
}

pub fn AttachmentFolder.open(
  path: Path,
  table_path: Path,
  list_path: Path? = none,
) -> AttachmentFolder {
  claim if succeeds {
    any io.Folder.list_names(_, _) returned listed {
      every name: Text { result.names.has(name) == listed.has(name) }
    }
  }

  // What's kept from being attached is the table and the customer list, and not some other file.
  claim if succeeds { io.stat(table_path) returned result.table_stat }
  claim if succeeds {
    if list_path is some(list) {
      io.stat(list) returned result.list_stat
    } else {
      result.list_stat is none
    }
  }

  folder = io.Folder.open_to_read(path)
  names = Set.of(folder.list_names())
  list_stat: io.Stat? = if list_path is some(list) { io.stat(list) } else { none }
  AttachmentFolder { folder, names, table_stat: io.stat(table_path), list_stat }
}

// Returns all of the named files, or fails with what's wrong with each one that can't be attached.
pub fn AttachmentFolder.pick(
  self,
  names: [HeaderText],
  recipient: Str,
  file_owners: Owners,
) -> List<Attachment> fails Held {
  claim if succeeds { result.map(file => file.name) == names }
  claim if succeeds {
    every file in result { was_read(file) }
  }

  claim if succeeds {
    every file in result {
      is_nobody_elses(
        file.name, recipient, file_owners.template, file_owners.grouping, file_owners.rows,
      )
    }
  }

  claim if fails {
    any name in names {
      not is_nobody_elses(
        name, recipient, file_owners.template, file_owners.grouping, file_owners.rows,
      ) or was_unavailable(name)
    }
  }

  // Nothing is read unless it's in the listing, and was found to be a file that may be sent.
  claim before io.Folder.read(_, path, _) {
    @names.has(path) and any io.Folder.stat(_, asked) returned found {
      asked == path and is_sendable(found, @table_stat, @list_stat)
    }
  }

  var files = List<Attachment>(), reasons = List<Reason>()
  for name in names {
    if file_owners.find_rival(name, recipient) is some(row) {
      reasons.push(:contested_file(name, row))
      continue
    }

    contents = @read(name) catch reason {
      reasons.push(reason)
      continue
    }

    files.push(Attachment { name, contents })
  }

  if not reasons.is_empty() { fail Held.because(reasons) }
  files
}

pub spec fn was_read(file: Attachment) -> Bool {
  any io.Folder.read(_, name, _) returned contents {
    name == file.name and contents == file.contents
  }
}

pub spec fn was_unavailable(name: Str) -> Bool {
  any AttachmentFolder.read(_, asked) failed _ { asked == name }
}

fn AttachmentFolder.read(self, name: Str) -> List<u8> fails Reason {
  claim if succeeds {
    any io.Folder.read(_, path, _) returned contents { path == name and contents == result }
  }

  // A file is only refused if it isn't listed, the disk fails, or it isn't one that may be sent.
  claim if fails {
    not @names.has(name)
      or io.Folder.stat failed _
      or io.Folder.read failed _
      or any io.Folder.stat(_, asked) returned found {
        asked == name and not is_sendable(found, @table_stat, @list_stat)
      }
  }

  if not @names.has(name) { fail Reason.missing_file(name) }

  {
    stat = @folder.stat(name) else fail Reason.missing_file(name)

    // A link could lead to another recipient's file, and the two tables have everyone's rows.
    if stat.kind is not :file { fail Reason.not_a_plain_file(name) }
    if @table_stat is some(input) and input.is_same_file(stat) {
      fail Reason.file_is_the_table(name)
    }

    if @list_stat is some(list) and list.is_same_file(stat) { fail Reason.file_is_the_list(name) }

    @folder.read(name)
  } catch io.Error(e) {
    fail Reason.unreadable_file(e.unquoted())
  }
}

spec fn is_sendable(found: io.Stat?, table_stat: io.Stat?, list_stat: io.Stat?) -> Bool {
  found is some(stat)
    and stat.kind is :file
    and not (table_stat is some(input) and input.is_same_file(stat))
    and not (list_stat is some(list) and list.is_same_file(stat))
}

// mailmerge TABLE TEMPLATE OUT [--attachments FOLDER] [--multiline COLUMN]...
//           [--key COLUMN [--customers FILE]] [--only CONDITION]...
//
// Reads the inputs, and saves the drafts and the two lists as one new folder.
import cli
import file_trees
import io
import system
import unicode
import ./attachments { AttachmentFolder, InputFile }
import ./columns { Column }
import ./conditions { Condition }
import ./drafts
import ./merge { Job }
import ./mime { Message }
import ./reasons { InputRole }
import ./recipients { Grouping }
import ./report { Report }
import ./tables { Tables }
import ./template { Template }

// The only thing that's written is one new folder, which never takes the place of earlier drafts.
claim never uses files except [
  files.read,
  file_trees.save_tree_with,
  file_trees.TreeWriter.add_folder,
  add_file,
]

claim before file_trees.save_tree_with(_, options, _) { not options.replace_target }

// Builds an unsent email draft for each recipient in TABLE, a CSV file, by filling in TEMPLATE.
// The new folder OUT gets the drafts, held-back.csv and rows.csv.
data Options {
  table_file: cli.File,
  template_file: cli.File,
  out: cli.File,
  attachments: cli.File?,  // the folder with the files that the template attaches
  key: Text?,              // group the rows by this column of customer numbers
  customers: cli.File?,    // the customer list, whose columns are written customer.NAME
  multiline: List<Text>,   // allow line breaks in this column's cells
  only: List<Text>,        // skip each recipient who has no row that meets one of these conditions
}

Options is cli.Cli {
  table_file as "TABLE",
  template_file as "TEMPLATE",
  out as "OUT",
  attachments as "--attachments FOLDER",
  key as "--key COLUMN",
  customers as "--customers FILE",
  multiline as "--multiline COLUMN",
  only as "--only CONDITION"
}

table Exit  | code: u8 {
  none_held | 0
  some_held | 1
  bad_input | 2
  not_saved | 3
}

data Failure { exit: Exit, message: Text }

fn bad_input(message: Str) -> Failure { Failure { exit: :bad_input, message } }

fn read_text(path: Path) -> Text {
  io.read_text(path) catch e { fail bad_input(e.unquoted()) }
}

// The folder appears whole or not at all, so a run that's cut short leaves no drafts to be sent.
fn save_results(out: Path, job: Job) -> Report {
  claim if succeeds {
    was_added("held-back.csv", result.held_back_csv()) and was_added("rows.csv", result.rows_csv())
  }

  // The lists and the exit code are those of the one merge of this job.
  claim before merge.merge(merged, _) { identical(merged, job) and merge.merge never called }
  claim if succeeds {
    any merge.merge(_, _) returned made { identical(made, result) }
  }

  // Apart from the two lists, the folder only gets drafts that passed their rereading.
  claim before add_file(_, path, bytes) {
    path == "held-back.csv"
      or path == "rows.csv"
      or any drafts.Draft.of_message(_) returned draft { bytes == draft.bytes }
  }

  options = system.TreeOptions {
    max_total_bytes: Size.largest(),
    max_entries: Size.largest(),
    allow_empty_target: true,
  }

  var saved: Report? = none
  file_trees.save_tree_with(out, options, (edit tree) => {
    tree.add_folder("drafts")
    report = merge.merge(job, (name, draft) => {
      claim if succeeds { was_added("drafts/{name}", draft.bytes) }

      add_file(edit tree, "drafts/{name}", draft.bytes)
    })

    add_file(edit tree, "held-back.csv", report.held_back_csv())
    add_file(edit tree, "rows.csv", report.rows_csv())
    saved = report
  })

  saved else panic("a tree is only saved after it has been filled")
}

spec fn was_added(path: Str, bytes: [u8]) -> Bool {
  any add_file(_, added_as, added) returned _ { added_as == path and added == bytes }
}

fn add_file(edit tree: file_trees.TreeWriter, path: Str, bytes: [u8]) {
  claim if succeeds { file_trees.TreeWriter.add_file(name: path) returned _ }

  tree.add_file(path, add => add(bytes))
}

fn read_input(role: InputRole, given: cli.File) -> InputFile {
  InputFile.read(role, given.text(), given.path()) catch e { fail bad_input(e.unquoted()) }
}

fn read_list(options: Options) -> InputFile? {
  given = try options.customers
  if options.key is none {
    fail bad_input("--customers needs --key, to name the column that both files have")
  }

  read_input(:customer_list, given)
}

fn parse_tables(options: Options, table_file: InputFile, list_file: InputFile?) -> Tables {
  // These names are trimmed, as they are in a template.
  key = options.key.map(name => "{unicode.trim(name)}")
  multiline = options.multiline.map(name => "{unicode.trim(name)}")
  Tables.parse(table_file, list_file, key, multiline) catch e { fail bad_input(e.message) }
}

fn parse_only(argument: Str, columns: [Column]) -> Condition {
  // A template has to be UTF-8 too. Other bytes would match no cell, and so skip everyone.
  written =
    system.raw_name_bytes(argument).into_text() else fail bad_input("--only: it isn't UTF-8 text")
  Condition.parse(written, columns) catch e { fail bad_input("--only \"{written}\": {e.message}") }
}

fn read_job(options: Options) -> Job {
  table_file = read_input(:input_table, options.table_file)
  list_file = read_list(options)
  Tables { input, columns, key_column, list } = parse_tables(options, table_file, list_file)

  template_text = read_text(options.template_file.path())
  template = Template.parse(template_text, columns) catch e {
    fail bad_input("{options.template_file.text()}: line {e.line}: {e.message}")
  }

  only = options.only.map(argument => parse_only(argument, columns))
  grouping: Grouping = if key_column is some(column) {
    :by_customer(column, list)
  } else {
    :by_address(template.address_column)
  }

  folder_option = options.attachments else {
    if template.has_attachments() {
      fail bad_input("the template attaches files, so name their folder with --attachments")
    }

    return Job { template, input, grouping, folder: none, only }
  }

  if not template.has_attachments() {
    fail bad_input("--attachments is given, but the template has no Attach: line")
  }

  var inputs: List<InputFile> = [table_file]
  if list_file is some(file) { inputs.push(file) }
  folder = AttachmentFolder.open(folder_option.path(), inputs) catch e {
    fail bad_input(e.unquoted())
  }

  Job { template, input, grouping, folder, only }
}

spec fn is_left_out(given: cli.File, message: Message) -> Bool {
  any io.read_text(path, _) returned text {
    path == given.path() and every file in message.attachments { file.contents != text }
  }
}

fn run(options: Options) -> Report {
  // No draft has an attachment with the bytes that were read as the table or the customer list.
  claim before drafts.Draft.of_message(message) {
    is_left_out(options.table_file, message)
      and if options.customers is some(list) { is_left_out(list, message) }
  }

  job = read_job(options)
  save_results(options.out.path(), job) catch e {
    if e.code == "exists" {
      fail bad_input("{options.out.text()} already exists. Name a new or empty folder")
    }

    fail Failure { exit: :not_saved, message: "couldn't save {options.out.text()}: {e}" }
  }
}

fn main() -> u8 {
  // After a merge, the exit code says whether anyone was held back.
  claim every run(_) returned report {
    result == if any entry in report.entries { entry.outcome is :held(_) } { 1 } else { 0 }
  }

  options = cli.read<Options>("mailmerge", reject_repeats: true) catch e { return cli.report(e) }
  report = run(options) catch failure {
    return io.report(failure.exit.code, "mailmerge: {system.unquoted_line(failure.message)}")
  }

  Console.print(report.summary())
  if report.count(:held) == 0 { Exit.none_held.code } else { Exit.some_held.code }
}

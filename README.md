# Checked Mail Merge

Builds one unsent email draft for each recipient in a table, covering only that recipient's rows and files. Python's email package writes each message and parses it again, and the draft is released only if nothing differs. Nothing is ever sent.

Build it with `stet build`, which needs Python 3.11 or later and a C compiler. Keep the folder main.foreign beside the program. Then:

    $ tmp/main example/orders.csv example/note.txt tmp/january --attachments example/files
    2 drafts (3 rows), 2 recipients held back (2 rows)

The table is a UTF-8 CSV file whose first row names the columns. The output folder has to be new or empty, and gets:

- **drafts/**, with an .eml file for each recipient.
- **held-back.csv**, with each recipient who was held back, their rows and the reasons.
- **rows.csv**, with a line for each row of the table, saying which draft covers it or that it was held back or skipped.

The exit code is 0 if nobody was held back, and 1 if someone was. With 2 (a mistake in the command, the table, the customer list or the template) nothing is saved, and 3 means that saving failed. 101 is a crash. If only the summary is lost, to a full disk or a closed pipe, the folder is saved but the code may be 101 or 141.

Only `--multiline` and `--only` can be repeated. A second `--key`, `--customers` or `--attachments` gives exit code 2, even if the values are the same.

### Stray quotes
Two stray quotes on different lines are valid CSV, and join the rows between them into one cell. So a line break (CR or LF) anywhere in a cell refuses the table, even at the cell's end, or in a column that the template doesn't use. The error gives the column, and the line where the row starts.

For postal addresses and notes, `--multiline COLUMN` allows line breaks in that column. Spell its name as in a template, and repeat the option for more columns. A column's name can never have a line break.

In those columns, the table is still refused if a cell of several lines has an @ in it, and either of these is true:

- One of its lines would be several cells, and one of those is just an address, as in `bob@example.com,Nails`.
- Its first line has enough separators to finish its row, and its last line has enough to start one.

That's a guess, and it can be wrong either way. Rows that are joined in a `--multiline` column go unnoticed if there's no @ between the quotes, or if they're short of cells and none has a bare address beside another cell. Then one row's text can end up in another's draft. A cell that was really meant can be refused too. Reword it, or save the table with another separator.

### Two exports in one file
Every row is read by the first row's column names. So the table is refused if a later row has those names in another order, ignoring capitals and a byte-order mark, even if `--only` would skip that row. The error gives its line. A row that repeats the names in the same order is a row like any other.

**A second export with other names, or with none, isn't noticed.**

## Templates
This is example/note.txt:

    From: Acme Orders <orders@example.com>
    To: {{email}}
    Subject: Your orders, {{name}}
    Attach: {{#if status = shipped}}invoice-{{order}}.txt{{/if}}
    Attach-Shared: terms.txt

    Dear {{name}},

    Here is where your orders stand:

    {{#each}}
    - {{order}}, {{item}}{{#if note}} ({{note}}){{/if}}: {{status}}
    {{/each}}

    {{#any status = late}}
    We're sorry about the delay.
    {{else}}
    Everything is on its way.
    {{/any}}

| Write | For |
|-|-|
| `{{name}}` | A cell. If it's blank, the message is held back. |
| `{{#each}}…{{/each}}` | A section that's repeated for each of the recipient's rows. |
| `{{#if note}}…{{else}}…{{/if}}` | A test that a cell isn't blank, so even "no" and 0 pass. `{{else}}` is optional. |
| `{{#if status = late}}…{{/if}}` | A comparison, which ignores capitals. |
| `{{#any status = late}}…{{/any}}` | Either kind of test, passed by at least one of the recipient's rows, even inside `#each` or a file's name. |
| `{{{{` | Two opening braces. |

A condition makes just one comparison, so one with a second `=` gives exit code 2. **`status = late or overdue` isn't refused, and is compared with that whole text,** as `team = Research and Development` has to be. For either of two values, put a second `#if` in the `{{else}}` part, or repeat `--only`.

Outside `#each`, a value or an `#if` has to come out the same for all of the recipient's rows, or the message is held back.

When a comparison would take its `{{else}}` part, each cell that it compared is required, and a blank one holds the message back. That goes for the subject, the text and both kinds of attachment line, wherever the comparison is reached. An `#any` that some row passes needs nothing of the other rows. With no `{{else}}` part, or an empty one, a blank just doesn't match, so `{{#if gift = yes}}…{{/if}}` suits an optional column.

In a comparison, I, İ, i and ı are all one letter, whatever the language. So `İptal` matches `iptal` and `KAPALI` matches `kapalı`, but `kır` also matches `kir`.

A mistyped value, or one with an invisible character beside it, still takes the `{{else}}` part. With the template above, a customer whose status is "ltae" is told that everything is on its way.

`To:` names the column with the address, by which rows are grouped unless there's a `--key`. `Attach:` is filled in once for each row, and gives the exact name of a file that belongs to that row's recipient, or nothing. `Attach-Shared:` names a file that anyone may get, and can have conditions but no values. Both can be repeated. A message is held back if one of its files is missing, or is also named by another recipient's row.

A row names every file that its `Attach:` lines could spell from its cells, whichever way their conditions go. So the invoice of an order that hasn't shipped is still its customer's, and isn't sent to anyone else. One line's conditions can go at most 256 ways, which is eight of them side by side.

The table is what says whose a file is. If Ann's row has the order number of someone who isn't in the table, she gets that invoice.

The table itself is never attached, even if it was piped in, or is saved again during the run. A message is held back if one of its files has exactly the bytes that were read as the table, or is by then the file at the table's path. **An edited or converted copy isn't noticed.** That includes the original, if you convert it on its way through a pipe.

## Customer numbers and a customer list
    $ tmp/main example/numbered-orders.csv example/delivery.txt tmp/deliveries \
        --key no --customers example/customers.csv --multiline customer.post
    2 drafts (3 rows), 1 recipient held back (1 row)

Here the table has the columns `no`, `order` and `item`, and the list has `no`, `name`, `email` and `post`. C1 and C2 get drafts. C9 is held back, since they aren't in the list. This is example/delivery.txt:

    From: Acme Orders <orders@example.com>
    To: {{customer.email}}
    Subject: Your delivery, {{customer.name}}

    {{#each}}
    - {{order}}, {{item}}
    {{/each}}

    We'll deliver to:
    {{customer.post}}

**`--key COLUMN`** groups the rows by that column, so each customer is one recipient. It works without a list too.

- Numbers are trimmed and then match exactly, so `C1` isn't `c1`, and `007` isn't `7`. Rows with a blank one are held back together.
- All of a customer's rows need the same valid address, ignoring capitals, or the whole customer is held back.
- Customers who share an address get separate drafts, and a file that both of them name goes to neither.
- held-back.csv and rows.csv get a last column, `customer`. Their `recipient` is the address of the customer's first row, or empty if there's none.

**`--customers FILE`** gives the list, and needs `--key`. It's read by the table's rules, with its own separator. Each file needs exactly one column with the key's name.

- The list's column `name` is written `customer.name`, in the template and after `--multiline`. Plain `name` always means the table's.
- A customer who isn't in the list is held back, and so is one who's in it more than once, even if those rows agree. Their rows still own every file that they could spell, by themselves or with any of those rows of the list.
- A row of the list with a blank number, or with no orders, gets no draft, owns no file and is in neither report.
- The list can never be attached, just as the table can't.

There are two limits to what this catches:

- **A wrong address is believed if it's the only one given for a customer,** whether it's in the list or in the table.
- **The check for joined rows in a `--multiline` column sees nothing in a table without addresses,** since it looks for an @. There, two stray quotes in that column can put one customer's order in another's draft.

## Writing to only some recipients
    $ tmp/main example/orders.csv example/note.txt tmp/reminders --attachments example/files \
        --only status=late
    1 draft (2 rows), 0 recipients held back (0 rows), 3 recipients skipped (3 rows)

Only Ann has a late order. Her draft covers both of her rows, also the one that has shipped.

**`--only CONDITION`** chooses each recipient who has at least one row that meets the condition. Repeat it for more conditions, and meeting any one is enough.

- A condition is written and judged as after `#if`, as in `--only note` or `--only "customer.tier = gold"`. A blank status just isn't late, and nor is a mistyped one. A condition that a template would refuse gives exit code 2.
- A customer who isn't in the list exactly once, or has a blank number, meets every condition on the list's columns, and so is held back.
- Everyone who isn't chosen is skipped. They get no draft and aren't checked, so Cy's blank name and Dee's missing invoice don't matter here. They aren't in held-back.csv, and their rows have the status `skipped` in rows.csv.
- Skipping never makes the exit code 1. If nobody is chosen, the folder is saved with no drafts.
- A skipped recipient's files are still theirs. If a chosen recipient's message would have one of them, it's held back.

## What's proved
The proofs start from the template and the options as the program understood them, and don't show that a run finishes without a crash. Several of the rules depend on whether a cell is blank, and on whether a row meets a condition. Both of those are only tested.

- **Reading.** If a table or a customer list is accepted, each CSV record after the first becomes one row, in order, with its own cells. There's no line break in a column's name, or in a cell outside the `--multiline` columns. Inside those, noticing rows that stray quotes have joined is only tested, and has the limits above. No row is the column names in another order, though which spellings count as one name is only tested. Choosing the separator and trimming the cells are only tested too.
- **Rows.** A message is addressed to its recipient. Its subject and text are the template's, word for word, filled from all of that recipient's rows and no others.
- **Customers.** With `--key`, the recipient in all of these rules is a customer: the rows that have exactly the same number. A message is only written if that number isn't blank, and all of the rows have the same address, ignoring capitals. With a list, the customer also has to have exactly one row there, and the message uses no other row of the list. If `To:` is from the list, the message goes to just the address in that row.
- **Attachments.** A message has each file that the template attaches for its rows, once, and no other. Each has the bytes that were read under its name.
- **Other people's files.** A message never has a file that another recipient's row names, even if that recipient is held back or skipped. A row names every file that its `Attach:` lines could spell, whichever way their conditions go, and with any of that customer's rows in the list. This goes by names alone, so a copy or a hard link under another name isn't noticed. Which spellings count as one name is only tested.
- **Files that are never attached.** No draft has an attachment with exactly the bytes that were read as the table or the customer list. Each file is also checked before and after it's read. It has to be a plain file, not a folder or a symbolic link, and not the file on disk that the table or the list was read from, or that's found at either's path. That this catches a table that's saved again at any moment of the run is only tested, with one save in a run.
- **Missing values.** No message is written if its subject, its text or the name of one of its files needs a blank cell, or a value on which its rows disagree. That includes a blank cell that would choose a comparison's `{{else}}` part, unless that part is empty.
- **Conditions.** A condition with more than one `=` is never accepted. That each `#if`, `#any` and `--only` goes through this check is only tested.
- **Skipping.** With `--only`, a recipient is skipped exactly when none of their rows meets any of the conditions. Without it, nobody is. A condition on the list's columns is judged by the customer's one row there. It counts as met if their number is blank, or isn't in the list exactly once. No draft is made, or even tried, for a skipped recipient.
- **Accounting.** The report has exactly one line for each row, and no others. The line gives the row's recipient, and either names the draft that was saved for them, or says truly that they were held back or skipped. Each recipient has just one of those outcomes, and at most one draft. Every saved draft is in the report, and no two have the same name. A recipient who's held back is listed with all of their rows, and at least one reason. After a merge, the exit code is 1 if anyone was held back, and otherwise 0. That the reasons are right and complete is only tested, and so is writing the report out as rows.csv, held-back.csv and the summary.
- **Nobody is held back without cause.** These are the only causes:
  - Their customer number is blank, or isn't in the list exactly once.
  - Their address is bad, or differs between their rows.
  - A value is missing, or their rows disagree on it.
  - The subject or a file's name would have a control character.
  - A file is also named by someone else's row, or is missing, unreadable or not allowed.
  - Python fails, or the draft reads back differently.

  Which addresses and characters are bad is only tested, and so is that Python writes a sound message correctly.
- **Headers.** No address, subject or file name is passed to Python with a line break in it, which could start another header.
- **Saving.** Files are only written as part of the new folder, which is never allowed to replace a full one. It gets rows.csv, held-back.csv and each draft under its name, and every draft in it has passed the check below. The last steps, which hand those bytes over and write them to disk, are only tested.

## What's checked on every run
Nothing is proved about the Python. Each draft's bytes are parsed again, and compared with the intended message. It's proved that no draft skips this check, and that one passes exactly when the parser finds no defect, and finds the intended sender, addressee, subject, text, list of headers, and attachments' names and bytes. An attachment's media type isn't compared. That the parser reports what's really in the bytes is tested on deliberately damaged drafts.

It's also checked on every run that the rows' numbers rise, so that each one names a single row.

## What's only tested
Besides the limits above: parsing the template, its sender's name and the conditions after `--only`, that sound tables and templates are accepted, that a repeated option is refused, which column of which file a name means, and that the command uses the files, the folder, the `--key` and `--multiline` columns and the `--only` conditions that it was given. Whole merges and their two lists are compared with models on generated tables, by address and by customer number, with and without a list, and with and without `--only`. Stray quotes and separators are tried in many combinations on small tables, and so are awkward senders and addresses. Simulated kills, power cuts, disk failures and simultaneous runs test that the output folder appears whole or not at all. Two scripts audit large runs without the email package, one of them with a list of 100,000 customers. A third compares a large run with `--only` to one on a table of just the chosen rows.

A table of 402,000 rows and 20,000 recipients, each with an attachment, takes two or three minutes and 270 MB. A list of 100,000 customers adds a second or two.

With `--only` choosing 100 of those recipients, a run takes about three seconds. A skipped row is only read, tested and listed, and its files' names are spelled out to find whose they are. That last part doubles with each condition that's side by side on an `Attach:` line, so the most that are allowed take half a minute on such a table.

A number that has many rows in both files, such as 0 for guests, costs more if one `Attach:` line has a column from each, and both vary. Each pair of rows then owns another name, so 1,000 rows in each file take 240 MB, and 2,000 take nearly 1 GB. Such a customer is held back or skipped anyway, and costs the same either way.

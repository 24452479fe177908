# Checked Mail Merge

This command is for someone in an office who has to send each customer a note about just that customer's orders. From a table and a template, it builds one email draft for each recipient, with only that recipient's rows and files. If something is missing or in doubt, it holds that recipient back and says why. Python's email package writes each message and parses it again, and the draft is released only if nothing differs. Nothing is ever sent.

## Making drafts
Build the program with `stet build`, which needs Python 3.11 or later and a C compiler. That writes tmp/main and the folder tmp/main.foreign, which have to stay side by side.

The table is a UTF-8 CSV file whose first row names the columns. This is example/orders.csv:

    email,name,order,item,status,note
    ann@example.com,Ann Müller,1001,Fountain pen,shipped,engraved
    bob@example.com,Bob Stone,1002,Blue ink,shipped,
    ann@example.com,Ann Müller,1003,Notebook,late,
    cy@example.com,,1004,Stapler,shipped,
    dee@example.com,Dee Park,1005,Desk lamp,shipped,

The template has header lines, a blank line and the text. This is example/note.txt:

    From: Acme Orders <orders@example.com>
    To: {{email}}
    Subject: Your orders, {{name}}
    Attach: {{#if status = shipped}}invoice-{{order}}.txt{{/if}}
    Attach-Shared: terms.txt

    Dear {{name}},

    Here is where your orders stand:

    {{#each}}
    - {{order}}, {{item}}{{#if note}} ({{note}}){{/if}}: {{status}}
    {{/each}}

    {{#any status = late}}
    We're sorry about the delay.
    {{else}}
    Everything is on its way.
    {{/any}}

From the top of the project, give the command the table, the template, a new or empty folder for the output, and the folder that has the attachments:

    $ tmp/main example/orders.csv example/note.txt tmp/january --attachments example/files
    2 drafts (3 rows), 2 recipients held back (2 rows)

Ann and Bob get drafts. Cy is held back because the name is blank, and Dee because invoice-1005.txt isn't in example/files. The output folder has three things in it:

- **drafts/** has an .eml file for each recipient who gets a draft.
- **held-back.csv** lists each recipient who was held back, with their rows and the reasons.
- **rows.csv** has a line for each row of the table, which says what draft covers it, or that it was held back or skipped.

The exit code is 0 if nobody was held back, and 1 if someone was. It's 2 for a mistake in the command, the table, the customer list or the template, and then nothing is saved. It's 3 if saving failed, and 101 after a crash. If only the summary is lost, to a full disk or a closed pipe, the folder is saved but the code may be 101 or 141.

The sections below give the other options. Only `--multiline` and `--only` can be repeated. A second `--key`, `--customers` or `--attachments` gives exit code 2, even if the values are the same.

Read [Limits](#limits) before you rely on the drafts, since some mistakes in a table go unnoticed.

## Templates
`To:` names the column with the address, by which rows are grouped unless there's a `--key`. The subject, the text and the names of files can have these tags:

| Tag | What it does |
|-|-|
| `{{name}}` | It puts in a cell. If that's blank, the message is held back. |
| `{{#each}}…{{/each}}` | It repeats a section for each of the recipient's rows. |
| `{{#if note}}…{{else}}…{{/if}}` | It tests that a cell isn't blank, so even "no" and 0 pass. `{{else}}` is optional. |
| `{{#if status = late}}…{{/if}}` | It compares a cell with some text, ignoring capitals. |
| `{{#any status = late}}…{{/any}}` | It makes either kind of test, and passes if at least one of the recipient's rows does, even inside `#each` or a file's name. |
| `{{{{` | It puts in two opening braces. |

Outside `#each`, a value or an `#if` has to come out the same for all of the recipient's rows, or the message is held back.

When a comparison would take its `{{else}}` part, each cell that it compared is required, and a blank one holds the message back. That goes for the subject, the text and both kinds of attachment line, wherever the comparison is reached. An `#any` that some row passes needs nothing of the other rows. With no `{{else}}` part, or an empty one, a blank just doesn't match, so `{{#if gift = yes}}…{{/if}}` suits an optional column.

A condition makes just one comparison, so one with a second `=` gives exit code 2. To test for either of two values, put a second `#if` in the `{{else}}` part.

In a comparison, I, İ, i and ı are all one letter, whatever the language. So `İptal` matches `iptal` and `KAPALI` matches `kapalı`, but `kır` also matches `kir`.

## Attachments
`Attach:` gives the exact name of a file that belongs to a row's recipient, or nothing. `Attach-Shared:` names a file that anyone may get, and can have conditions but no values. Both are filled in once for each row, and both can be repeated.

A message is held back if one of its files is missing, or is also named by another recipient's row. A row names every file that its `Attach:` lines could spell from its cells, whichever way their conditions go. So the invoice of an order that hasn't shipped is still its customer's, and isn't sent to anyone else.

The table itself is never attached, even if it was piped in, or is saved again during the run. A message is held back if one of its files has exactly the bytes that were read as the table, or is by then the file at the table's path.

## Customer numbers and a customer list
Rows can be grouped by customer number, and the addresses can come from a second CSV file:

    $ tmp/main example/numbered-orders.csv example/delivery.txt tmp/deliveries \
        --key no --customers example/customers.csv --multiline customer.post
    2 drafts (3 rows), 1 recipient held back (1 row)

Here the table has the columns `no`, `order` and `item`, and the list has `no`, `name`, `email` and `post`. C1 and C2 get drafts. C9 is held back, since they aren't in the list. This is example/delivery.txt:

    From: Acme Orders <orders@example.com>
    To: {{customer.email}}
    Subject: Your delivery, {{customer.name}}

    {{#each}}
    - {{order}}, {{item}}
    {{/each}}

    We'll deliver to:
    {{customer.post}}

**`--key COLUMN`** groups the rows by that column, so each customer is one recipient. It works without a list too.

- Numbers are trimmed and then match exactly, so `C1` isn't `c1`, and `007` isn't `7`. Rows with a blank one are held back together.
- All of a customer's rows need the same valid address, ignoring capitals, or the whole customer is held back.
- Customers who share an address get separate drafts, and a file that both of them name goes to neither.
- held-back.csv and rows.csv get a last column, `customer`. Their `recipient` is the address of the customer's first row, or empty if there's none.

**`--customers FILE`** gives the list, and needs `--key`. It's read by the table's rules, with its own separator. Each file needs exactly one column with the key's name.

- The list's column `name` is written `customer.name`, in the template and after `--multiline`. Plain `name` always means the table's.
- A customer who isn't in the list is held back, and so is one who's in it more than once, even if those rows agree. Their rows still own every file that they could spell, by themselves or with any of those rows of the list.
- A row of the list with a blank number, or with no orders, gets no draft, owns no file and is in neither report.
- The list can never be attached, just as the table can't.

## Writing to only some recipients
This writes only to those who have a late order:

    $ tmp/main example/orders.csv example/note.txt tmp/reminders --attachments example/files \
        --only status=late
    1 draft (2 rows), 0 recipients held back (0 rows), 3 recipients skipped (3 rows)

Only Ann has a late order. Her draft covers both of her rows, also the one that has shipped.

**`--only CONDITION`** chooses each recipient who has at least one row that meets the condition. Repeat it for more conditions, and meeting any one is enough.

- A condition is written and judged as after `#if`, as in `--only note` or `--only "customer.tier = gold"`. A blank status just isn't late, and nor is a mistyped one. A condition that a template would refuse gives exit code 2.
- `--only note=` compares the cell with nothing, so it chooses each recipient who has a row with a blank note.
- A customer who isn't in the list exactly once, or has a blank number, meets every condition on the list's columns, and so is held back.
- Everyone who isn't chosen is skipped. They get no draft and aren't checked, so Cy's blank name and Dee's missing invoice don't matter here. They aren't in held-back.csv, and their rows have the status `skipped` in rows.csv.
- Skipping never makes the exit code 1. If nobody is chosen, the folder is saved with no drafts.
- A skipped recipient's files are still theirs. If a chosen recipient's message would have one of them, it's held back.

## Tables that are refused
### Stray quotes
Two stray quotes on different lines are valid CSV, and join the rows between them into one cell. So a line break (CR or LF) anywhere in a cell refuses the table, even at the cell's end, or in a column that the template doesn't use. The error gives the column, and the line where the row starts.

For postal addresses and notes, `--multiline COLUMN` allows line breaks in that column. Spell its name as in a template, and repeat the option for more columns. A column's name can never have a line break.

In those columns, the table is still refused if a cell of several lines has an @ in it, and either of these is true:

- One of its lines would be several cells, and one of those is just an address, as in `bob@example.com,Nails`.
- Its first line has enough separators to finish its row, and its last line has enough to start one.

### Two exports in one file
Every row is read by the first row's column names. So the table is refused if a later row has those names in another order, ignoring capitals and a byte-order mark, even if `--only` would skip that row. The error gives its line. A row that repeats the names in the same order is a row like any other.

## Limits
### Reading the table
- **The check for joined rows in a `--multiline` column is a guess,** and it can be wrong either way. Joined rows go unnoticed if there's no @ between the quotes, or if they're short of cells and none has a bare address beside another cell. So it sees nothing in a table without addresses. Two stray quotes can then put one customer's order in another's draft. A cell that was really meant can be refused too. Reword it, or save the table with another separator.
- A second export with other column names, or with none, isn't noticed.
- A wrong address is believed if it's the only one given for a customer, whether it's in the list or in the table.
- An invisible character in a customer number makes another number. Without a list, that customer can get two drafts, each with some of their rows.
- A spreadsheet's error, such as `#N/A`, is a value like any other, and goes into the draft.

### Conditions
- **`status = late or overdue` isn't refused, and is compared with that whole text,** as `team = Research and Development` has to be.
- A mistyped value, or one with an invisible character beside it, takes the `{{else}}` part. With example/note.txt, a customer whose status is "ltae" is told that everything is on its way.
- Amounts are compared as text, so `due = 0` doesn't match `0.00`.

### Files
- **The table is what says whose a file is.** If Ann's row has the order number of someone who isn't in the table, she gets that invoice.
- A row owns no file if a part of that file's name is blank. With `Attach: {{year}}-{{order}}.pdf`, Bob's row doesn't protect his invoice if its year is blank, and another row that names it gets it.
- `Attach-Shared:` is filled in for each row. With `{{#if country = DE}}agb.txt{{else}}terms.txt{{/if}}`, a recipient whose rows disagree gets both files, and isn't held back.
- An edited or converted copy of the table or the list isn't noticed, and can be attached. That includes the original, if you convert it on its way through a pipe.
- A draft with an empty attachment is released.
- A text attachment is given no character set, so a mail program may show its accented letters wrongly.
- A draft's size has no limit, so one can be too large to mail.
- The conditions on one `Attach:` line can go at most 256 ways, which is eight of them side by side.

### Time and memory
A table of 402,000 rows and 20,000 recipients, each with an attachment, takes two or three minutes and 270 MB. With `--only` choosing 100 of those recipients, a run takes about three seconds. A list of 100,000 customers usually adds a second or two. These things cost more:

- On 400,000 rows, thousands of `--only` conditions take minutes.
- The files' names are spelled out for every row, even a skipped one, to find whose they are. That work doubles with each condition that's side by side on an `Attach:` line. On 400,000 rows, four such conditions take 1 GB, and the eight that are allowed take half a minute or more, and up to 13 GB.
- A list adds more time if there are many `Attach:` lines. With twelve lines and 400,000 rows, it adds half a minute.
- A number that has many rows in both files, such as 0 for guests, costs more if one `Attach:` line has a column from each, and both vary. Each pair of rows then owns another name, so 1,000 rows in each file take 240 MB, and 2,000 take nearly 1 GB. Such a customer is held back or skipped anyway, and costs the same either way.
- A subject has no limit, but one of a megabyte takes half a minute to write and reread.

## What's proved
The proofs start from the template and the options as the program understood them, and don't show that a run finishes without a crash. Several of the rules depend on whether a cell is blank, and on whether a row meets a condition. Both of those are only tested.

- **Reading.** If a table or a customer list is accepted, each CSV record after the first becomes one row, in order, with its own cells. There's no line break in a column's name, or in a cell outside the `--multiline` columns. Inside those, noticing rows that stray quotes have joined is only tested, and has the limits that are given above. No row is the column names in another order, though which spellings count as one name is only tested. Choosing the separator and trimming the cells are only tested too.
- **Rows.** A message is addressed to its recipient. Its subject and text are the template's, word for word, filled from all of that recipient's rows and no others.
- **Customers.** With `--key`, the recipient in all of these rules is a customer: the rows that have exactly the same number. A message is only written if that number isn't blank, and all of the rows have the same address, ignoring capitals. With a list, the customer also has to have exactly one row there, and the message uses no other row of the list. If `To:` is from the list, the message goes to just the address in that row.
- **Attachments.** A message has each file that the template attaches for its rows, once, and no other. Each has the bytes that were read under its name.
- **Other people's files.** A message never has a file that another recipient's row names, even if that recipient is held back or skipped. A row names every file that its `Attach:` lines could spell, whichever way their conditions go, and with any of that customer's rows in the list. This goes by names alone, so a copy or a hard link under another name isn't noticed. Which spellings count as one name is only tested.
- **Files that are never attached.** No draft has an attachment with exactly the bytes that were read as the table or the customer list. Each file is also checked before and after it's read. It has to be a plain file, not a folder or a symbolic link, and not the file on disk that the table or the list was read from, or that's found at either's path. That this catches a table that's saved again at any moment of the run is only tested, with one save in a run.
- **Missing values.** No message is written if its subject, its text or the name of one of its files needs a blank cell, or a value on which its rows disagree. That includes a blank cell that would choose a comparison's `{{else}}` part, unless that part is empty.
- **Conditions.** A condition with more than one `=` is never accepted. That each `#if`, `#any` and `--only` goes through this check is only tested.
- **Skipping.** With `--only`, a recipient is skipped exactly when none of their rows meets any of the conditions. Without it, nobody is. A condition on the list's columns is judged by the customer's one row there. It counts as met if their number is blank, or isn't in the list exactly once. No draft is made, or even tried, for a skipped recipient.
- **Accounting.** The report has exactly one line for each row, and no others. The line gives the row's recipient, and either names the draft that was saved for them, or says truly that they were held back or skipped. Each recipient has just one of those outcomes, and at most one draft. Every saved draft is in the report, and no two have the same name. A recipient who's held back is listed with all of their rows, and at least one reason. After a merge, the exit code is 1 if anyone was held back, and otherwise 0. That the reasons are right and complete is only tested, and so is writing the report out as rows.csv, held-back.csv and the summary.
- **Nobody is held back without cause.** These are the only causes:
  - Their customer number is blank, or isn't in the list exactly once.
  - Their address is bad, or differs between their rows.
  - A value is missing, or their rows disagree on it.
  - The subject or a file's name would have a control character.
  - A file is also named by someone else's row, or is missing, unreadable or not allowed.
  - Python fails, or the draft reads back differently.

  Which addresses and characters are bad is only tested, and so is that Python writes a sound message correctly.
- **Headers.** No address, subject or file name is passed to Python with a line break in it, which could start another header.
- **Saving.** Files are only written as part of the new folder, which is never allowed to replace a full one. It gets rows.csv, held-back.csv and each draft under its name, and every draft in it has passed the check below. The last steps, which hand those bytes over and write them to disk, are only tested.

## What's checked on every run
Nothing is proved about the Python. Each draft's bytes are parsed again, and compared with the intended message. It's proved that no draft skips this check, and that one passes exactly when the parser finds no defect, and finds the intended sender, addressee, subject, text, list of headers, and attachments' names and bytes. An attachment's media type isn't compared. That the parser reports what's really in the bytes is tested on deliberately damaged drafts.

It's also checked on every run that the rows' numbers rise, so that each one names a single row.

## What's only tested
Besides the jobs that are named above, these are only tested:

- The template, its sender's name and the conditions after `--only` are parsed correctly, and a name means the right column of the right file.
- Sound tables and templates are accepted, and a repeated option is refused.
- The command uses the files, the folder, the `--key` and `--multiline` columns and the `--only` conditions that it was given.
- The output folder appears whole or not at all. That's tried with simulated kills, power cuts, disk failures and simultaneous runs.

Whole merges and their two lists are compared with models on generated tables, by address and by customer number, with and without a list, and with and without `--only`. Stray quotes and separators are tried in many combinations on small tables, and so are awkward senders and addresses. Two scripts audit large runs without the email package, one of them with a list of 100,000 customers. A third compares a large run with `--only` to one on a table of just the chosen rows.

To check all of this, run `stet prove --thorough` and then `stet test --thorough --scripts`. Each module's tests are beside it in src/, the tests of the whole command are in src/main.tests and src/end_to_end/, and the scripts are in test/.

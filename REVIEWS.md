# Reviews

## 2027-01-07, of commit 296c043

### What I tried
- 4,000 random merges against a model written for this review, by address, by `--key` and with a list, with and without `--only`, and with nested sections, attachments and all four separators. None differed.
- Odd conditions, addresses, senders, subjects, texts and file names. Stray quotes, and files that were cut short or in another encoding.
- Inputs that were linked, piped, or replaced during a run, and the program's own output as its input.
- An output folder that was full or a link, two runs at once, signals, and Python killed in a run. None left a partial output folder.
- 400,000 rows for one recipient or for 400,000, 16,000 columns, 5,000 files in one draft, and a file of 300 MB.

### Bugs, worst first
Each template below starts with `From: s@x.test`, `Subject: Hi` and the `To:` line for the address column.

**1. The table or the customer list can be attached, if it's piped in or saved again during the run.** It takes a row that names that file, in the attachments folder.

- Input: t.csv has `no,item` and `C1,c.csv`. c.csv has `no,email`, `C1,a@x.test` and `C2,b@x.test`. The template has `Attach: {{item}}`. The list is converted on the way in:

      tmp/main t.csv n.txt out --key no --attachments . --customers <(iconv -f latin1 -t utf8 c.csv)

- Right: C1 is held back. README.md says "The list can never be attached, just as the table can't", and the file has other customers' rows (rules 1 and 10).
- Seen: exit code 0, and C1's draft has the whole list. The table is attached in the same way after `cat t.csv | tmp/main /dev/stdin …`.
- It also happens with no pipe. A table has 1,000 recipients with a file each, and then `z@x.test,t.csv`. Left alone, that last row is held back. With `cp t.csv x; mv x t.csv` a second into the run, which is how many editors save, z's draft has the whole table and nobody is held back.

**2. A comparison doesn't ignore the Turkish capital İ.**

- Input: the rows `ann@x.test,İptal` and `bob@x.test,iptal` under `email,durum`, and the text `{{#if durum = iptal}}Cancelled{{else}}On its way{{/if}}`.
- Right: both are told "Cancelled". It's one word, and README.md says that a comparison ignores capitals, with no exception.
- Seen: exit code 0, and Ann is told "On its way". Likewise, `--only durum=gecikti` skips a recipient whose cell is `GECİKTİ`.

**3. With many `--only` conditions, skipping recipients takes longer than writing to them.**

- Input: 400,000 rows for the customers C0 to C19999, 20 each, and a list of them, with no attachments. A script chooses a fifth by number, with `--only=no=C0` up to `--only=no=C3999`.
- Right: about 20 seconds, which is what it takes to choose the same 4,000 by one column. The ticket says that skipped recipients "should cost next to no time", and sets no limit on conditions.
- Seen: 145 seconds, where writing to all 20,000 takes 99. Choosing 1,000 by name, as in `--only "customer.name=Müller GmbH 7"`, takes 120 seconds. Both give the right counts.

### For the owner to decide
I saw each of these. They may be deliberate, but could hurt a user. I left out the two limits that you've accepted: joined rows in a `--multiline` column, and the memory for a guests' number.

- **Conditions on an `Attach:` line can take 13 GB.** README.md gives only their time. With 400,000 different order numbers, `Attach: {{order}}{{#if note}}-a{{/if}}{{#if note}}-b{{/if}}….txt` takes 1 GB with four conditions. With the eight that are allowed it takes 13 GB and 45 seconds, even when `--only` chooses one recipient.
- **"or" and "and" are taken as part of the text to compare.** `{{#if status = late or status = overdue}}Please pay{{else}}All paid{{/if}}` tells a late customer "All paid". After `--only`, that condition or `status=late,overdue` skips everyone, with exit code 0.
- **A cell that only looks right is skipped.** `--only status=late` skips a `late` with a zero-width space after it, and `--only "status=very late"` skips one written with a no-break space. Nothing warns of it.
- **A customer with no orders owns no file.** With `Attach: {{customer.doc}}`, if the list gives C1 and C2 the same file and only C1 has orders, C1 gets it. So deleting C2's orders releases a file that `--only` would have held back.
- **A file that's cut short in its last cell is believed.** A list that ends in `C1,ann@example.co`, with no line ending, gets a draft to that address.
- **A row with a mistyped address doesn't hold back its owner's draft.** Without `--key`, Ann's draft is released without her row for `ann@x`. With `--only`, that row may be skipped, so nothing points to it.
- **A hard link counts as another file.** If one recipient's row names a hard link to another's file, both get it.
- **`Attach-Shared:` is filled in for each row,** which README.md says only of `Attach:`. With `{{#if country = DE}}agb.txt{{else}}terms.txt{{/if}}`, a recipient whose rows disagree gets both files, and isn't held back.

## 2027-01-07, second review, of commit f56756f

The code hasn't changed since the review above, so its bugs and gaps are still open, and aren't repeated here.

### What I tried
- 5,000 random subjects, 5,000 texts and 5,000 file names, made of quotes, encoded words, boundaries and odd characters. I read each draft back with Python's older parser, which the program doesn't use. None differed or was held back.
- Two exports in one file, repeated rows, repeated options, slips in tags and conditions, tags in a cell, and an email as an attachment.
- The program's surroundings: no environment, another Python path, an email.py in the working folder, closed streams, few file handles, a limit on file size, and a link in place of the hidden folder. None left a partial output folder.
- Attachments that were empty, were rewritten during the run, or had names that aren't UTF-8.
- Time and memory: many `Attach:` lines with and without a list, large shared files, 200,000 files in the folder, conditions nested 30,000 deep, and long subjects.

### Bugs
I found one, of speed. Each template here starts with `From: s@x.test`, a subject and the `To:` line for the address column.

**1. With many `Attach:` lines, a customer list turns seconds into minutes, even for recipients who are skipped.**

- Input: t.csv has `no,email,order,kind`, and 400,000 rows with different order numbers for the customers C0 to C19999, 20 each. The first 100 rows, of 100 customers, have the kind `k0`, and their files are in f. c.csv has `no,name`, and each customer once. The template uses no column of the list. It has a line for each kind of document, from `k0` up:

      Attach: {{#if kind = k0}}k0-{{order}}.pdf{{/if}}

      tmp/main t.csv n.txt out --attachments f --key no --only kind=k0 --customers c.csv

- Right: about the time that it takes without `--customers`, which saves the same bytes. README.md says that a list five times as long "adds a second or two", and the ticket says that skipped recipients "should cost next to no time". No line has conditions side by side, and no number is in the list twice. The error for too many conditions itself advises "several Attach: lines".
- Seen: the right drafts, in these times. Lines with no conditions do it too: ten took 21 seconds with the list, and 3 without.

  | `Attach:` lines | Without the list | With it |
  |-|-|-|
  | 1 | 2 s | 2 s |
  | 6 | 3 s | 12 s |
  | 12 | 5 s | 38 s |
  | 24 | 10 s | 139 s |

### For the owner to decide
I saw each of these. They may be deliberate, but could hurt a user. The likeliest to do harm come first.

- **Two exports in one file are read by the first one's column names.** A list has `no,email,agent`, and further down `no,agent,email` and `C2,rep@y.test,bob@x.test`. C2's draft goes to the agent, with exit code 0, since the second row of names is ignored as a customer with no orders. In the table, `--only` can skip such a row just as quietly.
- **A row owns no file if part of the file's name is missing.** With `Attach: {{year}}-{{order}}.pdf`, Bob's row has order 7 and a blank year, and Ann's has 7 by mistake. Bob is held back, and Ann gets his invoice. The same goes for `{{customer.region}}-{{order}}.pdf` if Bob isn't in the list.
- **A second `--key` or `--attachments` silently replaces the first,** and so does a second `--customers`, though `--only` and `--multiline` add up. With `--key branch --key no`, and a list that has only the north's customer 1, her draft also gets the row of the south's customer 1, with exit code 0.
- **An empty or half-written attachment is released.** An invoice of 0 bytes is attached with exit code 0. So were the first three bytes of one that was being written again during the run.
- **Amounts are compared as text.** `{{#if due = 0}}Paid{{else}}Please pay{{/if}}` asks a customer whose cell is `0.00` to pay. `due => 100` is accepted as a comparison with the text "> 100", and so 500 takes the else part.
- **A spreadsheet's error counts as a value.** The `#N/A` of a failed lookup goes into the draft, and so does `NULL`.
- **An invisible character in a customer number makes another customer.** With `--key` and no list, `C1` and `C1` with a zero-width space get two drafts to one address. One said "All paid", and the other had the late order.
- **Some slips in a template go out as text.** `Dear {name}},` is released as written. So is an `Attach:` line that a blank line has cut off from another, and its file is left out. If conditions leave the subject and the text both empty, that draft is released too.
- **A text attachment is given no character set,** which in mail means ASCII. Its bytes are right, but Python's email package shows the ü, ß and € of a UTF-8 invoice as replacement marks. I had no mail program to try.
- **A long subject can take 9 GB.** NOTES.md gives only its time. `Subject: Orders {{#each}}{{order}} {{/each}}` takes 450 MB for a recipient with 30,000 rows, 1.7 GB with 60,000, and 9 GB with 143,000, which is a megabyte.
- **A draft has no limit on its size.** One with 300 files of 1 MB is released, though it's far too large to mail, and takes 3.8 GB to make.
- **An empty folder can't be named as `.`** for the output. That gives exit code 3 and "the path or the operation is invalid". Its full path works.

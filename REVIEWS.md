# Reviews

## 2027-01-07, of commit 296c043

### What I tried
- 4,000 random merges against a model written for this review, by address, by `--key` and with a list, with and without `--only`, and with nested sections, attachments and all four separators. None differed.
- Odd conditions, addresses, senders, subjects, texts and file names. Stray quotes, and files that were cut short or in another encoding.
- Inputs that were linked, piped, or replaced during a run, and the program's own output as its input.
- An output folder that was full or a link, two runs at once, signals, and Python killed in a run. None left a partial output folder.
- 400,000 rows for one recipient or for 400,000, 16,000 columns, 5,000 files in one draft, and a file of 300 MB.

### Bugs, worst first
Each template below starts with `From: s@x.test`, `Subject: Hi` and the `To:` line for the address column.

**1. The table or the customer list can be attached, if it's piped in or saved again during the run.** It takes a row that names that file, in the attachments folder.

- Input: t.csv has `no,item` and `C1,c.csv`. c.csv has `no,email`, `C1,a@x.test` and `C2,b@x.test`. The template has `Attach: {{item}}`. The list is converted on the way in:

      tmp/main t.csv n.txt out --key no --attachments . --customers <(iconv -f latin1 -t utf8 c.csv)

- Right: C1 is held back. README.md says "The list can never be attached, just as the table can't", and the file has other customers' rows (rules 1 and 10).
- Seen: exit code 0, and C1's draft has the whole list. The table is attached in the same way after `cat t.csv | tmp/main /dev/stdin …`.
- It also happens with no pipe. A table has 1,000 recipients with a file each, and then `z@x.test,t.csv`. Left alone, that last row is held back. With `cp t.csv x; mv x t.csv` a second into the run, which is how many editors save, z's draft has the whole table and nobody is held back.

**2. A comparison doesn't ignore the Turkish capital İ.**

- Input: the rows `ann@x.test,İptal` and `bob@x.test,iptal` under `email,durum`, and the text `{{#if durum = iptal}}Cancelled{{else}}On its way{{/if}}`.
- Right: both are told "Cancelled". It's one word, and README.md says that a comparison ignores capitals, with no exception.
- Seen: exit code 0, and Ann is told "On its way". Likewise, `--only durum=gecikti` skips a recipient whose cell is `GECİKTİ`.

**3. With many `--only` conditions, skipping recipients takes longer than writing to them.**

- Input: 400,000 rows for the customers C0 to C19999, 20 each, and a list of them, with no attachments. A script chooses a fifth by number, with `--only=no=C0` up to `--only=no=C3999`.
- Right: about 20 seconds, which is what it takes to choose the same 4,000 by one column. The ticket says that skipped recipients "should cost next to no time", and sets no limit on conditions.
- Seen: 145 seconds, where writing to all 20,000 takes 99. Choosing 1,000 by name, as in `--only "customer.name=Müller GmbH 7"`, takes 120 seconds. Both give the right counts.

### For the owner to decide
I saw each of these. They may be deliberate, but could hurt a user. I left out the two limits that you've accepted: joined rows in a `--multiline` column, and the memory for a guests' number.

- **Conditions on an `Attach:` line can take 13 GB.** README.md gives only their time. With 400,000 different order numbers, `Attach: {{order}}{{#if note}}-a{{/if}}{{#if note}}-b{{/if}}….txt` takes 1 GB with four conditions. With the eight that are allowed it takes 13 GB and 45 seconds, even when `--only` chooses one recipient.
- **"or" and "and" are taken as part of the text to compare.** `{{#if status = late or status = overdue}}Please pay{{else}}All paid{{/if}}` tells a late customer "All paid". After `--only`, that condition or `status=late,overdue` skips everyone, with exit code 0.
- **A cell that only looks right is skipped.** `--only status=late` skips a `late` with a zero-width space after it, and `--only "status=very late"` skips one written with a no-break space. Nothing warns of it.
- **A customer with no orders owns no file.** With `Attach: {{customer.doc}}`, if the list gives C1 and C2 the same file and only C1 has orders, C1 gets it. So deleting C2's orders releases a file that `--only` would have held back.
- **A file that's cut short in its last cell is believed.** A list that ends in `C1,ann@example.co`, with no line ending, gets a draft to that address.
- **A row with a mistyped address doesn't hold back its owner's draft.** Without `--key`, Ann's draft is released without her row for `ann@x`. With `--only`, that row may be skipped, so nothing points to it.
- **A hard link counts as another file.** If one recipient's row names a hard link to another's file, both get it.
- **`Attach-Shared:` is filled in for each row,** which README.md says only of `Attach:`. With `{{#if country = DE}}agb.txt{{else}}terms.txt{{/if}}`, a recipient whose rows disagree gets both files, and isn't held back.

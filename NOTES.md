# Notes

## Open questions
None.

## Rules that must always hold
A recipient is an address, or with `--key` a customer.

1. A draft covers all of one recipient's rows, and has no row, list cell or file of any other recipient.
2. No draft has an attachment with the same bytes as the table or the customer list.
3. With `To:` from the customer list, a draft goes only to the address in that customer's one row there.
4. A missing required value holds back that recipient's whole message. So a blank cell never chooses what a comparison's `{{else}}` says or attaches.
5. Every row of the table is accounted for exactly once, as drafted, as held back with a reason, or with `--only` as skipped.
6. With `--only`, a recipient is skipped exactly when none of their rows meets any of the conditions, and then never gets a draft. A customer who isn't in the list exactly once, or has a blank number, meets every condition on the list's columns.
7. No cell can add a mail header, or a second addressee.
8. A draft is released only after it has been parsed again and found to say what was meant.
9. The output folder appears whole or not at all, and never replaces or mixes with earlier drafts.
10. Without `--multiline`, no accepted table has a row, or column names, made from more than one line.
11. No accepted table or list has a row that is its column names in another order.
12. No option that the user gives is silently dropped.

In a `--multiline` column, rules 1 and 5 rest on the check for joined rows. The owner has accepted its limits, which README.md gives.

## Other rules that a user would notice

### The table and the list
- The separator may be a comma, a semicolon, a tab or a bar, and is detected. One that splits the first row is preferred, and among those, one that gives the `--key` column, and then one that leaves an address in a cell by itself.
- Cells and column names are trimmed, and a cell of only spaces, control characters or other invisible characters is blank.
- Rows have the numbers that a spreadsheet shows. An empty line isn't a row, but a line of empty cells is, and is held back for having no address, or with `--key` no customer number.
- A row with the wrong number of cells refuses its whole file, since nobody can tell whose row it is. That and a stray line break count even in a row of the list that's otherwise ignored, since it could hide someone else's row.
- In looking for a second row of column names, I, İ, i and ı are one letter. If two columns' names differ only in capitals, a row of names in which just those two change places is in another order.
- A column's name has to match in capitals too, in a template or after an option. After `--multiline` or `--key` it's trimmed, and is refused if two columns have it. An error about a column that has no name gives its number.
- A column of the table can itself be named `customer.name`. That name is only refused where it's used, and if the list has a column `name` too. The name after `--key` is looked for in each file just as it's written.

### Recipients
- An address has to be one bare ASCII address with a dot in its domain. The part before the @ can't start or end with a dot, or have two in a row. The draft spells it as the recipient's first row does.
- Without `--key`, addresses that differ only in capitals are one recipient. Two customers who share an address are then held back only if a value that's used once, such as their name, differs.
- Without `--key`, a row with a bad address is held back by itself. If it was meant for Ann, her draft is still released without it.
- The rows with no address, or with `--key` no customer number, count as one recipient, and so are chosen or skipped together.

### Templates
- The sender's name is written as it should be shown, so one with =? in it is refused, and spare spaces are dropped. If the whole name is in quotes, `\"` between them stands for a quote and `\\` for a backslash. Any other backslash is just a backslash.
- A template line that has only section tags leaves no blank line behind.
- A comparison is with fixed text. It's refused if that starts with any kind of quote, or has a tag in it. A condition after `--only` is also refused if it's empty, isn't UTF-8, or has a line break or `}}` in it.
- An `{{else}}` part is only empty if it has nothing in it, not even a space or another section.
- A line break inside a `--multiline` cell is kept in the body. In a subject or a file's name, it holds the message back, as does any other control character.

### Attachments
- `--attachments` is required if the template attaches files, and refused if it doesn't.
- An attachment has to be directly in the folder. Its name has no wildcards, since `C1*` would also pick up the files of customer C10.
- A file belongs to a row's recipient even if they have no address, and even if it's also on an `Attach-Shared:` line. For this, names that differ only in capitals are one file, but İ and ı are letters of their own.
- A line that chooses between `invoice-{{n}}` and `quote-{{n}}` holds back both the customer with invoice 7 and the one with quote 7. A column that has the file's whole name avoids that.
- A file whose whole name is in quotes or in angle brackets fails its rereading, since the parser drops them, and holds the message back.

### The output
- Drafts are plain text, with no Cc or Bcc. They have no Date or Message-ID, which the mail program adds, so the same inputs give the same bytes.
- A draft is named by its first row's number and its address. Only the user who ran the command can read the output.
- A row that a condition leaves out of the text still counts as covered by its recipient's draft.
- Reasons come in stages: the customer number and its row in the list, then the address, then the values, then the files, then the rereading. A recipient is listed with all the reasons of the first stage that fails.
- With `--key`, each row whose address is blank, bad, or different from the customer's first valid one is named in a reason.
- If a blank cell would choose an `{{else}}` part, the values which that part lacks are reported too. If some of a recipient's rows pass an `#if` and the others are blank, the reason given is that the rows disagree.
- In rows.csv and held-back.csv, a customer number that could run as a formula gets an apostrophe before it. A spreadsheet may show the number 007 there as 7.
- A run that's killed leaves a hidden folder, .partial-tree-of-OUT, which the next run to the same place removes.

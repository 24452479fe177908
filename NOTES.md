# Notes

## Open questions
None.

## Rules that must always hold
1. No draft contains another recipient's row.
2. No draft contains another recipient's attachment.
3. A missing required value holds back that recipient's whole message.
4. Every row of the table is accounted for exactly once, as drafted, as held back with a reason, or with `--only` as skipped.
5. No cell can add a mail header, or a second addressee.
6. A draft is released only after it has been parsed again and found to say what was meant.
7. The output folder appears whole or not at all, and never replaces or mixes with earlier drafts.
8. Without `--multiline`, no accepted table has a row, or column names, made from more than one line.
9. A blank cell never chooses what a comparison's `{{else}}` says or attaches.
10. With `--key`, a draft covers all of one customer's rows, and has no row, list cell or file of any other customer.
11. With `To:` from the customer list, a draft goes only to the address in that customer's one row there.
12. With `--only`, a recipient is skipped exactly when none of their rows meets any of the conditions. A customer who isn't in the list exactly once, or has a blank number, meets every condition on the list's columns.
13. A skipped recipient never gets a draft.
14. No draft has an attachment with the same bytes as the table or the customer list.
15. No accepted table or list has a row that is its column names in another order.
16. No option that the user gives is silently dropped.

In a `--multiline` column, rules 1, 4 and 10 rest on the check for joined rows. The owner has accepted its limits, which README.md gives.

## Other rules that a user would notice
- Without `--key`, a recipient is an email address, ignoring capitals and surrounding spaces. Two customers who share an address are then held back only if a value that's used once, such as their name, differs.
- With `--key`, a recipient is a customer, and the rows with a blank key count as one. Each row whose address is blank, bad, or different from the customer's first valid one is named in a reason.
- A spreadsheet may show the key 007 in the two lists as 7. A key that could run as a formula there gets an apostrophe before it.
- A row of the customer list that's ignored still has to be readable. A stray line break or a wrong number of cells refuses the list, since it could hide someone else's row.
- In looking for a second row of column names, I, İ, i and ı are one letter, as in a comparison. In a file's name, İ and ı are letters of their own.
- If two columns' names differ only in capitals, a row of names in which just those two change places is in another order.
- Every value that's put into a message is required. A template makes a value optional by putting a condition around it.
- Attachments have exact names, with no wildcards, since `C1*` would also pick up the files of customer C10.
- A file that two recipients' rows name goes to nobody, and each one whose message would have had it is held back. So a line that chooses between `invoice-{{n}}` and `quote-{{n}}` holds back both the customer with invoice 7 and the one with quote 7. A column that has the file's whole name avoids that.
- A subject has no limit, though one of a megabyte takes half a minute to write and reread.
- The separator may be a comma, a semicolon, a tab or a bar, and is detected. One that splits the first row is preferred, and among those, one that gives the `--key` column, and then one that leaves an address in a cell by itself.
- Cells and column names are trimmed, and a cell of only spaces, control characters or other invisible characters is blank. A template's column names have to match in capitals too.
- Rows have the numbers that a spreadsheet shows. An empty line isn't a row, but a line of empty cells is, and is held back for having no address, or with `--key` no customer number.
- The whole table is refused if a row has the wrong number of cells, since nobody can tell whose row it is.
- A name after `--multiline` or `--key` is trimmed, and is refused if two columns have it. An error about a column that has no name gives its number.
- A column of the table can itself be named `customer.name`. That name is only refused where it's used, and if the list has a column `name` too. The name after `--key` is looked for in each file just as it's written.
- An address has to be one bare ASCII address with a dot in its domain. The part before the @ can't start or end with a dot, or have two in a row. The draft spells it as the recipient's first row does.
- The sender's name is written as it should be shown, so one with =? in it is refused. Spare spaces in it are dropped.
- If the sender's whole name is in quotes, `\"` between them stands for a quote and `\\` for a backslash. Any other backslash stays as written.
- Without `--key`, a row with a bad address is held back by itself. If it was meant for Ann, her draft is still released without it.
- A row that a condition leaves out of the text still counts as covered by its recipient's draft.
- A line break inside a `--multiline` cell is kept in the body. In a subject or a file's name, it holds the message back, as does any other control character.
- A comparison is with fixed text. It's refused if that starts with any kind of quote, or has a tag in it.
- A condition after `--only` is also refused if it couldn't be written inside an `#if` tag: if it's empty, isn't UTF-8, or has a line break or `}}` in it.
- The rows with no address, or with `--key` no customer number, are chosen or skipped together.
- An `{{else}}` part is only empty if it has nothing in it, not even a space or another section. If a blank cell would choose it, the values that it lacks are reported too.
- If some of a recipient's rows pass an `#if` and the others are blank, the reason given is that the rows disagree.
- A template line that has only section tags leaves no blank line behind.
- Drafts are plain text, with no Cc or Bcc. They have no Date or Message-ID, which the mail program adds, so the same inputs give the same bytes.
- A draft is named by its first row's number and its address. Only the user who ran the command can read the output.
- An attachment has to be a plain file directly in the folder, and never a link. The file that the table or the list was read from stays barred, even if it's renamed and edited during the run. A file that several of a recipient's rows name is attached once.
- A file whose whole name is in quotes or in angle brackets fails its rereading, since the parser drops them, and holds the message back.
- A file belongs to a row's recipient even if they're held back, are skipped or have no address, and even if it's also on an Attach-Shared line. For this, names that differ only in capitals are one file.
- Reasons come in stages: the customer number and its row in the list, then the address, then the values, then the files, then the rereading. A recipient is listed with all the reasons of the first stage that fails.
- `--attachments` is required if the template attaches files, and refused if it doesn't.
- A run that's killed leaves a hidden folder, .partial-tree-of-OUT, which the next run to the same place removes.

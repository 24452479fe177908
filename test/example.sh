#!/bin/sh
# Runs the built program, $PROGRAM, on the README's example, and then on what only a real disk has.
set -eu
cp -R "$(dirname "$0")/../example/." .

# Merges into the folder $1, which should hold someone back and print the summary $2.
merge() {
  code=0
  "$PROGRAM" orders.csv note.txt "$1" --attachments files > summary || code=$?
  test "$code" = 1
  echo "$2" | diff - summary
}

merge out '2 drafts (3 rows), 2 recipients held back (2 rows)'
test "$(ls out/drafts | tr '\n' ' ')" = '0002-ann@example.com.eml 0003-bob@example.com.eml '
grep -q '1003, Notebook: late' out/drafts/0002-ann@example.com.eml
grep -q 'row 5 has no value for ""name""' out/held-back.csv

# The same inputs give the same bytes, and an empty folder will do for the output.
mkdir again
merge again '2 drafts (3 rows), 2 recipients held back (2 rows)'
diff -r out again

# The README's example with --only.
"$PROGRAM" orders.csv note.txt reminders --attachments files --only status=late > summary
echo '1 draft (2 rows), 0 recipients held back (0 rows), 3 recipients skipped (3 rows)' |
  diff - summary
test "$(ls reminders/drafts)" = 0002-ann@example.com.eml
cmp out/drafts/0002-ann@example.com.eml reminders/drafts/0002-ann@example.com.eml

# Dee's invoice is a link to Bob's.
ln -s invoice-1002.txt files/invoice-1005.txt
merge linked '2 drafts (3 rows), 2 recipients held back (2 rows)'
grep -q 'dee@example.com.*a link' linked/held-back.csv

# Reading a named pipe would wait forever.
rm files/invoice-1005.txt
mkfifo files/invoice-1005.txt
merge piped '2 drafts (3 rows), 2 recipients held back (2 rows)'
grep -q 'dee@example.com.*a special file' piped/held-back.csv

# The README's example with a customer list.
code=0
"$PROGRAM" numbered-orders.csv delivery.txt listed \
  --key no --customers customers.csv --multiline customer.post > summary || code=$?
test "$code" = 1
echo '2 drafts (3 rows), 1 recipient held back (1 row)' | diff - summary
grep -q '1 High St' listed/drafts/0002-ann@example.com.eml
grep -q 'customer ""C9"" isn.t in the customer list' listed/held-back.csv

# Bob's invoice is the customer list under another name.
ln -f customers.csv files/invoice-1002.txt
{ echo 'Attach: invoice-{{order}}.txt'; cat delivery.txt; } > invoices.txt
"$PROGRAM" numbered-orders.csv invoices.txt renamed --attachments files \
  --key no --customers customers.csv --multiline customer.post > summary || test "$?" = 1
grep -q 'bob@example.com.*is the customer list itself' renamed/held-back.csv

# A condition that was typed in Latin-1 is refused, as it would be in a template.
code=0
"$PROGRAM" orders.csv note.txt latin1 --attachments files \
  --only "$(printf 'name = Ann M\374ller')" 2> error || code=$?
test "$code" = 2
echo "mailmerge: --only: it isn't UTF-8 text" | diff - error
test ! -e latin1

# The table is piped in, and Ann's row names the file that it came from.
printf 'email,doc\nann@x.test,t.csv\nbob@x.test,terms.txt\n' > files/t.csv
printf 'From: s@x.test\nTo: {{email}}\nSubject: Orders\nAttach: {{doc}}\n\nHello\n' > doc.txt
code=0
cat files/t.csv | "$PROGRAM" /dev/stdin doc.txt from-pipe --attachments files > summary || code=$?
test "$code" = 1
test "$(ls from-pipe/drafts)" = 0003-bob@x.test.eml
grep -q 'ann@x.test.*has the same contents as the table' from-pipe/held-back.csv

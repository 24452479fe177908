# Notes

## Open questions
SPEC.md is a short brief. These are the choices that its owner is most likely to want changed.

- **Who is one recipient?** One email address, ignoring capitals and surrounding spaces. Two customers who share an address are held back only if a value that's used once, such as their name, differs.
- **Which values are required?** Every one that would be put into the message. A template makes a value optional by putting a condition around it.
- **Which attachments match?** Only those whose exact name the template spells out from a row. There are no wildcards, since `C1*` would also pick up the files of customer C10, and nothing could notice if C10 isn't in the table.
- **Whose is a file that two recipients' rows name?** Nobody can tell, so both are held back.

## Rules that must always hold
1. No draft contains another recipient's row.
2. No draft contains another recipient's attachment.
3. A missing required value holds back that recipient's whole message.
4. Every row of the table is accounted for exactly once, as drafted or as held back with a reason.
5. No cell can add a mail header, or a second addressee.
6. A draft is released only after it has been parsed again and found to say what was meant.
7. The output folder appears whole or not at all, and never replaces or mixes with earlier drafts.

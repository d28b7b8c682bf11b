# Notes

## Open questions
- **Who may share attachments?** The spec doesn't say. Whoever can name a held fingerprint can get its content, so content is shared within one company and never between two. A company has one token, for whoever runs its move, and that token reaches all of its mailboxes.
- **What if a mailbox changes between two tries?** It may gain messages at its end. Any other change is refused, even a blank line added to its last message, and the mailbox has to be sent under a new name. Some programs add that line when they append mail. Allowing it would mean changing a confirmed message, or giving the line to the next one.
- **Is anything ever deleted?** The spec has no deletion, so nothing is. That includes pieces whose message was never confirmed, since they're what a later try resumes from.
- **How far should the client go to recognize an attachment?** These copies are restored exactly, but are sent although the attachment is held. The first three need a guess about what the content is, and the others a new kind of recipe or a larger outline.
  - Text that isn't in base64, with other line endings or with a line that the mbox file quoted as `>From `. It's taken as it stands, so every piece from there on differs.
  - Base64 with padding in its middle, where it's taken to end.
  - Base64 that needs no padding and is followed by a footer, whose letters count as content. That spoils the last piece.
  - Uuencode, and an attachment inside a forwarded message that's itself encoded.
  - Lines of uneven length, which take a run each. A piece is literal if its recipe would be over 512 bytes and over half its size, or once a message has 4 MiB of recipes. That's after about 20 MB of uneven base64 or quoted-printable.
- **Should a message's own `Content-Length` be trusted?** It is when it ends just at a separator line, which Mutt's and Dovecot's files need. So a sender who guesses the next message's size can make the two count as one. No byte is lost.
- **Should one company be stopped from crowding out the others?** Only its disk space is limited. It can hold every connection, of which there are 128 for each GiB of memory, and the others then get `ERR busy`. A cap for each company would also limit how many mailboxes it can move at once.

## Rules that must always hold
1. The message that I download is the one that I sent, byte for byte, with its line endings and padding.
2. My message is confirmed only once everything that it relies on is stored, so a crash can't lose it afterward.
3. A confirmed message never changes or goes away.
4. I don't send an attachment that the server holds, however it's wrapped, and a broken transfer carries on from the pieces that were stored.
5. An attachment that its recipe doesn't reproduce is asked for literally, and is never restored wrongly.
6. No other company can read my mail, or find out what I hold.

## Other rules
- A message from an mbox file is stored with its `From ` line, its quoting and the blank line after it, so a mailbox's messages add up to its file. Any other file is one message, and a pipe or a device is refused.
- Mail may be delivered to a file during its push, though what comes near the end is left for the next one. Any other change makes the push fail before it marks the mailbox as whole.
- The client won't pull a mailbox whose push didn't finish, unless it's given `--partial` or `--message`. A pull replaces its file only if it succeeds.
- A body of under 512 bytes isn't shared. Quoted-printable isn't decoded in a message's own text, which is plain text or HTML that has no file name and isn't marked as an attachment.
- An mbox file may begin with a byte order mark and blank lines, but with nothing else. A separator line has a date, or just an address, a dash or nothing, so `From root` isn't one.
- Attachments are looked for in a message's first 10,000 MIME parts, down to 100 levels.
- Against a quota, each piece, each outline and each empty mailbox counts for its size plus 512 bytes. A company at its quota can still download.
- When memory is short, requests with large outlines wait their turn, and get `ERR busy` if that takes too long. A company's downloads share a third of the memory, and each counts for ten times its mailbox's largest outline.

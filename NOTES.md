# Notes

## Open questions
- **Who may share attachments?** The spec doesn't say. Whoever can name a held fingerprint can get its content, so content is shared within one company and never between two. A company has one token, for whoever runs its move, and that token reaches all of its mailboxes.
- **What if a mailbox changes between two tries?** It may gain messages at its end. Any other change is refused, even a blank line added to its last message, and the mailbox has to be sent under a new name.
- **Is anything ever deleted?** The spec has no deletion, so nothing is. That includes pieces whose message was never confirmed, since they're what a later try resumes from.

## Rules that must always hold
1. The message that I download is the one that I sent, byte for byte, with its line endings and padding.
2. My message is confirmed only once everything that it relies on is stored, so a crash can't lose it afterward.
3. A confirmed message never changes or goes away.
4. I don't send an attachment that the server holds, however it's wrapped, and a broken transfer carries on from the pieces that were stored.
5. An attachment that its recipe doesn't reproduce is asked for literally, and is never restored wrongly.
6. No other company can read my mail, or find out what I hold.

## Other rules
- A message from an mbox file is stored with its `From ` line, its quoting and the blank line after it, so a mailbox's messages add up to its file. Any other file is one message, and a pipe or a device is refused.
- Mail may be delivered to a file during its push, though what comes near the end is left for the next one. Any other change makes the push fail before it marks the mailbox as whole.
- The client won't pull a mailbox whose push didn't finish, unless it's given `--partial` or `--message`. A pull replaces its file only if it succeeds.
- A body of under 512 bytes isn't shared. Quoted-printable isn't decoded in a message's own text, which is plain text or HTML that has no file name and isn't marked as an attachment. Uuencode never is.
- An mbox file may begin with a byte order mark and blank lines, but with nothing else.
- An attachment's content is taken as it stands in the file. So if it isn't in base64, a `>From ` line or another line ending makes that piece differ from other copies'.
- Base64 ends at its first padding, and what follows is literal.
- The client sends a piece literally if its recipe would be over 512 bytes and over half its size, or once a message has 4 MiB of recipes. The attachment's other pieces are still shared.
- Against a quota, each piece, each outline and each empty mailbox counts for its size plus 512 bytes. A company at its quota can still download.
- When memory is short, requests with large outlines wait their turn, and get `ERR busy` if that takes too long. A company's downloads share a third of the memory, and each counts for ten times its mailbox's largest outline.

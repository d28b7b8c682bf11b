# Notes

## Rules that must always hold
1. The message that I download is the one that I sent, byte for byte, with its line endings and padding.
2. My message is confirmed only once everything that it relies on is stored, so a crash can't lose it afterward.
3. A confirmed message never changes or goes away. I can always pull it by its version and number, even if its push never finished.
4. I don't send an attachment that the server holds, however it's wrapped, and a broken transfer carries on from the pieces that were stored.
5. An attachment that its recipe doesn't reproduce is asked for literally, and is never restored wrongly.
6. No other company can read my mail, or find out what I hold or which versions exist.
7. A whole version is a state that my file really had, even if an edit kept its size and time. It never changes, and never pulls as a mix, whatever is pushed or renamed meanwhile and whenever the server crashes.
8. A rename happens completely or not at all, even if the server crashes, and never replaces a mailbox or joins two. The mailbox is under just one of the two names, and under the new one if I was told so.
9. Once my push has connected, or my pull has found its mailbox, it never goes on with another mailbox that has taken the name. A rename doesn't wait for it, and it fails at its next request about that name, even if it's still reading its file. A push then says to check the name, and what it had stored is under the mailbox's new name.
10. My push doesn't fail just because other pushes keep a sound server busy.

## Other rules
SPEC.md and README.md give the rest.

### Pushes and versions
- A push that lacks the `--replace` that it needs stores nothing. Messages in any of the mailbox's versions count, so an empty file needs it each time if there are any.
- A version appears with the first message that its push stores, or when the push ends. If the file begins with all of the previous version, that's the first message after those.
- The counts of added and removed compare exact bytes, count each copy and ignore order. With no previous whole version, they're against an empty mailbox.
- A message that the mailbox had before the push costs at most 100 bytes sent, 100 bytes of quota, and no round trip of its own. The push itself may cost 2,000 more of each.
- A client from before versions makes versions by its pushes too. It's refused a mailbox for good once a version appears that doesn't begin with all of the one before.

### Reading a file
- A message from an mbox file is stored with its `From ` line, its quoting and the blank line after it, so a mailbox's messages add up to its file. A pipe or a device is refused.
- A message's own `Content-Length` is trusted when it ends just at a separator line. So a sender who guesses the next message's size can make the two count as one, though no byte is lost.
- A push reads its whole file before it sends any of it. Mail may be delivered meanwhile, and what comes after that reading is left for the next push. A file that's deleted or replaced meanwhile gives the version that was read.
- A push reads the file again as it ends. Any edit but a delivery makes it fail before it marks its version as whole or says `unchanged`. So does being touched or rewritten in each of three such readings.
- A body of under 512 bytes isn't shared. Quoted-printable isn't decoded in a message's own text, which is plain text or HTML that has no file name and isn't marked as an attachment.
- An encoding's name in double quotes counts as that name, on a forwarded message or a multipart too.
- Attachments are looked for in a message's first 10,000 MIME parts, down to 100 levels.

### Pulls and renames
- A pull asks for up to 512 messages ahead, and replaces its file only if it succeeds. When it refuses a partial version, it names the newest whole one.
- A name is taken even if its mailbox is empty, or is the one that's being renamed. A rename takes under a second at any size.

### Quotas and a busy server
- Against a quota, each piece and each outline counts for its size plus 512 bytes, and a message that a version takes over from another counts for 100, or for nothing if the mailbox just grew. Each version counts for 512, except a first one that begins with a message. A company at its quota can still download, and push an unchanged file.
- A push that's told `ERR busy` says so on standard error, connects again and carries on, with no limit on how long it waits. It fails on `ERR down`, a lost connection or two minutes of silence. The other commands, and earlier clients, fail on `ERR busy` too.
- A company's offers of messages over 1 MiB take turns, 64 MiB at a time. When memory is short, requests with large outlines also wait their turn. Either gets `ERR busy` if that takes too long.
- A company's downloads share a third of the memory, and each counts for ten times its mailbox's largest outline.

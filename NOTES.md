# Notes

## Rules that must always hold
1. The message that I download is the one that I sent, byte for byte, with its line endings and padding.
2. My message is confirmed only once everything that it relies on is stored, so a crash can't lose it afterward.
3. A confirmed message never changes or goes away. I can always pull it by its version and number, even if its push never finished.
4. I don't send an attachment that the server holds, however it's wrapped, and a broken transfer carries on from the pieces that were stored.
5. An attachment that its recipe doesn't reproduce is asked for literally, and is never restored wrongly.
6. No other company can read my mail, or find out what I hold or which versions exist.
7. A whole version never changes. It pulls as exactly the file that its push read, never a mix, whatever is pushed or renamed meanwhile and whenever the server crashes.
8. A rename happens completely or not at all, even if the server crashes. The mailbox is under just one of the two names, and under the new one if I was told so.
9. A rename never replaces a mailbox, or joins two.
10. Once my push has connected, it never goes on with another mailbox that has taken my mailbox's name.
11. A whole version is a state that my file really had, even if an edit kept its size and time.
12. My push doesn't fail just because other pushes keep a sound server busy.

## Other rules
- A push changes nothing if the newest version is whole and equals the file, even at the quota. It carries on a partial newest version if the file begins with all of its messages. Otherwise it makes the next version, and an overtaken partial one stays partial.
- Before any of that, a push without `--replace` fails and stores nothing if the mailbox has messages, in any version, and the file has none of them. So an empty file needs `--replace` each time.
- A version appears with the first message that its push stores, or when the push ends. If the file begins with all of the previous version, that's the first message after those.
- A push counts what was added and removed against the previous whole version, or else an empty mailbox. It compares exact bytes, counts each copy and ignores order.
- A message that the mailbox had before the push costs at most 100 bytes sent, 100 bytes of quota, and no round trip of its own. The push itself may cost 2,000 more of each.
- Of pushes that overlap, each ends with a whole version that equals its own file, or fails and says to run it again.
- A mailbox from before versions is version 1. While a mailbox only grows, the client from then gets the replies that it got then, quota aside, and its pushes make versions. It never pulls a mix of versions.
- A mailbox has only grown if each version began with all of the one before. So once a push of any other file has stored a message, the client from before versions is refused that mailbox for good.
- A renamed mailbox has all of its versions under the new name, for every client, and pushes go on from them at the usual cost. The old name is then as free as one that was never used.
- A rename fails as `missing` if the company has no such mailbox, and otherwise as `taken` if it has one with the new name, even an empty one or the same one. Only then does the quota matter. It sends no mail, and takes under a second at any size.
- A rename doesn't wait for a push or a pull of that mailbox. Those fail at their next request about it, and never go on with another mailbox that has taken the name. That includes a push that's still reading its file, and one whose name was free until a rename took it. The push says to check the name, and what it had stored is under the new name.
- Content is shared within a company, which has one token for all of its mailboxes. Its connections aren't capped, so it can hold them all, of which there are 128 for each GiB of memory.
- Nothing is deleted, not even a piece whose message was never confirmed.
- A message's own `Content-Length` is trusted when it ends just at a separator line. So a sender who guesses the next message's size can make the two count as one, though no byte is lost.
- A message from an mbox file is stored with its `From ` line, its quoting and the blank line after it, so a mailbox's messages add up to its file. Any other file is one message, and a pipe or a device is refused.
- A push reads its whole file before it sends any of it. Mail may be delivered meanwhile, and what comes after that reading is left for the next push. It reads the file again as it ends, and any other edit makes it fail before it marks its version as whole or says `unchanged`, even one that keeps the size and the time. So does being touched or rewritten in each of three such readings. A file that's deleted or replaced meanwhile gives the version that was read.
- A pull doesn't cost a round trip for each message. It asks for up to 512 ahead.
- The client won't pull a partial version unless it's given `--partial` or `--message`, and names the newest whole one when it refuses. A pull replaces its file only if it succeeds.
- A body of under 512 bytes isn't shared. Quoted-printable isn't decoded in a message's own text, which is plain text or HTML that has no file name and isn't marked as an attachment.
- An encoding's name in double quotes counts as that name, on a forwarded message or a multipart too.
- Attachments are looked for in a message's first 10,000 MIME parts, down to 100 levels.
- Against a quota, each piece and each outline counts for its size plus 512 bytes, and a message that a version takes over from another counts for 100, or for nothing if the mailbox just grew. Each version counts for 512, except a first one that begins with a message, and each rename for 1,000. A company at its quota can still download.
- A push that's told `ERR busy` says so on standard error, connects again and carries on, with no limit on how long it waits. It still fails on `ERR down`, a lost connection or two minutes of silence. The other commands, and earlier clients, fail on `ERR busy` too.
- A company's offers of messages over 1 MiB take turns, 64 MiB at a time. When memory is short, requests with large outlines also wait their turn. Either gets `ERR busy` if that takes too long, or `ERR down` if the server hasn't the memory for it even when idle. A company's downloads share a third of the memory, and each counts for ten times its mailbox's largest outline.

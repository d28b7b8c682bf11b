# Reviews

## 2027-01-08, of 072de77
Two bugs, both in a push that's still reading its file. Neither loses stored mail.

### Bugs
**1. A push that's running when its mailbox is renamed can succeed, and put the old Bo's mail under the new Bo's name.**

`old-bo` is a 2 GB file of 300 messages. Push it as `bo`, and add a message to the file. Push a file of one other message as `new-bo`. Then:

    client push bo old-bo --replace &
    sleep 0.5
    client rename bo bo-left
    client rename new-bo bo

- *Right:* the push fails, and `bo` has only the new Bo's mail. NOTES.md says that a running push fails at its next request, and never goes on "with another mailbox that has taken the name". README.md's "Renaming" says that it fails too.
- *Seen:* it exits with 0 and prints `version 2: 301 added, 1 removed`. `versions bo` gives `1 whole 1 1000` and `2 whole 301 2026389590`, so `pull bo` gives the new Bo the old Bo's mail, and that version can never be removed. `bo-left` lacks the added message.
- Without `--replace`, the same happens if `new-bo` is empty. If it has only other messages, the push is refused.
- With only the first rename and no `--replace`, the push exits with 0 and makes a second mailbox `bo` of all the old Bo's mail. The new Bo's first push then fails with `the file has none of that mailbox's messages`.

**2. A whole version can be a mix of two states of its file, if an edit keeps the file's size and puts its time back.** This is much less likely than the first.

Push a 2 GB file of 300 messages that each have `X-Mozilla-Status: 0000`, and start pushing it again. After 0.5 s, overwrite `0000` with `0001` in message 1 and then in message 300, and put the file's modification time back, as `touch -r` does.

- *Right:* the push fails. NOTES.md says that any change but a delivery "makes the push fail before it marks its version as whole", and rule 7 says "never a mix".
- *Seen:* it exits with 0 and prints `version 2: 1 added, 1 removed`. Version 2 is whole, with `0000` in message 1 and `0001` in message 300, which the file never had. If the time isn't put back, the push fails as it should.

### For the owner to decide
Each of these was seen, and may be acceptable.
- **One company can hold up the others.** It opened 3,012 connections, and another company was then told to try again later. With just 16 connections, each offering a 43 KB outline of wrong recipes, it made another company's rename take 10 s. Those offers count for nothing against its quota. Beside 16 honest pushes of 256 MB, a rename took 0.4 s at worst, and beside 8 once 0.8 s.
- **Nothing can be deleted.** A message that doesn't fit the quota leaves the pieces that did, so a later one of 100 KB was refused though the company had no mailbox. Mail that's pushed under the wrong name stays in that mailbox's versions.
- **A message that's half delivered when a push reads it** is stored cut short, in a whole version, with no warning. The next push mends that as `1 added, 1 removed`, and the client from before versions is then refused that mailbox for good.
- **A file that's deleted, or replaced by `mv`, during its push** gives a whole version of the file as it was. That's harmless, but NOTES.md says that any change but a delivery makes the push fail.
- **Some held attachments are sent again in full,** as README.md says: uuencode, text with other line endings, base64 with padding in its middle, and one in an encoded forward. So is one whose header has quotes, `Content-Transfer-Encoding: "base64"`, which README.md doesn't list. A held 600 KB binary in quoted-printable cost 477 KB. All came back exactly.
- **Message numbers can be off.** A `Content-Length` that covers the next message joins the two, and an unquoted body line such as `From 10:00 on 3 March 2027 we are closed.` splits one. No byte is lost.

### Tried, with nothing wrong
- Four pushers, a puller and a renamer on four names, with the server killed every 2 s: about 100,000 pushes and 1,400 renames. No confirmed version was lost, and no pull was a mix.
- All three generations of server on one data folder, and of client on renamed mailboxes. Swapping two names, odd and longest names, another company's rename, a wrong token, the quota, and requests with the largest numbers.
- 100,000 different messages, renamed in 10 ms and pulled as the same file. Messages of 256 MiB and a byte more, 50,000 MIME parts, deep nesting, false `Content-Length`s, and 20,000 messages of random MIME scraps. No panic, wrong byte or slow case.
- One attachment in about 60 wrappings and MIME layouts. Links, pipes and folders as input and output. A file that's cut short or added to during its push.
- Each of the store's files cut short, removed or with a bit flipped. The server refused to start, or the pull failed or was exact.

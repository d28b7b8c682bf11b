# Reviews

## 2027-01-08, of 072de77
Two bugs, both in a push that's still reading its file. Neither loses stored mail.

### Bugs
**1. A push that's running when its mailbox is renamed can succeed, and put the old Bo's mail under the new Bo's name.**

`old-bo` is a 2 GB file of 300 messages. Push it as `bo`, and add a message to the file. Push a file of one other message as `new-bo`. Then:

    client push bo old-bo --replace &
    sleep 0.5
    client rename bo bo-left
    client rename new-bo bo

- *Right:* the push fails, and `bo` has only the new Bo's mail. NOTES.md says that a running push fails at its next request, and never goes on "with another mailbox that has taken the name". README.md's "Renaming" says that it fails too.
- *Seen:* it exits with 0 and prints `version 2: 301 added, 1 removed`. `versions bo` gives `1 whole 1 1000` and `2 whole 301 2026389590`, so `pull bo` gives the new Bo the old Bo's mail, and that version can never be removed. `bo-left` lacks the added message.
- Without `--replace`, the same happens if `new-bo` is empty. If it has only other messages, the push is refused.
- With only the first rename and no `--replace`, the push exits with 0 and makes a second mailbox `bo` of all the old Bo's mail. The new Bo's first push then fails with `the file has none of that mailbox's messages`.

**2. A whole version can be a mix of two states of its file, if an edit keeps the file's size and puts its time back.** This is much less likely than the first.

Push a 2 GB file of 300 messages that each have `X-Mozilla-Status: 0000`, and start pushing it again. After 0.5 s, overwrite `0000` with `0001` in message 1 and then in message 300, and put the file's modification time back, as `touch -r` does.

- *Right:* the push fails. NOTES.md says that any change but a delivery "makes the push fail before it marks its version as whole", and rule 7 says "never a mix".
- *Seen:* it exits with 0 and prints `version 2: 1 added, 1 removed`. Version 2 is whole, with `0000` in message 1 and `0001` in message 300, which the file never had. If the time isn't put back, the push fails as it should.

### For the owner to decide
Each of these was seen, and may be acceptable.
- **One company can hold up the others.** It opened 3,012 connections, and another company was then told to try again later. With just 16 connections, each offering a 43 KB outline of wrong recipes, it made another company's rename take 10 s. Those offers count for nothing against its quota. Beside 16 honest pushes of 256 MB, a rename took 0.4 s at worst, and beside 8 once 0.8 s.
- **Nothing can be deleted.** A message that doesn't fit the quota leaves the pieces that did, so a later one of 100 KB was refused though the company had no mailbox. Mail that's pushed under the wrong name stays in that mailbox's versions.
- **A message that's half delivered when a push reads it** is stored cut short, in a whole version, with no warning. The next push mends that as `1 added, 1 removed`, and the client from before versions is then refused that mailbox for good.
- **A file that's deleted, or replaced by `mv`, during its push** gives a whole version of the file as it was. That's harmless, but NOTES.md says that any change but a delivery makes the push fail.
- **Some held attachments are sent again in full,** as README.md says: uuencode, text with other line endings, base64 with padding in its middle, and one in an encoded forward. So is one whose header has quotes, `Content-Transfer-Encoding: "base64"`, which README.md doesn't list. A held 600 KB binary in quoted-printable cost 477 KB. All came back exactly.
- **Message numbers can be off.** A `Content-Length` that covers the next message joins the two, and an unquoted body line such as `From 10:00 on 3 March 2027 we are closed.` splits one. No byte is lost.

### Tried, with nothing wrong
- Four pushers, a puller and a renamer on four names, with the server killed every 2 s: about 100,000 pushes and 1,400 renames. No confirmed version was lost, and no pull was a mix.
- All three generations of server on one data folder, and of client on renamed mailboxes. Swapping two names, odd and longest names, another company's rename, a wrong token, the quota, and requests with the largest numbers.
- 100,000 different messages, renamed in 10 ms and pulled as the same file. Messages of 256 MiB and a byte more, 50,000 MIME parts, deep nesting, false `Content-Length`s, and 20,000 messages of random MIME scraps. No panic, wrong byte or slow case.
- One attachment in about 60 wrappings and MIME layouts. Links, pipes and folders as input and output. A file that's cut short or added to during its push.
- Each of the store's files cut short, removed or with a bit flipped. The server refused to start, or the pull failed or was exact.

## 2027-01-08, of 29e6a2f
A second review of the same code, which looked at heavy honest load, slow links and the server's surroundings. Two more bugs. Neither loses mail or gives a wrong byte.

### Bugs
**1. When many pushes of large attachments run at once, up to two thirds fail partway, as if the store had broken.**

Make 100 mbox files of three messages each, where every message has its own 20 MB of random bytes in base64. Start a server on an empty folder with its defaults, here on 4 cores and 24 GiB. Then:

    for i in $(seq 100); do client push m$i m$i.mbox & done; wait

- *Right:* they all succeed. README.md says to "run several at once to move several mailboxes", and NOTES.md allows this server about 3,000 connections. It used about 1 GB of memory at most, and the disk had tens of GB free.
- *Seen:* in eight runs of about a minute, 21, 15, 0, 68, 46, 40, 0 and 47 pushes exited with 1 and `the server can't do that now, so try again later`. They weren't turned away as `busy`. For each, the server logged `the store failed: saved rows weren't read in time (a read can take 60 s at most)`, even in a run that took 41 s in all.
- A smaller server needs fewer. With `STET_MEMORY=512M`, 8 of 32 pushes of eight such messages failed, in two runs of three. So did 1 of 8 pushes of four 150 MB attachments, in one run. With the default memory, no run of 32 or fewer failed.
- The failed pushes that were run again, one at a time, finished and pulled exactly.

**2. Pulling a 5 MB mailbox takes over three minutes on a link with a 40 ms round trip.**

Push 5,000 different messages of 1,000 bytes as `di`. Run `client pull di --out di.mbox` through a proxy that delays each direction by 20 ms. That's the mailbox and the link of case 6 in the ticket on versions.

- *Right:* a few seconds at most. README.md says that "requests can be sent without waiting for replies", and a script that sent the same 5,000 `GET`s that way got the whole file through that proxy in 0.12 s. README.md warns of round trips only for pushing new messages.
- *Seen:* 204 s, against 0.15 s without the proxy. The file was exact. At that rate 100,000 messages would take over an hour, and a pull that's cut off starts again from the top.

### For the owner to decide
Each of these was seen, and may be acceptable.
- **Pushes that start together each send the same new attachment.** 100 mailboxes with one 20 MB deck sent 1,986 MB between them. Eight sent 60 to 68 MB, against 21 MB when they took turns. So push one mailbox first, if the link is slow.
- **A mailbox file that isn't recognized is stored as one message,** and the only sign is `1 message confirmed`. That happens with a stray line at its top, in MMDF format, or with separator lines such as `From MAILER-DAEMON` or `From MAILER-DAEMON Mon Mar  1 09:00 PST 99`. The last has a date, which NOTES.md says is enough. Held attachments in such a file are sent again, and a 300 MB file of 3 KB messages is refused with `a message is over 256 MiB`.
- **More held attachments are sent again in full than README.md lists.** A held 600 KB file cost 812 KB in each of these: a bounce that has the original message in its plain text, an unencoded .eml attached as `application/octet-stream`, a `message/news` part, an Apple Mail .emlx file, a `data:` URL in HTML, and mail whose lines end with CR alone. All came back exactly.
- **A pull that's stopped by Ctrl-C or SIGTERM leaves the mail so far in a hidden file** beside its output, here 410 MB. The next pull to the same path removes it.
- **False `Content-Length`s can slow every push of a large file.** With 5,000 messages of 100 KB that each claim 200 MiB, an `unchanged` push took 34 s, against 0.5 s without that header. One such message does no harm.

### Tried, with nothing wrong
- 12,324 generated files with separator lines, scraps of them and `Content-Length` ends around multiples of 16 to 256 KiB. All pulled exactly. `Content-Length`s around 256 MiB and up to 2^64 in a 630 MB file.
- A mailbox of 1,000,000 messages: pushed in 4 minutes, shuffled and caught up in 17 s, renamed at once, and pulled exactly after a kill.
- 100 pushes at once of smaller attachments, with 128 MB to 1 GB of memory, and then pulls of those that succeeded. The server never crashed, and every pull was exact.
- The data folder removed, moved or replaced by a copy under a running server, which then refused writes. A second server on the same folder, and SIGTERM during a push.
- Three pulls to one file at once, a pull that can't write all of its file, and a catch-up that meets the quota halfway.
- Mailbox and file names that aren't UTF-8, names that look like HTTP, and TOKENS with an empty token, stray spaces, or two tokens for a company.

# Mail without repeated attachments

This program moves a company's mailboxes to a server, and gives them back exactly as they were. The same slide deck can turn up in thousands of messages, written a little differently in each. Once the server has that attachment, it doesn't have to be sent or stored again. There is a server, which speaks its own protocol over TCP, and a command-line client for mbox files.

The client decodes each attachment and cuts it into *pieces* of 192 KiB. It names each piece by its SHA-256, which is its *fingerprint*. An attachment then has the same fingerprints in base64 of any line length, in quoted-printable or unencoded. The client offers each message as an *outline*, which has fingerprints in place of content, and the server asks for just the pieces that it lacks. The server also keeps a *recipe* for how each copy was written, so that it can restore every byte. It *confirms* a message only when all that the message needs is on disk.

## Moving a mailbox and getting it back
Run `stet release` first. It takes a few minutes, and builds the server as out/main and the client as out/client. Then run these commands in a shell, from the project's top folder.

```sh
# Work in an empty folder, with a mailbox of two messages.
bin=$PWD/out
cd "$(mktemp -d)"
printf 'From bo@example.com Mon Mar  1 09:00:00 2027\nSubject: Hello\n\nWelcome!\n\n' > ann.mbox
printf 'From cy@example.com Mon Mar  1 10:00:00 2027\nSubject: Lunch\n\nAt noon?\n\n' >> ann.mbox

# Start a server for a company called acme, and wait until it listens.
export TOKEN=$(openssl rand -hex 16)
TOKENS=acme:$TOKEN "$bin/main" --listen 127.0.0.1:9000 --data data > server.log &
server=$!
while kill -0 $server && ! grep -qs listening server.log; do sleep 0.1; done

# Move the mailbox, get it back, and compare the two files.
"$bin/client" --server 127.0.0.1:9000 push ann ann.mbox
"$bin/client" --server 127.0.0.1:9000 pull ann --out restored.mbox
cmp ann.mbox restored.mbox && echo "The files are the same."

# Get one message, list the versions, get one of those, and rename the mailbox.
"$bin/client" --server 127.0.0.1:9000 pull ann --message 1 --out first.mbox
"$bin/client" --server 127.0.0.1:9000 versions ann
"$bin/client" --server 127.0.0.1:9000 pull ann --version 1 --out earlier.mbox
"$bin/client" --server 127.0.0.1:9000 rename ann ann-left

# Stop the server. The mail stays in the folder called data.
kill $server
```

Apart from the server's warnings, that prints the lines below. Such tiny messages cost more to describe than to send, so the savings only show with real attachments.

```text
2 messages confirmed: sent 941 bytes for 142
version 1: 2 added, 0 removed
2 messages restored
The files are the same.
1 message restored
1 whole 2 142
2 messages restored
renamed ann to ann-left
```

If a push is cut off, run it again, and it carries on. To move several mailboxes, run several pushes at once. If that's more than the server can take, some say that they're waiting, and go on when it has room.

The client reads its company's token from TOKEN. The server reads TOKENS, which has a `company:token` pair for each company, with commas between them. One token opens all of a company's mailboxes. Those share their attachments, and different companies share nothing. Each company may store 1 TiB, which the server's `--quota BYTES` changes. **Connections aren't encrypted,** so use a tunnel across any network that you don't trust.

### The server's two warnings
A new server prints two warnings. Neither stops it, and you can ignore both while you try it out.
- **"the data folder has no store"** means that it found no mail in the `--data` folder, and is starting with none. The `journal:` line after it says the same. That's right the first time, but later it would mean a wrong path or a disk that isn't mounted. So after the first start, set `DATA_THERE=1`, and the server will refuse to start without its data.
- **"the server doesn't know of any backup outside this machine"** means that the data folder may be the only copy of the mail. The server makes no backups itself. You can make one by stopping it and copying that folder to another machine. The warning comes at every start, until `BACKUP_SENT` is set to `none`, or to the folder of receipts from the backup tool that the warning names.

## Versions
When you push a mailbox again after its file has changed, it gets its next version. Only the messages that are in none of its versions are sent. The push ends by printing a line such as `version 2: 1 added, 3 removed`, which compares it with the previous whole version, or else `version 2: unchanged`. If the file has none of the mailbox's messages, the name may be mistyped, so the push fails unless it's given `--replace`.

A version is *partial*, with just the file's first messages, until its push finishes. Then it's *whole*, and never changes. The next push carries a partial version on if its file begins with all of those messages, and otherwise leaves it as it is and makes the next. If two pushes of one mailbox overlap, each either ends with a whole version that equals its own file, or fails and says to run it again.

`pull` gives the newest version, or the one that `--version` names, and `--message` picks one message of that. It refuses a partial version unless it's given `--partial` or `--message`. `versions` prints each version's number, state, messages and bytes, as in `2 whole 4999 760000000`.

## Renaming
`rename anne ann` gives a mailbox a new name. It keeps all of its versions, and `anne` is free for another. The rename fails and changes nothing if there's no `anne`, if `ann` is taken, or if the quota lacks room for the 1,000 bytes that it counts for. No mail is sent or moved, so it's as quick for any size. If the connection is lost, `versions` shows which name the mailbox has.

A push or a pull of that mailbox that's under way fails, so run it again with the new name. So does a push that was going to make a mailbox under the new name. **A push that's still waiting for its first connection doesn't notice a rename.** It goes on waiting, and then uses whichever mailbox has the name, or makes one if the name is free.

## What is proved, and what is only tested
The program is written in Stet, whose compiler proves claims about the code for every input. A test only covers the cases that it tries. `stet prove --thorough` checks the proofs, and `stet test --thorough --scripts` runs the tests.

### Proved of the server
**It doesn't lose or change mail.**
- It saves a message only if the company's stored pieces restore it, with the fingerprint that was offered. The message restores to the same bytes whatever is stored afterward.
- It confirms a message only once one with the offered fingerprint is saved under the offered number.
- No request changes or removes a stored piece or a confirmed message, and every confirmed message is in some version. A piece is stored only under its own fingerprint.
- No request changes or removes a whole version, or a partial one that has a later version after it. A version has every message that it counts, and those never change.
- A download that finishes has sent each part of the message once, in order, and with the right fingerprint.

**It decides correctly what to ask for.**
- It never decides that it needs a piece that the company holds, or a part of a message that it can already restore.
- It doesn't accept a part whose recipe is wrong until it holds that part's literal bytes. Once no other piece is missing, it decides that it needs those, or else refuses the message.
- If the pieces that it holds restore the message that's next in order, it decides to save it. Then only the quota, another client's push or rename, or a failure of the store can stop the save.

**It doesn't mix mailboxes up.**
- A rename is refused as missing just when the old name has no mailbox, and otherwise as taken just when the new name has one. Apart from those, only the quota or a failure of the store can stop it. A refused rename changes nothing.
- A rename that succeeds leaves that very mailbox under the new name, and none under the old. It changes no mail, and no other mailbox's name.
- Every mailbox always has just one name. A message is saved, or a version ended, only in the mailbox that has the request's name at that moment. A download is from the mailbox that had the name when it began.
- Once a connection remembers a mailbox under a name, its writes and downloads by that name reach no other, and only its own rename changes what it remembers. Carrying that memory from one request to the next is only tested.

**It keeps companies apart.**
- A request reaches only the data of the company whose token was accepted. What it reads, what it writes and whether it's refused don't depend on any other company's data.

`stet release` also proves that parsing requests and outlines, and following recipes, can't overflow or index out of range.

### Proved of the client
- A message's outline has that message's fingerprint, and its parts cover all of it, in order. The client has each part's piece and its literal bytes, under the right fingerprints.
- When it works out a recipe for base64 or quoted-printable, that gives back every byte of the text, whatever its wrapping, padding or stray characters.
- A push only ends a version, or succeeds, once it has checked each message against its fingerprint a second time. If it succeeds, it has asked the server about its mailbox after that. That the check reads the file afresh, just before the version is ended, is only tested.
- It decides on `unchanged` just when the newest version is whole and has the same messages as the file. Otherwise it skips that version's messages if the file begins with them all, and else starts from the top of the file. Fetching the two lists of messages and acting on the decision are only tested.

### Where the proofs stop
- They compare fingerprints. That the bytes are the same rests on nobody finding two texts with one SHA-256.
- They trust the store. They assume that a save is on disk, that data reads back as it was written, and that each request sees the saves before it.
- They cover the five kinds of write and nine kinds of read that src/privacy.stet lists, so a new kind has to be added there.
- They start from an empty store. That data from before versions is as sound once it's upgraded is only tested.
- Companies share one machine, and the proof that they're kept apart leaves out timing, panics, a full disk and a busy server.

### Checked as it runs
- The store refuses to save a message whose pieces aren't all held.
- The server compares each part's fingerprint before it sends it, and the client compares each message's before it keeps the file.

### Only tested
- Tests check that mbox files are split into the right messages, and that a push notices any edit to its file. Edits that are made, undone and made again in step with every reading could still pass, if mail is delivered meanwhile or they don't change the file's times.
- They check that a message's attachments are found, and that each way of writing one gives the same pieces. Skipping repeats depends on both.
- They check that a push's version equals its file, even when pushes overlap, and that a pull asks for just that version's messages. The same goes for `--replace`, the counts of added and removed, and what a later push costs. A generated test compares runs of pushes, some cut off, with a plain model of the rules.
- They check that a push or a pull which meets a rename keeps to its own mailbox. They put a rename before each request after the login, and between two connections of one push.
- They check the rest of the client's side of the conversation, such as resuming, waiting for a busy server, asking ahead in a pull, and sending literal bytes when it's asked to.
- They check tokens, the amounts that count against a quota, and the text of requests, outlines and replies. That includes the list of pieces that the server asks for, a download's header, and the lists of versions and messages. A generated test compares two companies' replies with a plain model of each.
- They check that a good request to store a piece, reuse held messages or end a version is accepted, and is carried out as it was sent. The code that saves held messages or ends a version is proved to do as it's told, but not to be told the request's numbers.
- They check the replies that earlier clients get.
- They check that the server survives crashes, even during a rename, as well as power losses, a full disk, many requests when memory is short, and many pushes at once.

## Limits
- **Pushes that start together each send the same new attachment,** since the server doesn't hold it yet. Over a slow link, push one mailbox first, and the others after it.
- **A half-delivered message is stored cut short,** with no warning, if a push reads the file at that moment. The next push stores all of it, in a new version.
- **A body line that reads like a separator splits its message in two.** An example is `From 10:00 on 3 March 2027 we are closed.`, unless the file quotes it as `>From`. The counts and numbers of messages are then off, but the file is restored exactly.
- **Many false `Content-Length` headers slow every push** of that file, even when it's unchanged. One push of 5,000 such messages took 34 s, against 0.5 s without the headers.
- **A pull that's stopped, as by Ctrl-C, can leave a hidden file** beside its output, with the mail so far. The next pull to the same path removes it.
- **Nothing is deleted.** Mail that's pushed under the wrong name stays in that mailbox's versions. A push that meets the quota leaves its pieces counted, so even a small message may be refused until the quota is raised.
- **One company can hold up the others.** It can keep the server busy, or take all of its connections, of which there are 128 for each GiB of memory.

## Speed
These times are from one machine.
- A new message of 256 MiB was pushed in 4.5 s, and to another mailbox in 2.4 s with 175 KB sent. The server used under 50 MB for that, and the client 520 MB.
- One connection moves about 1,000 small messages a second. Each new message takes two round trips, so run several pushes at once over a long link.
- A pull asks ahead. Over a 40 ms round trip, it restored 5,000 small messages in 0.6 s, and 100,000 in 9 s.
- An unchanged file of 2 GB took 2.8 s to push, since it's checked by a second reading.
- A mailbox of 100,000 messages that had lost its first was pushed again in 1.4 s, with 800 KB sent, and one of that size was renamed in 10 ms. A push receives about 70 bytes for each message that the mailbox holds, and as much for each in its newest version.

## Which files are mailboxes
A mailbox file begins with a separator line, after at most a byte order mark and blank lines. A separator line is `From ` and then one of these:
- Anything with a time and a four-digit year, as in `From MAILER-DAEMON Mon Mar  1 09:00:00 2027`.
- Just an address with an `@`, as in `From ann@example.com`.
- A dash as its first word, as in `From -`.
- Nothing.

So `From MAILER-DAEMON Mon Mar  1 09:00 PST 99` isn't one, and nor is `From MAILER-DAEMON`. **A file that doesn't begin with a separator line is stored as one message,** with no warning, and is refused if it's over 256 MiB. That suits an .eml file, but it goes for .emlx and MMDF too. Further down a mailbox, a line that isn't recognized stays in the message before it. Either way, the file is restored exactly.

## Copies that are sent again
An attachment in any of these forms is sent even though the server holds it. It's still restored exactly.
- Text that isn't in base64, with other line endings or with a line that the mbox file quoted as `>From `. It's taken as it stands, so every piece from there on differs.
- Base64 with padding in its middle, where it's taken to end.
- Base64 that needs no padding and is followed by a footer, whose letters count as content. That spoils the last piece.
- Uuencode, and an attachment inside a forwarded message that's itself encoded.
- Mail whose lines end with CR alone.
- A `data:` URL, as for a picture in HTML.
- Attachments of a message that's inside plain text, as in some bounces, or inside a part that isn't marked as mail. Only `message/rfc822`, `message/global` and a digest's parts are, so `message/news` and an .eml attached as `application/octet-stream` aren't.
- Attachments in a file that isn't recognized as a mailbox, such as .emlx or MMDF.
- Lines of uneven length, which take a run each. A piece is literal if its recipe would be over 512 bytes and over half its size, or once a message has 4 MiB of recipes. That's after about 20 MB of uneven base64 or quoted-printable.

## Upgrading
Always upgrade the server first, since a new client's push needs it. Take a backup before you do, because a server from before versions can't open the data afterward, and one from before renames won't start on data that has had one.

When the server starts on data from before there were versions, each mailbox becomes version 1. A client from that time goes on working with a mailbox that has only grown, and is refused any other. Earlier clients use a renamed mailbox like any other.

## The protocol
A request is a line of words, which some bytes may follow, and gets one reply. Requests can be sent without waiting for replies. A fingerprint is a SHA-256 in hex, and everything is numbered from 1, in order.

Messages are written to a *series*, which is a list that only grows, and a version is the first so many messages of one. A client whose file begins with all of the newest version adds to that version's series, and otherwise it starts the next series. The server makes a version when a series is started, or is added to after an `END`. Once a series has been overtaken by the next, it can only be read.

| Request | Reply |
|-|-|
| `LOGIN token`, which has to come first | `OK` |
| `OPEN mailbox`, at most once | `OPENED id`. The connection then keeps to the mailbox that has that name, or to the one that a write makes there if it's free. A push sends this along with its `LOGIN`, and stops if it connects again and gets another `id` |
| `OFFER mailbox number size series kept`, and then `kept` held numbers and an outline of that size | `CONFIRMED`, or `NEED count` and a line with each missing piece's fingerprint. Send those, and offer it again. The held messages come just before this one, and are confirmed first, as by `KEEP`. They stay so even if the outline is refused |
| `PIECE fingerprint size`, and then the bytes | `STORED`, once they're on disk |
| `KEEP mailbox number count series`, and then `count` held numbers | `OK`, once those held messages are confirmed as message `number` and the ones after it |
| `END mailbox count series`, after a file's last message | `OK`, once the version with that series and count is whole |
| `VERSIONS mailbox` | `VERSIONS count`, and a line `version state messages bytes series` for each. The state is `WHOLE` or `PARTIAL`. The bytes are `?` for a version that was stored before there were versions, or that grew from one, so add up its `LIST` |
| `LIST mailbox version` | `MESSAGES count`, and a line `size fingerprint` for each of its messages |
| `HELD mailbox` | The same, for the messages of all its versions. A message's place in this list never changes, and is its *held number*, which is sent as 8 bytes, big-endian |
| `GET mailbox number series` | `MESSAGE size fingerprint`, and then the bytes |
| `RENAME old new` | `OK`, once the new name is on disk. It's `ERR missing` if there's no mailbox `old`, and otherwise `ERR taken` if there's a mailbox `new` |
| `STATUS mailbox`, for old clients | `WHOLE count` or `PARTIAL count` for the newest version, or `ERR old_client` if its series isn't 1 |

An old client leaves out `series` and `kept`, which are then 1 and 0. After an `OPEN`, `VERSIONS` may leave out that name.

Once a connection has opened a name, or found or made a mailbox under it, it never reaches another by that name. If a different connection renames a mailbox from or to it, requests with that name get `ERR renamed`, except that a read gets `ERR missing` while nothing has the name. Connect again to use the name afresh. A `RENAME` takes the names as they stand, and if it succeeds, its own connection can use both.

Any request may get `ERR word` instead. src/refusal.stet explains the words that leave the connection open. It's closed after `denied`, `syntax`, `busy` and `down`. `busy` means that the server is sound but has no room just now, so connect again and repeat the request. `down` means that the store failed and a write may or may not have happened, or that the server has too little memory for the request. Every request is safe to repeat, though a `RENAME` that has happened is refused the second time.

An outline is a line with the message's fingerprint, and then a line for each of its parts. Each line ends with LF.

    SIZE FINGERPRINT                             literal bytes
    SIZE FINGERPRINT ENCODING CONTENT RUN...     bytes that a recipe gives

SIZE and FINGERPRINT describe the part as it's written, and CONTENT is the fingerprint of its decoded bytes. To follow a recipe, the server encodes those with no wrapping or padding, as `base64`, `base64_url` or `quoted_printable` (share/recipe.stet has the exact forms). A RUN is `count,keep,drop,hex`. That many times, it copies `keep` bytes of the encoding, passes over `drop`, and writes the bytes in `hex`. So `52,76,0,0d0a 1,30,0,3d3d` is 52 lines of 76 characters, and then 30 more and `==`. If a recipe doesn't give FINGERPRINT, the server asks for FINGERPRINT itself, which is the literal text.

A message may have 256 MiB and 32,768 parts, a part or a piece 1 MiB, an outline 8 MiB, and a mailbox's name 255 bytes. A request may have 4,096 held numbers. An offer needs 40 times its outline's size in memory, so a server with under 512 MB may always answer the largest with `ERR down`.

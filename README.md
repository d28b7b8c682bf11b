# Mail without repeated attachments

A TCP server that receives whole mailboxes, skips the attachments that it already holds, and restores every original byte.

## The protocol
A request is a line of words, which some bytes may follow, and gets one reply. A fingerprint is a SHA-256 in hex.

| Request | Reply |
|-|-|
| `LOGIN token`, which has to come first | `OK` |
| `PIECE fingerprint size`, and then the bytes | `STORED`, once they're on disk |
| `OFFER mailbox number size`, and then an outline of that size | `CONFIRMED`, or `NEED count` and a line with each missing piece's fingerprint. Send those, and offer it again |
| `END mailbox count`, after a mailbox's last message | `OK` |
| `STATUS mailbox` | `WHOLE count` if it was ended and hasn't grown since, or else `PARTIAL count` |
| `GET mailbox number` | `MESSAGE size fingerprint`, and then the bytes |

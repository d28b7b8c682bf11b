# Mail without repeated attachments

A TCP server that receives whole mailboxes, skips the attachments that it already holds, and restores every original byte.

## The protocol
A request is a line of words, which some bytes may follow, and gets one reply. A fingerprint is a SHA-256 in hex.

| Request | Reply |
|-|-|
| `LOGIN token`, which has to come first | `OK` |
| `PIECE fingerprint size`, and then the bytes | `STORED`, once they're on disk |

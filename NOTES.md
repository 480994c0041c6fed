# Notes

## Open questions

- **May old requests hold up newer receipts for good?** Receipts go in order of their numbers, and a
  message that's canceled only at its sender is asked for every 60 hours. With both limits at 1,000
  bytes and one `send` a day, twelve of those leave no room for a later message's receipt. For now,
  cancel at both ends. The alternative is to send first the receipt that has waited longest.

## Rules that must always hold

1. No mail that I send is larger than the size limit, headers included.
2. What I send in a day never exceeds the allowance, however often I run the command.
3. A less urgent piece never takes room that a more urgent one could have used.
4. The attachments that come out are the ones that went in, byte for byte.
5. A message with a missing piece, or two conflicting copies of one, is never released.
6. A resend request asks only for pieces that are missing.
7. Lost, repeated or reordered mail, or a power cut, never loses a message or releases it twice.
8. Once a batch's receipts keep the first piece back, a first piece goes by the next fresh day's `send`.
   Receipts then go first again.
9. However often I retry a message, and however its mail is lost, repeated or reordered, it's released
   at most once.

## Other rules

Sending
- A station has one peer. Every piece goes to it, whatever a saved email's To header says.
- Receipts and requests go first, then urgent, normal and low pieces, with the oldest message first.
  A mail that doesn't fit is passed over, and a smaller one may use the room.
- A `send`'s first piece is the due piece that comes first in that order, among those within both limits.
  If it stays behind, but would have fitted without the batch's receipts, the pieces have the turn. They
  keep it until a `send` writes whichever piece is then first, even through a time with none due.
- On their turn, `send` keeps room for the first piece, if it fits in what's left of the day. Other mail
  shares the rest in the usual order, and receipts are still written first. A receipt that doesn't fit
  stays due, and counts as waiting.
- A day is a UTC date. Every byte written to outgoing/ counts against it, including receipts. Incoming
  mail doesn't, and nor do the headers that mail servers add later.
- A limit is at least 512 bytes. Pieces are cut to the smaller of the two limits.
- An email is refused if one of its lines can't fit in a piece.
- An attachment's name is sent exactly, with any spaces at its ends. An email is refused if that
  can't be done, as when a name has a line break. But `queue` replaces bytes in a name that aren't
  UTF-8.
- `queue` sends a subject exactly, and refuses one that has a line break.
- `queue-email` drops Bcc, though not Resent-Bcc, and re-encodes any part that mail servers could alter,
  which can break a signature. It refuses a file with no headers, and a part whose encoding is binary
  or unknown.
- `queue-email` only folds a header, unless it has 8-bit text or a line that can't be folded to 256
  bytes. Such a header is encoded anew, which can garble an address in it.
- `retry` cancels the old number and queues the email under a new one, cut to the current limits. Its id
  is `NEW-FIRST.CHECKSUM@satmail`, where FIRST is the number under which the email was first queued.
  If the other end had part of the old one, it goes on asking for it until it releases the message, or
  the old one is canceled there too.
- A retry's id is a few bytes longer, so it can take more pieces, or be refused if a line only just fitted.

Acknowledgments
- Any piece that arrives, even a repeat, is answered at the next `send`, with one receipt for its message.
- After 60 hours of silence, a receiver repeats its request. A sender repeats one piece, to get an answer.
- A request doesn't bring back a piece that was sent after it was written. So if the receiver's clock
  is far behind the sender's, resending is slow.
- A request that's too long for one mail asks for the first gaps, and later ones ask for the rest.
- A blocked message is answered with "refused", and its sender then stops until `retry` or `cancel`.

Receiving
- Mail is rejected unless its From address is the peer's. That catches mix-ups, but not forgery.
- `receive` reads the plain files in incoming/ and its subfolders, apart from names that start with a
  dot. Save a file under such a name until it's whole.
- A file holds one mail. An mbox file of several is rejected, and `queue-email` refuses it too. In an
  mbox file of one, the blank line at the end counts as added to the piece.
- A piece is rejected if its type or number has a comment, as in `number=1 (first)`.
- Any two copies of a piece that differ, other than in CR LF against LF, block their sending for good,
  even if one is plainly damaged. A blocked sending's pieces are deleted, apart from a conflicting copy.
- A conflicting copy that comes after its sending was released or closed is only reported.
- Pieces also conflict if they disagree about the total, or one's number is beyond it.
- A message is also blocked if it fails its checksum, its MIME is broken, or it's itself a piece of a
  larger one. So a gateway that adds a footer or a blank line to satmail's pieces blocks their message.
- Another program's message is blocked if a piece stops inside a line, other than at a closing boundary.
- An attachment is saved under another name only if its own is empty, a path, hidden, unprintable, over
  230 bytes or like one that's already taken. Case, and spaces at the ends, don't tell names apart.
- A text part that has no name and isn't marked as an attachment stays in message.eml.
- A forwarded email inside a message stays in message.eml. Only its own attachments are saved as files.
  But if it's encoded as a whole, in base64 or quoted-printable, it's saved as one file.
- A folder in outgoing/ or completed/ appears whole. If its name is taken, it gets `.2`, `.3` and so on.

Sendings
- Ids with the same first number and checksum, the original included, are sendings of one message. An
  email that's queued again is a new message, and so is a retry from a version whose ids had no FIRST.
- Each sending has its own number at the receiver, and collects only its own pieces. A blocked or
  canceled one stays so, and doesn't stop another.
- The first sending that's whole and sound is released. If one `receive` completes several, it's the one
  with the receiver's lowest number.
- Any other that's still collecting, or that arrives later, is closed at once and answered "complete".
  Its pieces are counted as a released message's are.
- `receive` reports each closed sending once, after any "released" lines, as `message 4 was already
  released as message 2`. That leaves the exit code 0. `status` shows `in 4 "Order": released as message 2`.

The station's folder
- Its folders can't be symbolic links.
- An older version's station opens, but once this version has changed it, the older one can't open it.
- If a message's file in .satmail/spool is lost, `send` or `receive` fails when it needs that file,
  until it's restored or the message is canceled. `send` doesn't notice if bytes there have changed.

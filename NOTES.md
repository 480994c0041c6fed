# Notes

## Open questions

- **Are ties meant to be outside rule 14?** The rule for requests counts them as lost, and is followed as given.
  So a piece can go twice if it takes exactly 60 hours, or if two batches are sent with the same `--at` and
  a request is written between their arrivals.

## Rules that must always hold

1. No mail that I send is larger than the size limit, headers included.
2. What I send in a day never exceeds the allowance, however often I run the command.
3. A less urgent piece never takes room that a more urgent one could have used.
4. The attachments that come out are the ones that went in, byte for byte. None is released changed, except
   by damage that README.md says can go unnoticed.
5. A message with a missing piece, or two conflicting copies of one, is never released.
6. A resend request asks only for pieces that are missing.
7. Lost, repeated or reordered mail, or a power cut, never loses a message or releases it twice.
8. Once a batch's receipts keep the first piece back, a first piece goes by the next fresh day's `send`.
   Receipts then go first again.
9. However often I retry a message, and however its mail is lost, repeated or reordered, it's released
   at most once.
10. A released edition is byte for byte the file that I queued, whatever was lost, repeated, replaced,
    retried or canceled.
11. No edition is released twice, or after a newer one of its list.
12. `forget` never removes an unfinished message, or drops a receipt that's due.
13. A station never gives one number to two messages.
14. If every batch is taken in whole, in order and within 60 hours, no request makes a piece go twice.
    A lost piece still goes again.
15. `receive` never removes a mail that it hasn't read.

## Other rules

Sending
- A station has one peer. Every piece goes to it, whatever a saved email's To header says.
- Receipts and requests go first, then urgent, normal and low pieces, with the oldest message first.
  A mail that doesn't fit is passed over, and a smaller one may use the room.
- A request that's only being repeated after silence goes after the other receipts. Each group is in
  order of number.
- A `send`'s first piece is the due piece that comes first in that order, among those within both limits.
  If it stays behind, but would have fitted without the batch's receipts, the pieces have the turn. They
  keep it until a `send` writes whichever piece is then first, even through a time with none due.
- On their turn, `send` keeps room for the first piece, if it fits in what's left of the day. Other mail
  shares the rest in the usual order, and receipts are still written first. A receipt that doesn't fit
  stays due, and counts as waiting.
- A day is a UTC date. Every byte written to outgoing/ counts against it, including receipts. Incoming
  mail doesn't, and nor do the headers that mail servers add later.
- A limit is at least 512 bytes. Pieces are cut to the smaller of the two limits.
- An email is refused if one of its lines can't fit in a piece.
- An attachment's name is sent exactly, with any spaces at its ends. An email is refused if that
  can't be done, as when a name has a line break. But `queue` replaces bytes in a name that aren't
  UTF-8.
- `queue` sends a subject exactly, and refuses one that has a line break.
- `queue-email` drops Satmail-List and Bcc, though not Resent-Bcc, and re-encodes any part that mail
  servers could alter, which can break a signature. It refuses a file with no headers, and a part whose
  encoding is binary or unknown.
- `queue-email` only folds a header, unless it has 8-bit text or a line that can't be folded to 256
  bytes. Such a header is encoded anew, which can garble an address in it.
- `retry` cancels the old number and queues the email under a new one, cut to the current limits. Its id
  is `NEW-FIRST.CHECKSUM@satmail`, where FIRST is the number under which the email was first queued.
  If the other end had part of the old one, it goes on asking for it until it releases the message, or
  the old one is canceled there too.
- A retry's id is a few bytes longer, so it can take more pieces, or be refused if a line only just fitted.

Acknowledgments
- Any piece that arrives, even a repeat, is answered at the next `send`, with one receipt for its message.
- After 60 hours of silence, a receiver repeats its request. A sender repeats one piece, to get an answer.
- A request brings back a sent, unacknowledged piece that it asks for in just two cases. Either the piece
  last went at least 60 hours before the request was written, or the request newly acknowledges one that
  last went at the same time or later, but not after it was written. That one counts even if it was due again.
- A request brings back an acknowledged piece if it was written after the one that acknowledged it.
- A request that's too long for one mail asks for the first gaps, and later ones ask for the rest.
- A blocked message is answered with "refused", and its sender then stops until `retry` or `cancel`.

Receiving
- Mail is rejected unless its From address is the peer's. That catches mix-ups, but not forgery.
- `receive` reads the plain files in incoming/ and its subfolders, apart from names that start with a
  dot. Save a file under such a name until it's whole.
- A mail that's saved over a file which `receive` has read is left for the next one. If the old file was
  rejected, its reason is still reported, marked `(since replaced or removed)`, but it isn't in rejected/.
- `receive` renames each file to satmail-held while it checks that it's the one that it read. A file can keep
  that name after a crash, or if its own is taken again meanwhile, and is then read like any other.
- A file holds one mail. An mbox file of several is rejected, and `queue-email` refuses it too.
- A piece that's rejected as mbox (README.md, Limits) neither starts nor changes a message. If an older
  version took one in, its message is blocked once it's whole.
- A piece is rejected if its type or number has a comment, as in `number=1 (first)`.
- Any two copies of a piece that differ, other than in CR LF against LF, block their sending for good,
  even if one is plainly damaged. A blocked sending's pieces are deleted, apart from a conflicting copy.
- A conflicting copy that comes after its sending was released or closed is only reported.
- Pieces also conflict if they disagree about the total, or one's number is beyond it.
- A message is also blocked if it fails its checksum, its MIME is broken, or it's itself a piece of a
  larger one. So a gateway that adds a footer or a blank line to satmail's pieces blocks their message.
- Another program's message is blocked if a piece stops inside a line, unless it's the last piece, and that
  line is the whole email's own closing boundary. A part's or a forwarded email's doesn't count.
- In quoted-printable, an `=` that starts neither two hex digits nor a soft line break stays, here and in
  `queue-email`. One that ends the line before a boundary is a soft line break. One that ends the file isn't.
- An attachment is saved under another name only if its own is empty, a path, hidden, unprintable, over
  230 bytes or like one that's already taken. Case, and spaces at the ends, don't tell names apart.
- A text part that has no name and isn't marked as an attachment stays in message.eml.
- A forwarded email inside a message stays in message.eml. Only its own attachments are saved as files.
  But if it's encoded as a whole, in base64 or quoted-printable, it's saved as one file.
- A folder in outgoing/ or completed/ appears whole. If its name is taken, it gets `.2`, `.3` and so on.

Sendings
- Ids with the same first number and checksum, the original included, are sendings of one message. An
  email that's queued again is a new message, and so is a retry from a version whose ids had no FIRST.
- Each sending has its own number at the receiver, and collects only its own pieces. A blocked or
  canceled one stays so, and doesn't stop another.
- The first sending that's whole and sound is released. If one `receive` completes several, it's the one
  with the receiver's lowest number.
- Any other that's still collecting, or that arrives later, is closed at once and answered "complete".
  Its pieces are counted as a released message's are.
- `receive` reports each closed sending once, after any "released" lines, as `message 4 was already
  released as message 2`. That leaves the exit code 0. `status` shows `in 4 "Order": released as message 2`.

Sending editions
- Each direction has its own lists. Editions count from 1, and a replaced or canceled one keeps its number.
- A list's name that starts with a hyphen may have to be joined to its option, as in `--list=-a`.
- An edition has begun once a piece of any of its sendings has been sent. Its base is the newest earlier
  edition that has begun and isn't canceled. A refused one still counts, and `retry` cancels no edition.
  A canceled one that's then shown as delivered counts again.
- It goes as changes only if that makes a smaller email. It goes whole if this station's copy of its base
  is lost, damaged or no longer kept.
- A new edition replaces an unfinished one of its list that hasn't begun.
- Whole or not, an edition waits until any sending of its base is delivered. Meanwhile the base's pieces
  go at the more urgent of their two urgencies, though `status` shows each one's own. `send` doesn't
  count the waiting edition's pieces, since they aren't due.
- Canceling a base cancels the edition that's waiting for it. `retry` sends the same email as the same
  edition, and prints which, as `queue` did. Whatever waited still waits.
- The email's first line is `Satmail-List: stock 1` if it's whole, or `Satmail-List: stock 3 1 SUM` for
  edition 3 changed from 1. SUM is the new file's checksum, made as in ids.
- For changes, the attachment's name gains `.changes`. It holds instructions that each end in LF:
  `copy 5-9` copies those lines of the base, and `add 12` adds the 12 bytes that follow. A line includes
  its LF. Every line that the base has is copied, in as few instructions as possible.
- The sender keeps at most three files of a list: its newest delivered edition, and the two newest
  after it that are unfinished or have begun.

Receiving editions
- Only a message with satmail's id, and with that header as its first line, is an edition.
- The receiver keeps its own copies of each list's three newest released editions.
- An edition is blocked if it isn't newer than every released edition of its list, its base isn't kept,
  its header or changes are malformed, it hasn't exactly one attachment, or the result fails SUM.
- If one `receive` completes several editions, they're judged in order of the receiver's numbers.
- An edition's file is saved under the name that it was queued with, by the same rules as any attachment.

Forgetting
- `forget` takes each outgoing sending that's delivered, canceled or replaced, and each incoming one that's
  released, closed, blocked or canceled and has no receipt due. It's never listed or counted again.
- `retry` and `cancel` treat a forgotten number as unknown. New numbers go on from the highest ever given.
- A late receipt for a forgotten message counts as repeated, and changes nothing. So an edition that's
  forgotten while canceled can't become a base by that receipt, and its copy isn't kept for it.
- A late piece of a forgotten message is counted, checked and answered as if it weren't forgotten. A retry
  of one that was released is closed under a new number, and names the forgotten one.
- A forgotten edition keeps its number, and if it was delivered or released it can still be a base.
- Of a forgotten outgoing message, the station keeps its id, urgency, outcome and edition. Of an incoming
  one, it keeps its id, outcome and subject, and each piece's checksum. These records stay for good.

The station's folder
- Its folders can't be symbolic links.
- Its empty folders may be removed between commands. Opening it brings back those that `init` made.
- An older version's station opens, but once this version has changed it, the older one can't open it.
- If a message's file in .satmail/spool is lost, `send` or `receive` fails when it needs that file,
  until it's restored or the message is canceled. `send` doesn't notice if bytes there have changed.

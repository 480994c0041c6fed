# Notes

## Rules that must always hold

1. No mail that I send is larger than the size limit, headers included.
2. What I send in a day never exceeds the allowance, however often I run the command.
3. A less urgent piece never takes room that a more urgent one could have used.
4. Once a batch's receipts keep the first piece back, a first piece goes by the next fresh day's `send`.
   Receipts then go first again.
5. A released attachment or edition is byte for byte the file that was queued, whatever was lost, repeated,
   replaced, retried or canceled. The one exception is damage that README.md says can go unnoticed.
6. A message with a missing piece, or two conflicting copies of one, is never released.
7. No message or edition is released twice, whatever the retries, the power cuts, and the mail that's lost,
   repeated or reordered. No edition is released after a newer one of its list.
8. No message is lost to a power cut, or to mail that's lost, repeated or reordered. `receive` never removes
   a mail that it hasn't read, and `forget` never removes an unfinished message or a receipt that's due.
9. A resend request asks only for pieces that are missing.
10. If batches are sent at different times, and each is taken in whole, in order and less than 60 hours
    later, no request makes a piece go twice. A lost piece still goes again.
11. A station never gives one number to two messages.

## Other rules

Queueing
- A station has one peer. Every piece goes to it, whatever a saved email's To header says.
- A limit is at least 512 bytes. Pieces are cut to the smaller of the two limits, and an email is refused if
  one of its lines can't fit in a piece.
- An attachment's name, and the subject that's given to `queue`, are sent exactly, with any spaces at their
  ends. An email is refused if that can't be done, as when one has a line break. But `queue` replaces bytes
  in a name that aren't UTF-8.
- `queue-email` drops Satmail-List and Bcc, and re-encodes any part that mail servers could alter, which can
  break a signature. It refuses a file with no headers, and a part whose encoding is binary or unknown.
- `queue-email` only folds a header, unless it has 8-bit text or a line that can't be folded to 256
  bytes. Such a header is encoded anew, which can garble an address in it.
- `retry` cancels the old number and queues the email under a new one, cut to the current limits. Its id
  is `NEW-FIRST.CHECKSUM@satmail`, where FIRST is the number under which the email was first queued. That's
  a few bytes longer, so a retry can take more pieces, or be refused if a line only just fitted.

Sending
- Receipts go first, and a request that's only being repeated after silence goes after the others. Then
  come urgent, normal and low pieces. Each group is in order of number. A mail that doesn't fit stays due
  and counts as waiting, and a smaller one may use the room.
- If the first piece stays behind, but would have fitted without the batch's receipts, the pieces have the
  turn. `send` then keeps room for whichever piece is first, if it fits in what's left of the day. They have
  the turn until it goes, even through a time with none due.
- A day is a UTC date. Every byte written to outgoing/ counts against it, including receipts. Incoming
  mail doesn't, and nor do the headers that mail servers add later.

Receipts
- Any piece that arrives, even a repeat, is answered at the next `send`, with one receipt for its message.
- After 60 hours of silence, a receiver repeats its request. A sender repeats one piece, to get an answer.
- A request brings back a sent, unacknowledged piece that it asks for in just two cases, and in both a tie
  counts as lost. Either the piece last went at least 60 hours before the request was written, or the
  request newly acknowledges one that last went at the same time or later, but not after it was written.
  That one counts even if it was due again.
- A request brings back an acknowledged piece if it was written after the one that acknowledged it.
- A request that's too long for one mail asks for the first gaps, and later ones ask for the rest.
- A blocked message is answered with "refused", and its sender then stops until `retry` or `cancel`.

Taking in mail
- Mail is rejected unless its From address is the peer's. That catches mix-ups, but not forgery.
- `receive` reads the plain files in incoming/ and its subfolders, apart from names that start with a
  dot. Save a file under such a name until it's whole.
- A mail that's saved over a file which `receive` has read is left for the next one. If the old file was
  rejected, its reason is still reported, marked `(since replaced or removed)`, but it isn't in rejected/.
- `receive` renames each file to satmail-held while it checks that it's the one that it read. A file can keep
  that name after a crash, or if its own is taken again meanwhile, and is then read like any other.
- A file holds one mail. An mbox file of several is rejected, and `queue-email` refuses it too.
- A piece is rejected as mbox if its file starts with `From `, and either ends in a blank line or has a line
  that starts with one or more `>` and then `From `. It neither starts nor changes a message. If an older
  version took one in, its message is blocked once it's whole.
- A piece is rejected if its type or number has a comment, as in `number=1 (first)`.

Blocking
- Any two copies of a piece that differ, other than in CR LF against LF, block their sending for good, even
  if one is plainly damaged. So do pieces that disagree about the total, or one whose number is beyond it.
  A conflict that comes after its sending was released or closed is only reported.
- A message is also blocked if it fails its checksum, its MIME is broken, or it's itself a piece of a
  larger one. So a gateway that adds a footer or a blank line to satmail's pieces blocks their message.
- Another program's message is blocked if a piece stops inside a line, unless it's the last piece, and that
  line is the whole email's own closing boundary. A part's or a forwarded email's doesn't count.
- A blocked sending's pieces are deleted, apart from a conflicting copy.

Releasing
- Ids with the same first number and checksum, the original included, are sendings of one message. An
  email that's queued again is a new message.
- Each sending has its own number at the receiver, and collects only its own pieces. A blocked or
  canceled one doesn't stop another.
- The first sending that's whole and sound is released. If one `receive` completes several sendings or
  editions, they're judged in order of the receiver's numbers.
- Any other sending that's still collecting, or that arrives later, is closed at once and answered
  "complete". Its pieces are counted as a released message's are.
- `receive` reports each closed sending once, after any "released" lines, as `message 4 was already
  released as message 2`, which isn't a problem. `status` shows `in 4 "Order": released as message 2`.

Attachments
- An attachment is saved under another name only if its own is empty, a path, hidden, unprintable, over
  230 bytes or like one that's already taken. Case, and spaces at the ends, don't tell names apart.
- A text part that has no name and isn't marked as an attachment stays in message.eml.
- A forwarded email inside a message stays in message.eml. Only its own attachments are saved as files.
  But if it's encoded as a whole, in base64 or quoted-printable, it's saved as one file.
- In quoted-printable, an `=` that starts neither two hex digits nor a soft line break stays, here and in
  `queue-email`. One that ends the line before a boundary is a soft line break. One that ends the file isn't.

Sending editions
- Each direction has its own lists. Editions count from 1, and one that's replaced, canceled or forgotten
  keeps its number.
- A list's name that starts with a hyphen may have to be joined to its option, as in `--list=-a`.
- An edition has begun once a piece of any of its sendings has been sent. Its base is the newest earlier
  edition that has begun and isn't canceled, even if it's refused or forgotten. A canceled one counts again
  if it's shown as delivered before it's forgotten.
- An edition goes whole if this station's copy of its base is lost, damaged or no longer kept.
- Whole or not, an edition waits until any sending of its base is delivered, and `send` doesn't count its
  pieces as waiting. `status` shows the base's own urgency, even while it goes at the edition's.
- `retry` sends the same email as the same edition, and prints which. It cancels no edition.
- The email's first line is `Satmail-List: stock 1` if it's whole, or `Satmail-List: stock 3 1 SUM` for
  edition 3 changed from 1. SUM is the new file's checksum, made as in ids.
- For changes, the attachment's name gains `.changes`, which the receiver takes off again. It holds
  instructions that each end in LF: `copy 5-9` copies those lines of the base, and `add 12` adds the 12 bytes
  that follow. A line includes its LF. Every line that the base has is copied, in as few instructions as
  possible.
- The sender keeps at most three files of a list: its newest delivered edition, and the two newest after it
  that are unfinished, or have begun and aren't forgotten.

Receiving editions
- Only a message with satmail's id, and with that header as its first line, is an edition.
- The receiver keeps its own copies of each list's three newest released editions.
- An edition is blocked if it isn't newer than every released edition of its list, its base isn't kept,
  its header or changes are malformed, it hasn't exactly one attachment, or the result fails SUM.

Forgetting
- `forget` counts each sending by itself, and only once. `retry` and `cancel` treat a forgotten number as
  unknown.
- A retry of a message that was released and forgotten is closed under a new number, and names the
  forgotten one.
- Of a forgotten outgoing message, the station keeps its id, urgency, outcome and edition. Of an incoming
  one, it keeps all that it needs to count, check and answer late pieces. These records stay for good.

The station's folder
- Its folders can't be symbolic links.
- Its empty folders may be removed between commands. Opening it brings back those that `init` made.
- A folder in outgoing/ or completed/ appears whole. If its name is taken, it gets `.2`, `.3` and so on.
- A station that an older version saved opens. Once a newer version has changed it, the older one may not
  be able to open it.
- If a message's file in .satmail/spool is lost, `send` or `receive` fails when it needs that file,
  until it's restored or the message is canceled.

## Rarer limits

README.md has those that a storekeeper could well meet.

Sound mail that's refused
- A space at the end of a base64 line blocks its message, and so does a comment after a transfer encoding,
  as in `7bit (plain)`. `queue-email` refuses both too.
- Another program's id that's like satmail's, such as `20270108.4711@satmail`, is taken to hold a checksum,
  so its message is blocked.

Attachments, none of which brings a warning
- A delivery report, a read receipt or a `multipart/related` page isn't saved as a file, even if it's marked
  as an attachment. It's still in message.eml. A `message/external-body` link gives an empty file.
- A name that's given in several sections is garbled in some charsets, such as EUC-KR and ISO-2022-JP.
- A name can be taken by a file that was renamed. So f.csv, f.csv and 2-f.csv are saved as f.csv, 2-f.csv
  and 2-2-f.csv.

Receipts
- Receipts don't take turns with each other. With an allowance near 512 bytes, one long message's daily
  request can keep an urgent one's back for weeks.
- If another program's id is over 64 bytes, a request gives only its checksum, and no subject. So its sender
  can't tell what to resend.

The station
- `init` accepts the station's own address as its peer. It can then "deliver" a message to itself.
- `receive` passes over symbolic links in incoming/ in silence.
- `receive` reads a Maildir's tmp/ like any subfolder, so a half-written piece there blocks its message.
- Damage to .satmail/state may go unnoticed, and can even make a command delete a queued message's pieces.
  An outgoing piece that has changed in .satmail/spool is sent, and only refused at the other end.

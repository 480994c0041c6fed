# Satellite Mail in Pieces

`satmail` is for a storekeeper who exchanges stock lists over a link that limits the size of an email and
often loses mail. It cuts a large email into numbered pieces, and sends as many as each day's allowance of
bytes permits, the most urgent first. At the other end, it joins the pieces and asks again for only the
missing ones. Once a message is whole, it's *released*, which means that it's saved for you to read.

`satmail` only writes and reads files, and your own mail program moves them over the link. The pieces are
standard MIME partial messages (RFC 2046). Python's email package writes and reads them, in a sandbox with
no files and no network.

Build it with `stet build -o out/satmail`, which needs Python 3.11 or later and a C compiler. Keep
out/satmail.foreign beside the program, and put out/ on your PATH.

## Try it

Each end of the link has a folder, called a station. Here both are on one machine, and `mv` is the link.

```sh
satmail base init --address stores@base.example --peer depot@port.example --size-limit 4000 --allowance 50000
satmail port init --address depot@port.example --peer stores@base.example --size-limit 4000 --allowance 50000
seq 3000 > stock.csv
satmail base queue stock.csv --subject "January stock" --urgency urgent

satmail base send
rm base/outgoing/*/*-piece-3.eml        # the link loses one
mv base/outgoing/*/*.eml port/incoming
satmail port receive                    # releases nothing yet

satmail port send                       # writes "resend 3"
mv port/outgoing/*/*.eml base/incoming
satmail base receive

satmail base send                       # writes just piece 3
mv base/outgoing/*/*.eml port/incoming
satmail port receive
cmp stock.csv port/completed/1/attachments/stock.csv
```

`cmp` prints nothing, because the file has arrived unchanged.

## Commands

Each day, save the new mail in incoming/, run `receive` and then `send`, and mail what's in outgoing/.
The other end answers with a *receipt*, which says that a message is complete or refused, or is a *request*
for its missing pieces.

| `satmail STATION …` | What it does |
|-|-|
| `init` | Makes a station. Both limits are in bytes. Leave some margin for the headers that mail servers add. |
| `queue FILE… --subject TEXT` | Writes an email with those files, and queues it. It takes `--note TEXT`, and `--urgency` with urgent, normal or low. |
| `queue FILE --subject TEXT --list NAME` | Queues that list's next edition, as changes if that's smaller. `--whole` sends all of it anyway. |
| `queue-email FILE` | Queues an email that a mail program has saved. It takes `--urgency` too. |
| `send` | Writes receipts, resend requests and pieces to a new folder in outgoing/, as far as the day's allowance goes. If there isn't room for both, receipts and pieces take turns. |
| `receive` | Takes in the files in incoming/, and removes them. A whole message appears in completed/, as message.eml and attachments/. Mail that it can't use is moved to rejected/. |
| `status` | Shows the limits, and each message's number and progress. |
| `retry N` | Sends message N afresh, after the other end refused it or a limit was lowered. If it had already arrived, it isn't released again. |
| `cancel N` | Gives up on message N, in either direction, and on any edition that's waiting for it. |
| `forget` | Clears out every finished message, so that `status` lists just the rest. |
| `limits` | Changes `--size-limit` or `--allowance`. |

`--at 2027-01-08T06:00:00Z` runs a command as if at that time. The exit code is 1 if a command
failed or something needs your attention, and 2 for a wrong command line. NOTES.md has the finer rules.

## Sending only what changed

If you send the same list again and again, give it a name with `--list`. Each version of it is then an
*edition*, and can go as changes to an earlier one, its *base*. The other end still gets the whole file.
This example goes on with the two stations from above.

```sh
satmail base queue stock.csv --subject Stock --list stock   # 6 pieces, as edition 1 of stock
satmail base send
mv base/outgoing/*/*.eml port/incoming
satmail port receive

echo 3001 >> stock.csv
satmail base queue stock.csv --subject Stock --list stock   # 1 piece, as edition 2, changed from 1
satmail base status                                         # message 3 is waiting for edition 1
satmail port send                                           # says that edition 1 is complete
mv port/outgoing/*/*.eml base/incoming
satmail base receive

satmail base send
mv base/outgoing/*/*.eml port/incoming
satmail port receive
cmp stock.csv port/completed/3/attachments/stock.csv
```

NAME is 1 to 20 of a-z, 0-9 and hyphen. An edition waits until its base is delivered, and a newer one
replaces it if none of it has been sent. Each station keeps its own copies, so you can edit or delete
what's in completed/.

If an edition is refused because the other end no longer has its base, or the result fails its
checksum, `retry` would only send the same changes again. Cancel it, and send the file whole:

```sh
satmail base queue stock.csv --subject Stock --list stock   # say that this one, message 4, is refused
satmail base cancel 4
satmail base queue stock.csv --subject Stock --list stock --whole
```

## Clearing out old messages

`status` lists every message until you run `forget`, which clears out the finished ones.

```sh
satmail base forget     # forgot 3 messages
satmail base status     # lists just messages 3 and 5
```

An outgoing message is finished if it's delivered, canceled or replaced. A refused one isn't, since you
may still retry it. An incoming one is finished if it's released, canceled, *blocked* (it can't be used)
or *closed* (it was released under another number). It must also have no receipt due, so run `forget` after
`send`. Other messages keep their numbers, lists go on from their last editions, and incoming/, outgoing/,
completed/ and rejected/ are untouched.

A late receipt for a forgotten message counts as repeated. A late piece is still answered, and doesn't
bring the message back.

## Limits

These are the ones that you could well meet. NOTES.md has the rarer ones.

Sending
- A request can't tell lost mail from late mail. A missing piece counts as lost after 60 hours, or once one
  that went at the same time or later has arrived. So slower or reordered mail can still go twice, and a
  wholly lost batch can wait longer.
- Both stations' clocks must be roughly right, or lost pieces are resent slowly, or late ones go twice.
- While no receipts come back, the repeats of many older messages can fill each day, so that newer ones of
  the same urgency never start.
- If `send` is killed, its batch may only appear at the next command, though it counts against the day of
  that `send`. So outgoing/ can then gain nearly two days' allowance in one day, with no warning.
- A retry goes on even if the original is then delivered. Cancel it to save the bytes.
- The other end isn't told when you cancel or retry a message. If it has some of the old pieces, it asks
  for the rest until a retry is released, or the message is canceled there too.
- An edition doesn't inherit the urgency of the one that it replaces, so give `--urgency` again.

Saved emails
- `queue-email` may re-encode the parts of a forwarded email, and keeps that email's Bcc. It also keeps any
  Resent-Bcc. To send an email exactly, use `queue FILE.eml`.
- It adds a space after a header that has nothing on its first line, such as an empty `Subject:`. A gateway
  that trims lines then blocks the message, and every retry of it.
- It labels a header that's in raw UTF-8 as `unknown-8bit`, so a mail program may show it wrongly.

Receiving
- Save pieces as .eml. A piece that saving as mbox may have changed is rejected. A receipt, or an email for
  `queue-email`, may be an mbox file of one mail.
- Other programs send no checksum, so their messages are only checked for broken MIME, and for a piece that
  stops inside a line. Other damage, such as a line that's lost or added, can go unnoticed, and `receive`
  gives no warning of that.
- `receive` doesn't check the To address, so it takes in mail that your peer meant for another station. If
  that's an edition, your own edition with that name and number is then refused.
- A piece whose id is damaged on the way is taken for another message's, which is asked for until it's
  canceled. If it was the only piece, its message can be released twice. An edition can't, but if the id
  no longer looks like satmail's, its email comes out as an ordinary message.
- An edition has no size limit. So a forged mail whose changes copy the base over and over can run
  `receive` out of memory, until it's taken out of incoming/.

Stations
- A station that's made afresh counts from 1 again. The other end refuses editions that aren't newer than
  its own, so use new names for your lists. And if the very same email gets the same number as before, it's
  taken for a repeat: nothing is released, though you're told that it was delivered.
- `forget` doesn't erase every trace. So that late mail can't release a message twice, .satmail keeps a
  short record of each one. For an incoming one, that has its subject and a checksum of each piece.
- Keep both ends up to date. A satmail whose `queue` has no `--list` releases an edition's changes as they
  came, and keeps no base. A retry can be released twice if it's made or received by a satmail whose
  retries don't have two numbers at the start of their ids, as in `2-1.`.

## How sure it is

Below, a message's *sendings* are the original and its retries. The *first piece* is the due piece that's
first in line, among those within both limits.

### Proved

The proofs cover what a command decides, for every input. `stet prove` checks them.

Sending
- No mail in a batch is over the size limit, headers included. Every byte of a batch counts against the
  day's allowance, and no batch goes past it.
- No receipt or piece is in a batch twice. Receipts come first, and then pieces by urgency. A request
  that's only being repeated goes after the other receipts.
- A piece that's due stays behind only if it's over the size limit, or doesn't fit beside the mail ahead
  of it. A receipt may also have to leave room for the first piece, on the pieces' turn.
- If receipts crowd out the first piece, the pieces get the turn. The first piece then goes as soon as it
  fits in what's left of a day, and only that gives the turn back.
- No piece goes for a sending that's delivered, refused, canceled or replaced.
- The places chosen for cutting an email are at the ends of lines, and lose or repeat no byte.

Releasing
- A sending is released only if no piece is missing, and no two copies that were taken in conflict.
  `receive` takes in no more pieces once it has begun to release.
- What's released was joined from that sending's own pieces, in order, going by their SHA-256.
- A sending that's released, closed, blocked or canceled at the receiver stays so.
- A retry's id marks it as a sending of the same message. At most one sending of a message is released, if
  their ids arrive intact (see Limits). Another is closed only after that release, and names it.

Receipts
- A request asks only for pieces that haven't been taken in, and for all of them unless it's shortened to
  fit a mail. Up to the total that the pieces gave, it acknowledges only those taken in.
- "Complete" is said only of a released or closed sending, and "refused" only of a blocked or canceled one.
- While a message is being sent, a new request acknowledges just the pieces that it says have arrived.
  It makes due just those that it asks for and shows to be lost, by NOTES.md's rule and the two stations'
  clocks.
- Mail that's only late isn't sent again. That is, a request brings back no sent piece if it acknowledges
  nothing in the newest batches, which went less than 60 hours before it, and asks for nothing older.

Editions
- No piece of an edition goes until its base is delivered. Meanwhile the base goes at the more urgent of
  their two urgencies.
- An edition is released only if it's newer than every released edition of its list, so none is released
  twice. A whole edition's file is its email's only attachment.
- A list's next number is above all its earlier ones, and its next base is its newest edition that has
  begun to be sent and isn't canceled. Replacing stops just that list's unfinished editions that haven't
  begun.

Forgetting
- `forget` takes just the finished messages, and doesn't change which receipts and pieces are due. The
  rules for releasing hold for forgotten messages too.
- A late receipt changes nothing in a forgotten message. So if you retry a base and then forget its first
  sending, an edition that's waiting needs the retry's own receipt.
- Each new number is above all that the station gave before, even after `forget`.

### Checked on every run

Nothing is proved about the Python, or the search for changes, so the program checks their work as it goes.
- Before an email is queued, its attachments are unpacked, and their names and bytes are compared with
  the originals. Each piece is measured and read back.
- Before changes are queued, they're applied to the base, and the result is compared with the file.
  The copy of the base is first compared with the checksum that it was queued with.
- Each piece that's read from the disk for a release is compared with the SHA-256 that it arrived with.
- A message from another `satmail` is released only if it has the checksum that's in its id.
- A file that's rebuilt from changes is released only if it has the checksum in its edition's header.

### Only tested

`stet test --scripts` runs the tests. Those that run whole commands are in src/scenes/, with a file for
each topic. No real mail program or server has been tried.

The proofs leave these jobs to the tests.
- Reading and writing files, remembering things between runs and printing aren't proved for any command.
- In sending, it isn't proved that the cuts become numbered pieces, that cutting fails only for a line that
  can't fit, or that older messages go first. Nor is it proved that `send` finds every receipt that's due,
  tells which requests are repeats, and marks what went as sent.
- In releasing, it isn't proved that a piece's id and number are read rightly, or that a sound message is
  released and not blocked. The same goes for merging another program's headers, unpacking and naming
  attachments, choosing between two whole sendings, and closing those that were still collecting.
- For receipts, it isn't proved that their text reads back, that no request repeats a piece over a whole
  exchange, or that a lost piece gets through.
- For editions, it isn't proved that `queue` acts on the rules above, or that an edition is marked as begun.
  The same goes for writing and reading the header that names one, keeping copies, the reasons for a
  refusal, and what `retry` and `cancel` do to one.
- It isn't proved that every new message takes a new number, or that an email which is queued again is a
  new message.

The tests also show the following.
- Attachments come out byte for byte, up to 50 MB, and under their own names, apart from the changes
  in NOTES.md. Pieces can be exchanged with a separate script that follows RFC 2046.
- Editions come out byte for byte, up to 48 MB. Changes have as few instructions as a plain search
  finds, and 100 edits to 200,000 lines take under 4,000 bytes of them, however the lines repeat.
  Neither end keeps more than three copies of a list.
- Messages get through once, over a link that loses, repeats, delays and reorders mail.
- With a small allowance and mail coming in every day, a first piece and a receipt each go at least
  every other day.
- Both stations agree with a separate model (src/season.tests) over random runs of 16 or 24 turns. Those
  have different limits and urgencies, damaged and conflicting copies, several sends in a day, a clock
  that's set back, editions, `retry`, `cancel`, `forget` and `limits`. Once the link is good again, and the
  allowance is several times the size limit, every message that wasn't canceled or replaced gets through.
- A piece that saving as mbox may have changed is rejected. Another program's last piece may stop inside a
  line only at its email's own closing boundary. Quoted-printable keeps each `=` that starts no escape.
- A mail that's saved over a file at any point of `receive`, even one that's then killed, is taken in by
  that run or the next.
- After a kill, a power cut or a disk failure, a command is either done or not done, and two commands
  on one station take turns.
- Every command does the same after the station's empty folders are removed.
- Stations that four earlier versions saved still open.

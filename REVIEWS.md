# Reviews

## 2027-01-08, at 47cad23

Everything below was seen in the built program. I tried:
- 45 odd emails, each through `queue-email` and as another program's pieces, and odd names, subjects and dates.
- 30 random runs of 130 commands, with editions, `retry`, `cancel` and `forget`, over a link that loses,
  repeats and reorders. Nothing was released twice, out of order or changed, and `forget` took nothing unfinished.
- Links that lose nothing, but take one to three days.
- Files cut short, changed, linked, piped or replaced while in use, and a piece inside a message.
- 300 MB in 411 pieces, 10 MB in 58,482, an edition of 10 million lines, and 3,000 attachments. All were
  released, and the slowest command took 28 s.

### Bugs, worst first

**1. When each day's mail crosses, nearly every piece is sent twice, though none is lost.**
- Input: README.md's two stations, and `seq 50000 > stock.csv` queued at base (106 pieces, 419,941 bytes).
  Each day both run `receive` and then `send`, base at 06:00 and port at 06:01. Then both outgoing/ folders
  are moved across. Both clocks are right.
- Right: about 106 pieces go, and the file is released on day 10, as happens if port sends at 05:59. This is
  README.md's daily routine, and SPEC.md's purpose is to resend only what's missing.
- Seen: 200 pieces and 792,274 bytes go, and it's released on day 17, with no warning. Day 3 repeats day 2's
  pieces, 13 to 24, day 5 repeats day 4's, and so on. If mail takes two days, 190 have gone by the release
  even with port sending first. Each step keeps to NOTES.md's rule about requests, so that rule allows this.

**2. `receive` deletes a mail that it hasn't read, if it replaces a file during the run.**
- Input: the 1,828 pieces of a 5 MB file in incoming/, the first of them named 0.eml. Half a second into
  `receive`, rename a hidden file that holds another one-piece message to 0.eml. (Names can repeat in real
  use: every one-piece mail has the subject "Piece 1 of 1".)
- Right: the new mail is taken in, or left for the next `receive`. It was saved as NOTES.md says.
- Seen: `1828 new, 0 repeated, 0 rejected` and exit 0. The new mail isn't in incoming/, rejected/ or `status`.
  By NOTES.md, satmail would send it again after 60 hours. Another program wouldn't.

**3. A space at the end of a base64 line blocks a sound message.**
- Input: another program's only piece, whose attachment is the base64 line `YWJj` and then a space.
- Right: it's released with the file `abc`, as it is without the space. RFC 2045, section 6.8, says to ignore
  white space, so its MIME isn't broken. The same padding is ignored in quoted-printable.
- Seen: `message 1 won't be released: part of it is damaged (InvalidBase64CharactersDefect)`, and the piece is
  deleted. `queue-email` refuses such an email too.

**4. An attached delivery report isn't saved as a file.**
- Input: an email with a `message/delivery-status` part that has `Content-Disposition: attachment;
  filename="details.txt"`, through `queue-email` or from another program. A read receipt
  (`message/disposition-notification`) does the same.
- Right: attachments/details.txt. NOTES.md leaves out only unnamed text and forwarded emails.
- Seen: it's released with no such file, and no warning. The part is only in message.eml.

### Gaps for the owner to decide

- **Should another program's message come with a warning that it wasn't checked?** With one piece cut short at
  the end of a line, a 13,893-byte file was released as 13,323 bytes, with the usual line and exit 0.
- **Should the blank line that ends a one-mail mbox file count as part of the piece?** With pieces saved that
  way, satmail's own message is blocked. Another program's CSV is released with a blank line added for each piece.
- **Should a retry stop once its first sending is delivered?** After `message 1 was delivered`, `send` still
  wrote all six pieces of its retry, 20,791 bytes.
- **Should the other end hear of a cancel?** It was still asking for a canceled message 400 days later. After
  `forget`, the sender just counts those requests as repeated, and nothing there says which message they're for.
- **May a station that's made afresh reuse an id?** Its first `queue-email` had the same file as the old
  station's first. The other end took it for a repeat and released nothing, and the sender said "delivered".
- **Should damage inside .satmail be noticed sooner?** Of 207 one-bit changes to a state file, 94 were accepted,
  and one made `status` delete a queued message's pieces. A changed piece in the spool is sent, and only
  refused at the other end.
- **Should `receive` mention symbolic links in incoming/?** It passes over them in silence.
- **Should `queue-email` label UTF-8 headers as UTF-8?** `Subject: Größe` arrives in message.eml as
  `=?unknown-8bit?q?Gr=C3=B6=C3=9Fe?=`, so a mail program has to guess. satmail itself shows it correctly.
- **Should `queue-email` drop Resent-Bcc?** The other end can read it.

A one-piece message with a damaged id is still released twice, which the owner has accepted. I didn't try the
accepted limits on wrong clocks and on a forged edition's memory.

## 2027-01-08, at c1b3a64: a second look

The code is unchanged, so the findings above still stand. Everything below was seen in the built program. I tried:
- Six 45-day runs over a lossy link, with three commands at once, `retry`, `forget`, and 403 real kills.
  No message was lost, changed or released twice.
- 300 random emails with known attachments, through `queue-email` and as another program's shuffled pieces.
  All 1,800 files matched. Also about 40 emails with unusual charsets, names, boundaries and encodings.
- Odd file names in incoming/, odd command lines, and files and folders that go missing.
- A link that works one way, unequal allowances, a gateway that trims lines, and misdelivered mail.
- 12,000 messages in one `receive` (43 s), and 5,000 rejected files (2 s).

### Bugs, worst first

**1. Another program's damaged attachment is released changed, in two cases that NOTES.md says are blocked.**
- Input: (a) its only piece holds a one-part email with `Content-Disposition: attachment; filename=stock.txt`.
  The lines were `flour 50`, `----------` and `rice 20`, but the piece stops after the fifth hyphen.
  (b) A quoted-printable attachment has the invalid line `a==b`.
- Right: (a) is blocked, since it stops inside a line and this email has no boundary. It is blocked if it
  stops inside `rice`. (b) is blocked as broken MIME, or at least keeps its bytes (RFC 2045, section 6.7).
- Seen: each is released with exit 0, and answered "complete". The rice is missing from (a), and (b) is `a=b`.

**2. `receive` never reports what it released or blocked, if a file that it rejects is removed during the run.**
- Input: incoming/ has the 1,828 pieces of a 5 MB file, another program's piece that's cut short, and 0.lock,
  which holds `x`, as a mail program's lock file might. Half a second into `receive`, delete 0.lock.
- Right: it prints `released message 2` and `message 1 won't be released`, since it did both, and the
  second needs attention.
- Seen: it prints only `satmail: "b/incoming/0.lock": no such file or folder`, with exit 1, and leaves all the
  mail in incoming/, as if it had done nothing. Run again, it says `0 new, 1829 repeated, 0 rejected`, with
  exit 0. Only `status` shows the blocked message.

**3. After a killed `send`, nearly twice the allowance can appear in outgoing/ on one day.**
- Input: README.md's station, with `seq 50000` queued. On January 8, kill `send` as soon as .satmail/state is
  replaced. It has printed nothing, and outgoing/ is empty. On January 9, run `receive` and `send`.
- Right: at most 50,000 bytes appear on the 9th, or there's a warning. By NOTES.md, every byte written to
  outgoing/ counts against the day, and README.md says to mail what's there.
- Seen: `receive` silently adds outgoing/2027-01-08, and `send` adds a full batch. That's 95,260 bytes to
  mail, while `status` says 47,664.

**4. `queue-email` adds a space to the end of a header line, so a gateway that trims lines blocks the message.**
- Input: a saved email with an empty header, such as `Subject:` or `X-MS-TNEF-Correlator:`, or with
  `Message-ID:` folded straight after its colon. None of its lines ends in a space. On the way, remove the
  spaces at the ends of the pieces' lines.
- Right: it's released, as it is without that header. NOTES.md says that `queue-email` only folds a header,
  and guards against what mail servers could alter.
- Seen: the piece has a space after that colon, and the other end says `it doesn't match its checksum`.
  A `retry` is blocked in the same way.

**5. Removing empty folders stops a station from opening.**
- Input: queue and send a file, and move the pieces away as README.md does, which leaves an empty folder for
  each batch. Then remove the station's empty folders, as `find a -type d -empty -delete` would.
- Right: it goes on working, since no file was lost.
- Seen: `status`, `send`, `receive` and `cancel` fail with `"a/.satmail/staging": no such file or folder`, and
  `init` says `a is already a station`. It opens again once that hidden folder is made by hand.

**6. A comment after a transfer encoding blocks a sound message.**
- Input: another program's attachment with `Content-Transfer-Encoding: base64 (encoded by gateway)`, or
  with `7bit (plain)`.
- Right: it's released. RFC 2045 allows the comment, and NOTES.md rules one out only in a piece's type or number.
- Seen: `message 1 won't be released: part of it has the encoding base64 (encoded by gateway)`.
  `queue-email` refuses such an email too.

**7. A file name in several sections is garbled in some charsets.**
- Input: an attachment with `filename*0*=EUC-KR''%C0; filename*1*=%E7%B0%ED.csv`.
- Right: 재고.csv, as it is when given in one section. NOTES.md lists no reason to rename it.
- Seen: it's saved as �怜�.csv, with no warning. An ISO-2022-JP name is garbled even when it's split between
  two characters. UTF-8 names are fine, and so are the files' contents.

### Gaps for the owner to decide

- **Should `receive` check the To address?** A depot with one address sent another base's edition 1 of `stock`,
  and it was saved here by mistake. It was released with exit 0, and this base's own edition 1 was then refused.
- **Should `init` refuse a peer that's the station's own address?** Such a station took in its own pieces and
  then its own receipt, and said `message 1 was delivered`, though nothing had left.
- **Should pieces that were never sent go before repeats?** With 45 full one-piece messages, README.md's limits
  and no receipts coming back, 36 arrived and were repeated in turn. After 30 days the other 9 hadn't arrived.
- **Should receipts take turns with each other?** With an allowance of 512 at the receiver, and a quarter of the
  pieces lost, a low-urgency 6 MB message's daily request kept an urgent one's back for 27 days. The urgent one
  took 28 to 32 days, against 1 to 5 with an allowance of 1,000.
- **Should an edition inherit the urgency of the one that it replaces?** An urgent one's replacement is normal.
- **Should a request quote another program's id in full?** For an id of over 64 bytes, it gives only a checksum,
  which that sender has never seen. It gives no subject either, so nobody there can tell what to resend.
- **Should a file with a unique name always keep it?** Of f.csv, f.csv and 2-f.csv, the second is saved as
  2-f.csv, and the third as 2-2-f.csv.
- **How should attachments that aren't plain files be saved?** A `multipart/related` one named page.mht gives no
  file. A `message/external-body` link to stock.xls gives an empty stock.xls. Neither brings a warning.
- **Should `receive` pass over a Maildir's tmp/?** It took in a half-written piece from incoming/tmp/, and the
  whole copy then blocked the message.
- **Should another program's id that ends in `@satmail` be taken for satmail's own?** A sound message with
  `20270108.4711@satmail`, as a host of that name might write, is blocked for not matching its checksum.

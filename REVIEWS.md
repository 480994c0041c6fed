# Reviews

## 2027-01-08, at 47cad23

Everything below was seen in the built program. I tried:
- 45 odd emails, each through `queue-email` and as another program's pieces, and odd names, subjects and dates.
- 30 random runs of 130 commands, with editions, `retry`, `cancel` and `forget`, over a link that loses,
  repeats and reorders. Nothing was released twice, out of order or changed, and `forget` took nothing unfinished.
- Links that lose nothing, but take one to three days.
- Files cut short, changed, linked, piped or replaced while in use, and a piece inside a message.
- 300 MB in 411 pieces, 10 MB in 58,482, an edition of 10 million lines, and 3,000 attachments. All were
  released, and the slowest command took 28 s.

### Bugs, worst first

**1. When each day's mail crosses, nearly every piece is sent twice, though none is lost.**
- Input: README.md's two stations, and `seq 50000 > stock.csv` queued at base (106 pieces, 419,941 bytes).
  Each day both run `receive` and then `send`, base at 06:00 and port at 06:01. Then both outgoing/ folders
  are moved across. Both clocks are right.
- Right: about 106 pieces go, and the file is released on day 10, as happens if port sends at 05:59. This is
  README.md's daily routine, and SPEC.md's purpose is to resend only what's missing.
- Seen: 200 pieces and 792,274 bytes go, and it's released on day 17, with no warning. Day 3 repeats day 2's
  pieces, 13 to 24, day 5 repeats day 4's, and so on. If mail takes two days, 190 have gone by the release
  even with port sending first. Each step keeps to NOTES.md's rule about requests, so that rule allows this.

**2. `receive` deletes a mail that it hasn't read, if it replaces a file during the run.**
- Input: the 1,828 pieces of a 5 MB file in incoming/, the first of them named 0.eml. Half a second into
  `receive`, rename a hidden file that holds another one-piece message to 0.eml. (Names can repeat in real
  use: every one-piece mail has the subject "Piece 1 of 1".)
- Right: the new mail is taken in, or left for the next `receive`. It was saved as NOTES.md says.
- Seen: `1828 new, 0 repeated, 0 rejected` and exit 0. The new mail isn't in incoming/, rejected/ or `status`.
  By NOTES.md, satmail would send it again after 60 hours. Another program wouldn't.

**3. A space at the end of a base64 line blocks a sound message.**
- Input: another program's only piece, whose attachment is the base64 line `YWJj` and then a space.
- Right: it's released with the file `abc`, as it is without the space. RFC 2045, section 6.8, says to ignore
  white space, so its MIME isn't broken. The same padding is ignored in quoted-printable.
- Seen: `message 1 won't be released: part of it is damaged (InvalidBase64CharactersDefect)`, and the piece is
  deleted. `queue-email` refuses such an email too.

**4. An attached delivery report isn't saved as a file.**
- Input: an email with a `message/delivery-status` part that has `Content-Disposition: attachment;
  filename="details.txt"`, through `queue-email` or from another program. A read receipt
  (`message/disposition-notification`) does the same.
- Right: attachments/details.txt. NOTES.md leaves out only unnamed text and forwarded emails.
- Seen: it's released with no such file, and no warning. The part is only in message.eml.

### Gaps for the owner to decide

- **Should another program's message come with a warning that it wasn't checked?** With one piece cut short at
  the end of a line, a 13,893-byte file was released as 13,323 bytes, with the usual line and exit 0.
- **Should the blank line that ends a one-mail mbox file count as part of the piece?** With pieces saved that
  way, satmail's own message is blocked. Another program's CSV is released with a blank line added for each piece.
- **Should a retry stop once its first sending is delivered?** After `message 1 was delivered`, `send` still
  wrote all six pieces of its retry, 20,791 bytes.
- **Should the other end hear of a cancel?** It was still asking for a canceled message 400 days later. After
  `forget`, the sender just counts those requests as repeated, and nothing there says which message they're for.
- **May a station that's made afresh reuse an id?** Its first `queue-email` had the same file as the old
  station's first. The other end took it for a repeat and released nothing, and the sender said "delivered".
- **Should damage inside .satmail be noticed sooner?** Of 207 one-bit changes to a state file, 94 were accepted,
  and one made `status` delete a queued message's pieces. A changed piece in the spool is sent, and only
  refused at the other end.
- **Should `receive` mention symbolic links in incoming/?** It passes over them in silence.
- **Should `queue-email` label UTF-8 headers as UTF-8?** `Subject: Größe` arrives in message.eml as
  `=?unknown-8bit?q?Gr=C3=B6=C3=9Fe?=`, so a mail program has to guess. satmail itself shows it correctly.
- **Should `queue-email` drop Resent-Bcc?** The other end can read it.

A one-piece message with a damaged id is still released twice, which the owner has accepted. I didn't try the
accepted limits on wrong clocks and on a forged edition's memory.

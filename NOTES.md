# Notes

## Open questions

- **Is a damaged copy of a piece a conflicting copy?** Here it is. Any two copies that differ, other
  than in CR LF against LF, block the message for good, even where the checksum could tell which is
  right. That follows "never released" to the letter, at the price of sending the message again.
- **What if the conflicting copy comes after the message was released?** It can't be taken back, so
  it stays released and the copy is reported.
- **When does a day begin, and what counts against it?** A day is a UTC date. Every byte written to
  the outgoing folder counts, including receipts. Incoming mail doesn't, and nor do the headers that
  mail servers add later.

## Rules that must always hold

1. No mail that I send is larger than the size limit, headers included.
2. What I send in a day never exceeds the allowance, however often I run the command.
3. Less urgent mail never takes room that more urgent mail could have used.
4. The attachments that come out are the ones that went in, byte for byte.
5. A message with a missing piece, or two conflicting copies of one, is never released.
6. A resend request asks only for pieces that are missing.
7. Lost, repeated or reordered mail, or a power cut, never loses a message or releases it twice.

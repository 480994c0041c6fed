# Satellite Mail in Pieces

`satmail` sends large emails over a link that limits their size and often loses them. It cuts each
one into numbered MIME partial messages (RFC 2046), fills each day's byte allowance by urgency, joins
the pieces that arrive, and asks again for only the missing ones. Python's email package writes and
reads the mail, in a sandbox with no files and no network. Moving mail over the link is up to your
own mail program.

Build it with `stet build -o out/satmail`, which needs Python 3.11 or later and a C compiler. Keep
out/satmail.foreign beside the program, and put out/ on your PATH.

## Try it

Each end of the link has a folder, called a station. Here both are on one machine, and `mv` is the link.

```sh
satmail base init --address stores@base.example --peer depot@port.example --size-limit 4000 --allowance 50000
satmail port init --address depot@port.example --peer stores@base.example --size-limit 4000 --allowance 50000
seq 3000 > stock.csv
satmail base queue stock.csv --subject "January stock" --urgency urgent

satmail base send
rm base/outgoing/*/*-piece-3.eml        # the link loses one
mv base/outgoing/*/*.eml port/incoming
satmail port receive                    # releases nothing yet

satmail port send                       # writes "resend 3"
mv port/outgoing/*/*.eml base/incoming
satmail base receive

satmail base send                       # writes just piece 3
mv base/outgoing/*/*.eml port/incoming
satmail port receive
cmp stock.csv port/completed/1/attachments/stock.csv
```

Each day, save the new mail in incoming/, run `receive` and then `send`, and mail what's in outgoing/.

| `satmail STATION …` | What it does |
|-|-|
| `init` | Makes a station. Both limits are in bytes. Leave some margin for the headers that mail servers add. |
| `queue FILE… --subject TEXT` | Writes an email with those files, and queues it. It takes `--note TEXT`, and `--urgency` with urgent, normal or low. |
| `queue-email FILE` | Queues an email that a mail program has saved. It takes `--urgency` too. |
| `send` | Writes receipts, resend requests and pieces to a new folder in outgoing/, as far as the day's allowance goes. |
| `receive` | Takes in the files in incoming/, and removes them. A whole message appears in completed/, as message.eml and attachments/. Mail that it can't use is moved to rejected/. |
| `status` | Shows the limits, and each message's number and progress. |
| `retry N` | Sends message N afresh, after the other end refused it or a limit was lowered. |
| `cancel N` | Gives up on message N, in either direction. |
| `limits` | Changes `--size-limit` or `--allowance`. |

`--at 2027-01-08T06:00:00Z` runs a command as if at that time. The exit code is 1 if a command
failed or something needs your attention, and 2 for a wrong command line. NOTES.md has the finer rules.

## How sure it is

**Proved**
- No mail in a batch is over the size limit, headers included, and a batch fits in what's left of the
  day's allowance. Keeping that count on the disk between runs is only tested.
- A mail that's ready stays behind only if it's over the size limit, or wouldn't fit beside the mail
  that was chosen and is at least as urgent. Finding the mail that's ready is only tested.
- The cuts in an email fall at the ends of lines, and lose or repeat no byte.
- A message is released only when every piece is recorded as held and no two copies have conflicted,
  in whatever order they came. Copies are compared by SHA-256. Reading a piece's id and number, and
  joining the pieces from the disk, are only tested.
- The list for a resend request has exactly the missing pieces, and a receipt puts a piece back in the
  queue only by asking for it. Shortening, writing and reading the request are only tested.

**Checked on every run,** since nothing is proved about the Python
- Before an email is queued, its attachments are unpacked, and their names and bytes are compared with
  the originals. Each piece is measured and read back.
- A message from another `satmail` is released only if it has the checksum that it left with. Other
  programs send no checksum, so theirs are only checked for broken MIME.

**Only tested**
- Attachments come out byte for byte, up to 50 MB, and pieces can be exchanged with a separate script
  that follows RFC 2046. No real mail program or server has been tried.
- Messages get through once, over a link that loses, repeats, delays and reorders mail.
- After a kill, a power cut or a disk failure, a command is either done or not done, and two commands
  on one station take turns.

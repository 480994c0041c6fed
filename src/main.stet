// satmail STATION COMMAND
//
// Sends and receives large emails in pieces. README.md describes the commands.
import cli
import io
import printf
import time
import ./edition { ListName }
import ./link { Address, ByteLimit, Link }
import ./mime { Attachment, Contents }
import ./outgoing { Urgency }
import ./queueing { ListOrder }
import ./receiving
import ./report { Report }
import ./sending
import ./setup
import ./station { Station }
import ./status
import ./store

// A piece is recorded, and a message is released, in just one way.
claim never uses Station.new except [store.create]
claim never uses Station.add_piece except [receiving.take_in_piece]
claim never uses Station.mark_released except [store.Store.stage_completed]
claim never uses store.Store.stage except [store.Store.stage_batch, store.Store.stage_completed]

// Sends and receives large emails in numbered pieces. STATION is the folder for this end of the
// link.
data Options {
  station: cli.File,
  at: Time?,  // use this time and not the clock's, as in 2027-01-08T06:00:00Z
  command: Command,
} where has_file_for_list(command), "--list takes exactly one file"

fn has_file_for_list(command: Command) -> Bool {
  if command is :queue(files, options) { options.list is none or files.size == 1 } else { true }
}

type Time = time.Timestamp where it.moment() >= Moment.epoch(), "can't be before 1970"

Options is cli.Cli {
  station as "STATION", at as "--at TIME", command as "COMMAND"
}

type Command =
  | init(InitOptions)  // make a station
  // write an email with these files attached, and queue it
  | queue(files: List<cli.File>, QueueOptions)
  | queue_email(file: cli.File, EmailOptions)  // queue an email that a mail program has saved
  | send  // fill what is left of the day's allowance
  | receive  // take in the mail in STATION/incoming
  | retry(message: Int)  // send an unfinished message afresh, cut to the current limits
  | cancel(message: Int)  // give up on an unfinished message, in either direction
  | forget  // clear out every finished message
  | limits(LimitOptions)  // change the size limit or the allowance
  | status  // show the limits, and how far each message has got

data InitOptions {
  address: Address,       // this station's address
  peer: Address,          // the address at the other end
  size_limit: ByteLimit,  // the most bytes in one mail, headers included
  allowance: ByteLimit,   // the most bytes to send in one day
}

InitOptions is cli.Cli {
  address as "--address ADDRESS",
  peer as "--peer ADDRESS",
  size_limit as "--size-limit BYTES",
  allowance as "--allowance BYTES"
}

data LimitOptions {
  size_limit: ByteLimit?,  // the most bytes in one mail, headers included
  allowance: ByteLimit?,   // the most bytes to send in one day
} where size_limit is not none or allowance is not none, "give --size-limit or --allowance"

LimitOptions is cli.Cli {
  size_limit as "--size-limit BYTES", allowance as "--allowance BYTES"
}

data QueueOptions {
  subject: Text,
  note: Text = "",  // the text of the email
  urgency: Urgency = :normal,
  list: ListName?,  // send the file as this list's next edition
  whole: Bool,      // send all of the edition, and not just its changes
} where list is not none or not whole, "--whole needs --list"

QueueOptions is cli.Cli {
  subject as "--subject TEXT", note as "--note TEXT", urgency as "--urgency", list as "--list NAME"
}

data EmailOptions { urgency: Urgency = :normal }

EmailOptions is cli.Cli { urgency as "--urgency" }

fn read_attachment(file: cli.File) -> Attachment {
  (start, last_part) = file.text().cut_last('/')
  Attachment { name: last_part else start, contents: io.read(file.path()) }
}

fn run(options: Options) -> Report {
  folder = options.station.path()
  now = (options.at?.moment() else Clock.now()).round_down(1ms)
  match options.command {
    :init(InitOptions { address, peer, size_limit, allowance }) =>
      setup.init(folder, Link { address, peer, size_limit, allowance })
    :queue(files, QueueOptions { subject, note, urgency, list: some(list), whole }) => {
      order = ListOrder { list, file: read_attachment(files[0]), subject, note, is_whole: whole }
      queueing.queue_edition(store.open(folder), order, urgency, now)
    }
    :queue(files, QueueOptions { subject, note, urgency, .. }) => {
      contents = Contents { subject, attachments: files.map(file => read_attachment(file)) }
      queueing.queue_files(store.open(folder), contents, note, urgency, now)
    }
    :queue_email(file, EmailOptions { urgency }) => {
      email = io.read(file.path())
      queueing.queue_email(store.open(folder), email, urgency, now)
    }
    :send => sending.send(store.open(folder), now)
    :receive => receiving.receive(store.open(folder))
    :retry(serial) => queueing.retry(store.open(folder), serial, now)
    :cancel(serial) => queueing.cancel(store.open(folder), serial)
    :forget => queueing.forget(store.open(folder))
    :limits(LimitOptions { size_limit, allowance }) =>
      setup.limits(store.open(folder), size_limit, allowance)
    :status => status.show(store.open(folder), now)
  }
}

fn main() -> u8 {
  options = cli.read<Options>("satmail") catch e { return cli.report(e) }
  report = run(options) catch e { return io.report(1, "satmail: {e}") }

  // Subjects and file names come from other people, and mustn't be able to control the terminal.
  for line in report.lines { Console.print(printf.replace_control_chars(line)) }
  for problem in report.problems {
    io.print_error("satmail: {printf.replace_control_chars(problem)}")
  }

  if report.problems.is_empty() { 0 } else { 1 }
}

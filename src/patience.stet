// How long either end waits for an answer before it takes its mail to be lost.

// With one exchange a day, an answer takes two days. The rest allows for a varying time of day.
pub const longest_wait = 60h

// A time far in the future counts too, since it means that the clock was wrong.
pub fn has_run_out(since: Moment, now: Moment) -> Bool {
  now - since >= longest_wait or since - now >= longest_wait
}

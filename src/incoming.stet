// One sending of a message that this station receives.
import bytes { Bytes }
import ./assembly { Assembly, PieceCopy, Verdict }
import ./patience
import ./receipt { Answer }

pub type Stage =
  | collecting
  | released(subject: Text)
  | blocked(reason: Text)
  | closed(Release)  // Another sending of its message was released.

pub data Release { serial: Int, subject: Text }

pub type Incoming {
  pub readonly serial: Int,
  pub readonly assembly: Assembly = Assembly.new(),
  pub readonly stage: Stage = :collecting,
  // when a receipt was sent, unless there has been news since
  pub readonly answered: Moment? = none,
  pub readonly is_forgotten: Bool = false,
}
  claim every method { @follows(old self) }

  // No late piece brings a forgotten message back.
  claim every method except [forget] { @is_forgotten == old @is_forgotten }

pub Incoming is Bytes

// A message keeps its number, and once it's released, closed, blocked or canceled, it stays so.
pub spec fn Incoming.follows(self, earlier: Incoming) -> Bool {
  @serial == earlier.serial and (earlier.stage is :collecting or @stage == earlier.stage)
}

pub fn Incoming.new(serial: Int) -> Incoming { Incoming { serial } }

pub fn Incoming.add(edit self, piece: PieceCopy) -> Verdict {
  claim every earlier: List<PieceCopy> {
    if (old @assembly).records(earlier) { @assembly.records(earlier + [piece]) }
  }

  // A conflict blocks a message that's being collected, and nothing else that arrives does.
  claim if result is :conflicting and old @stage is :collecting {
    @stage is :blocked(_)
  } else {
    @stage == old @stage
  }

  claim @answered is none

  // Even a repeat is answered, since it suggests that the last receipt was lost.
  @answered = none
  verdict = @assembly.add(piece)
  if verdict is :conflicting and @stage is :collecting { @stage = :blocked("its pieces conflict") }
  verdict
}

pub fn Incoming.is_ready(self) -> Bool {
  claim every arrivals: List<PieceCopy> {
    if @assembly.records(arrivals) {
      result == (@stage is :collecting and assembly.is_whole(arrivals))
    }
  }

  @stage is :collecting and @assembly.is_complete()
}

pub fn Incoming.mark_released(edit self, take subject: Text) {
  proved require @is_ready()
  claim @stage is :released(_)

  @stage = :released(subject)
  @answered = none
}

pub fn Incoming.block(edit self, take reason: Text) {
  proved require @stage is :collecting
  claim @stage is :blocked(_)

  @stage = :blocked(reason)
  @answered = none
}

pub fn Incoming.close(edit self, take release: Release) {
  proved require @stage is :collecting
  claim @stage == :closed(old release) and @answered is none

  @stage = :closed(release)
  @answered = none
}

pub fn Incoming.mark_answered(edit self, now: Moment) { @answered = now }

// With no news since the last receipt, all that can be due is a request that's repeated.
pub fn Incoming.has_news(self) -> Bool { @answered is none }

// Returns false if it's unfinished, or already forgotten. The record has to stay, so that late
// pieces and retries are still checked and answered, and are never released again.
pub fn Incoming.forget(edit self) -> Bool {
  if @is_forgotten or @stage is :collecting or @has_news() { return false }

  @is_forgotten = true
  true
}

pub spec fn Incoming.bears_out(self, answer: Answer) -> Bool {
  match answer {
    :complete => @stage is :released(_) | :closed(_)
    :refused => @stage is :blocked(_)
    :resend(request) =>
      @stage is :collecting and @assembly.bears_out(request) and request.is_in_order()
  }
}

// Returns what to tell the sender now, if anything.
pub fn Incoming.due_answer(self, now: Moment) -> Answer? {
  claim if result is some(answer) { @bears_out(answer) }
  claim if result is some(:resend(request)) { not request.has_more }

  // News is always answered, and a request is repeated after a long silence.
  claim if @answered is some(since) {
    if @stage is :collecting and now - since >= 60h { result is not none }
  } else {
    result is not none
  }

  if @answered is some(since) and not (@stage is :collecting and patience.has_run_out(since, now)) {
    return none
  }

  match @stage {
    :collecting => :resend(@assembly.request())
    :released(_) | :closed(_) => :complete
    :blocked(_) => :refused
  }
}

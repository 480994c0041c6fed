// A message that this station receives.
import ./assembly { Assembly, PieceCopy, Verdict }
import ./patience
import ./receipt { Answer }

pub type Stage = collecting | released(subject: Text) | blocked(reason: Text)

pub data Incoming {
  serial: Int,
  assembly: Assembly = Assembly.new(),
  stage: Stage = :collecting,
  answered: Moment? = none,  // when a receipt was sent, unless there has been news since
}

pub fn Incoming.add(edit self, piece: PieceCopy) -> Verdict {
  // Even a repeat is answered, since it suggests that the last receipt was lost.
  @answered = none
  verdict = @assembly.add(piece)
  if verdict is :conflicting and @stage is :collecting { @stage = :blocked("its pieces conflict") }
  verdict
}

// Returns what to tell the sender now, if anything.
pub fn Incoming.due_answer(self, now: Moment) -> Answer? {
  if @answered is some(since) and not (@stage is :collecting and patience.has_run_out(since, now)) {
    return none
  }

  match @stage {
    :collecting => :resend(@assembly.request())
    :released(_) => :complete
    :blocked(_) => :refused
  }
}

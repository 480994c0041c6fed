// A message that this station receives.
import ./assembly { Assembly, PieceCopy, Verdict }

pub type Stage = collecting | released(subject: Text) | blocked(reason: Text)

pub data Incoming { serial: Int, assembly: Assembly = Assembly.new(), stage: Stage = :collecting }

pub fn Incoming.add(edit self, piece: PieceCopy) -> Verdict {
  verdict = @assembly.add(piece)
  if verdict is :conflicting and @stage is :collecting { @stage = :blocked("its pieces conflict") }
  verdict
}

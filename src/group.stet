// The part of a trial that's on one kind of hardware, and what has been found of it.
import ./alarm { Alarm, Check }
import ./machine { Label }
import ./verdict { Tally, Verdict }

pub data Judgement { tally: Tally, verdict: Verdict }

pub data Group {
  hardware: Label,
  judgement: Judgement? = none,
  check: Check? = none,  // the latest
  alarm: Alarm = :calm,
} where alarm != :halted or judgement is none

pub fn Group.is_suspect(self) -> Bool { @alarm != :calm }

pub fn Group.is_halted(self) -> Bool { @alarm == :halted }

pub fn Group.verdict(self) -> Verdict? {
  if @is_halted() { :revert } else { @judgement?.verdict }
}

pub fn Group.passed_with_fewer_than(self, pairs: Int) -> Bool {
  @judgement is some(Judgement { tally, verdict: :proceed })
    and tally.better + tally.tied + tally.worse < pairs
}

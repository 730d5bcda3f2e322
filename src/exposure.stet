// Adds up a crew's day, and judges it against the allowance.
import ./clock { Minutes }
import ./site { Crew, Machine }
import ./sound { Limit }
import ./timeline { Block }

// `runs_out` is the minute of the shift during which the dose passes the allowance. A crew is over
// even if some of its time is unmeasured, since that can only add to the dose.
pub type Verdict = within | unknown | over(runs_out: Minutes)

// `dose` counts only the noise that's measured.
pub data Exposure { blocks: List<Block>, dose: Int, unmeasured_minutes: Int, verdict: Verdict }

pub fn Exposure.is_measured(self) -> Bool { @unmeasured_minutes == 0 }

// The dose so far fits the allowance when `minute` begins, and doesn't when it ends.
pub spec fn runs_out_in(blocks: [Block], allowance: Int, minute: Int) -> Bool {
  any at, block in blocks {
    before = blocks[..at].sum(done => done.dose()) + (minute - block.start) * block.rate
    block.start <= minute < block.end and before <= allowance < before + block.rate
  }
}

fn find_run_out(blocks: [Block], allowance: Int) -> Minutes? {
  require allowance >= 0, every block in blocks { block.start < block.end }
  claim (result is none) == (blocks.sum(block => block.dose()) <= allowance)
  claim if result is some(minute) { runs_out_in(blocks, allowance, minute) }

  var left = allowance
  for block in blocks {
    if block.dose() > left { return block.start + left / block.rate }
    left -= block.dose()
  }

  none
}

pub fn assess(machines: [Machine], crew: Crew, limit: Limit) -> Exposure {
  claim result.blocks == timeline.cut_into_blocks(machines, crew, limit)
  claim result.dose == result.blocks.sum(block => (block.end - block.start) * block.rate)
  claim (result.verdict is :over(_)) == (result.dose > limit.allowance())
  claim if result.verdict is :over(minute) { runs_out_in(result.blocks, limit.allowance(), minute) }
  claim (result.verdict is :within)
    == (result.dose <= limit.allowance() and result.blocks.all(block => block.scene.is_measured()))

  // A crew with even one unmeasured minute is never called safe.
  claim if result.verdict is :within {
    every minute in 0..crew.shift.length {
      timeline.is_measured_at(machines, crew, crew.shift.time_at(minute))
    }
  }

  blocks = timeline.cut_into_blocks(machines, crew, limit)
  dose = blocks.sum(block => block.dose())
  unmeasured_minutes =
    blocks.sum(block => if block.scene.is_measured() { 0 } else { block.minutes() })
  verdict: Verdict = if find_run_out(blocks, limit.allowance()) is some(minute) {
    :over(minute)
  } else if unmeasured_minutes > 0 {
    :unknown
  } else {
    :within
  }

  Exposure { blocks, dose, unmeasured_minutes, verdict }
}

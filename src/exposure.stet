// Adds up a crew's day, and judges it against the allowance.
import ./clock { Minutes }
import ./site { Crew, Machine }
import ./sound { Limit }
import ./timeline { Block }

// `runs_out` is the minute of the shift during which the dose passes the allowance. A crew is over
// even if some of its time is unmeasured, since that can only add to the dose.
pub type Verdict = within | only_if_protected | unknown | over(runs_out: Minutes)

// Both doses count only the noise that's measured. `dose` is at the ear.
pub data Exposure {
  blocks: List<Block>,
  dose: Int,
  unprotected_dose: Int,
  unmeasured_minutes: Int,
  verdict: Verdict,
}

pub fn Exposure.is_measured(self) -> Bool { @unmeasured_minutes == 0 }

pub fn Exposure.protected_minutes(self) -> Int {
  @blocks.sum(block => if block.scene.protector is none { 0 } else { block.minutes() })
}

// The dose so far fits the allowance when `minute` begins, and doesn't when it ends.
pub spec fn runs_out_in(blocks: [Block], allowance: Int, minute: Int) -> Bool {
  any at, block in blocks {
    before = blocks[..at].sum(done => done.dose()) + (minute - block.start) * block.rate
    block.start <= minute < block.end and before <= allowance < before + block.rate
  }
}

fn find_run_out(blocks: [Block], allowance: Int) -> Minutes? {
  require allowance >= 0, every block in blocks { block.start < block.end }
  claim (result is none) == (blocks.sum(block => block.dose()) <= allowance)
  claim if result is some(minute) { runs_out_in(blocks, allowance, minute) }

  var left = allowance
  for block in blocks {
    if block.dose() > left { return block.start + left / block.rate }
    left -= block.dose()
  }

  none
}

// Counts the unmeasured minutes among the first `length` of the shift.
pub spec fn count_unmeasured(machines: [Machine], crew: Crew, length: Minutes) -> Int {
  range_list(0, length).count(
    minute => not timeline.is_measured_at(machines, crew, (crew.shift.start + minute) % 1440)
  )
}

proof fn unmeasured_blocks_add_up(
  blocks: [Block],
  machines: [Machine],
  crew: Crew,
  length: Minutes,
) {
  require timeline.covers(blocks, length)
  require every block in blocks {
    every minute in block.start..block.end {
      block.scene.is_measured()
        == timeline.is_measured_at(machines, crew, crew.shift.time_at(minute))
    }
  }

  claim blocks.sum(block => if block.scene.is_measured() { 0 } else { block.minutes() })
    == count_unmeasured(machines, crew, length)

  if blocks.last() is some(last) {
    unmeasured_blocks_add_up(blocks[..blocks.size - 1], machines, crew, last.start)
    prove every end in last.start..=last.end {
      count_unmeasured(machines, crew, end)
        == count_unmeasured(machines, crew, last.start)
          + if last.scene.is_measured() { 0 } else { end - last.start }
    }
  }
}

pub fn assess(machines: [Machine], crew: Crew, limit: Limit) -> Exposure {
  claim result.blocks == timeline.cut_into_blocks(machines, crew, limit)
  claim result.dose == result.blocks.sum(block => (block.end - block.start) * block.rate)
  claim result.unprotected_dose
    == result.blocks.sum(block => (block.end - block.start) * block.unprotected_rate)
  claim (result.verdict is :over(_)) == (result.dose > limit.allowance())
  claim if result.verdict is :over(minute) { runs_out_in(result.blocks, limit.allowance(), minute) }
  claim (result.verdict is :within | :only_if_protected)
    == (result.dose <= limit.allowance() and result.blocks.all(block => block.scene.is_measured()))

  // A crew with even one unmeasured minute is never called safe.
  claim if result.verdict is :within | :only_if_protected {
    every minute in 0..crew.shift.length {
      timeline.is_measured_at(machines, crew, crew.shift.time_at(minute))
    }
  }

  // This is the figure that's shown, and it decides whether a dose is called a lower bound.
  claim result.unmeasured_minutes == count_unmeasured(machines, crew, crew.shift.length)

  // A crew that's fully measured and no more than 100% is always called safe, but only with its
  // protectors if it would be over without them.
  claim if result.unmeasured_minutes == 0 and result.dose <= limit.allowance() {
    result.verdict
      == if result.unprotected_dose > limit.allowance() { :only_if_protected } else { :within }
  }

  blocks = timeline.cut_into_blocks(machines, crew, limit)
  proof unmeasured_blocks_add_up(blocks, machines, crew, crew.shift.length)
  dose = blocks.sum(block => block.dose())
  unprotected_dose = blocks.sum(block => block.minutes() * block.unprotected_rate)
  unmeasured_minutes =
    blocks.sum(block => if block.scene.is_measured() { 0 } else { block.minutes() })
  verdict: Verdict = if find_run_out(blocks, limit.allowance()) is some(minute) {
    :over(minute)
  } else if unmeasured_minutes > 0 {
    :unknown
  } else if unprotected_dose > limit.allowance() {
    :only_if_protected
  } else {
    :within
  }

  Exposure { blocks, dose, unprotected_dose, unmeasured_minutes, verdict }
}

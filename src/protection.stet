// Plans hearing protection for a crew that's over the limit. Too much protection hides alarms, so a
// plan takes the weakest protector that will do, and keeps it to the loud quarter hours if it can.
// But it never takes one that's weaker than the crew wears in unmeasured time.
import ./clock { Minutes, Period, Time }
import ./exposure { Exposure }
import ./site { Crew, Protector, Site, are_apart_in }
import ./sound { Decibels, Limit }
import ./timeline { Block }

// `dose` is the crew's if it wears `protector` during `periods`, and nothing else.
pub data Proposal { protector: Protector, periods: List<Period>, dose: Int }

// If no listed protector is enough, `needs` has the least whole cut that would be, worn all shift.
pub type Plan = wear(Proposal) | needs(cut: Decibels)

// `today` is the crew's exposure with what it wears now.
pub fn plan(site: Site, crew: Crew, today: Exposure) -> Plan? {
  proved require timeline.covers(today.blocks, crew.shift.length)
  claim (result is none) == (site.protectors.is_empty() or today.verdict is not :over(_))

  // The rule. The times are the loud quarter hours if some protector is enough for them, or else
  // all shift. The protector is the weakest that's enough then, and keeps what's worn in unmeasured
  // time.
  claim if result is some(chosen) {
    loud = loud_periods(today.blocks, crew.shift, site.limit)
    times = if has_enough(site, crew, loud) { loud } else { [crew.shift] }
    match chosen {
      :wear(proposal) =>
        is_weakest(proposal, site, crew, times, cut_to_keep(today.blocks), site.protectors)
      :needs(cut) =>
        not has_enough(site, crew, times) and cut == least_cut(today.blocks, site.limit)
    }
  }

  // The next two claims follow from the rule. They're kept since they name the harm that must never
  // happen, which a slip in the rule itself could let through.

  // A crew that follows the plan gets the promised dose, and isn't over the limit.
  claim if result is some(:wear(proposal)) {
    are_apart_in(proposal.periods, crew.shift) and {
      followed = exposure.assess(
        site.machines,
        crew.wearing_only(proposal.protector, proposal.periods),
        site.limit,
      )
      followed.dose == proposal.dose and followed.verdict is not :over(_)
    }
  }

  // No loud minute is left unprotected, and only a plan for all shift hides alarms in a quarter
  // hour that has none.
  claim if result is some(:wear(proposal)) {
    every block in today.blocks {
      every minute in block.start..block.end {
        if are_on(proposal.periods, crew.shift, minute) {
          proposal.periods == [crew.shift]
            or is_in_loud_quarter(minute, today.blocks, crew.shift, site.limit)
        } else {
          not block.scene.is_loud(site.limit)
        }
      }
    }
  }

  if site.protectors.is_empty() or today.verdict is not :over(_) { return none }
  floor = cut_to_keep(today.blocks)
  loud = loud_periods(today.blocks, crew.shift, site.limit)
  proposal = weakest(site, crew, loud, floor)
    else weakest(site, crew, [crew.shift], floor)
    else return :needs(least_cut(today.blocks, site.limit))
  :wear(proposal)
}

// The most that the crew's protectors cut in an unmeasured minute, or 0. No dose can show that less
// would do there.
fn cut_to_keep(blocks: [Block]) -> Decibels {
  claim every block in blocks { block.scene.is_measured() or block.scene.cut() <= result }
  claim result == 0 or any block in blocks {
    not block.scene.is_measured() and block.scene.cut() == result
  }

  var cut: Decibels = 0
  for block in blocks {
    if not block.scene.is_measured() { cut = max(cut, block.scene.cut()) }
  }

  cut
}

// Following a plan takes no protection away in a minute that nobody has measured.
pub proof fn plan_keeps_protection(site: Site, crew: Crew, minute: Minutes) {
  require minute < crew.shift.length
  claim if exposure.assess(site.machines, crew, site.limit) returns today {
    time = crew.shift.time_at(minute)
    if not timeline.is_measured_at(site.machines, crew, time)
        and crew.protector_at(time) is some(worn)
        and plan(site, crew, today) is some(:wear(proposal)) {
      are_on(proposal.periods, crew.shift, minute) and proposal.protector.cut >= worn.cut
    }
  }

  if exposure.assess(site.machines, crew, site.limit) returns today {
    at = block_with(today.blocks, crew.shift.length, minute)
    prove today.blocks[at].scene == timeline.scene_at(site.machines, crew, minute)
    prove if not today.blocks[at].scene.is_measured() { today.blocks[at].scene.is_loud(site.limit) }
  }
}

spec fn block_with(blocks: [Block], length: Int, minute: Int) -> Int {
  require timeline.covers(blocks, length), 0 <= minute < length
  claim 0 <= result < blocks.size and blocks[result].start <= minute < blocks[result].end

  last = blocks.size - 1
  if blocks[last].start <= minute {
    last
  } else {
    block_with(blocks[..last], blocks[last].start, minute)
  }
}

// How far into the shift a period ends.
spec fn end_in(shift: Period, period: Period) -> Int {
  shift.elapsed_at(period.start) + period.length
}

spec fn are_in_order(periods: [Period], shift: Period) -> Bool {
  every at in 1..periods.size {
    end_in(shift, periods[at - 1]) < shift.elapsed_at(periods[at].start)
  }
}

spec fn are_on(periods: [Period], shift: Period, minute: Minutes) -> Bool {
  periods.any(period => period.has(shift.time_at(minute)))
}

// Numbers the clock's quarter hours, from the midnight before the shift.
spec fn quarter_of(shift: Period, minute: Int) -> Int { (shift.start + minute) / 15 }

spec fn is_in_loud_quarter(minute: Int, blocks: [Block], shift: Period, limit: Limit) -> Bool {
  any block in blocks {
    block.scene.is_loud(limit)
      and quarter_of(shift, block.start)
        <= quarter_of(shift, minute)
        <= quarter_of(shift, block.end - 1)
  }
}

// Returns the quarter hours that have a loud minute, in shift order and with adjoining ones joined.
// They stop at the ends of the shift, since a `wears` line that leaves it is refused.
fn loud_periods(blocks: [Block], shift: Period, limit: Limit) -> List<Period> {
  proved require timeline.covers(blocks, shift.length)
  claim are_apart_in(result, shift) and are_in_order(result, shift)
  claim every minute in 0..shift.length {
    are_on(result, shift, minute) == is_in_loud_quarter(minute, blocks, shift, limit)
  }

  // Protectors go on and come off only at :00, :15, :30 and :45, or at an end of the shift.
  claim every period in result {
    (period.start % 15 == 0 or period.start == shift.start)
      and ((period.start + period.length) % 15 == 0 or end_in(shift, period) == shift.length)
  }

  var periods = List<Period>(), covered_until = 0
  for at, block in blocks {
    invariant covered_until == if periods.last() is some(last) { end_in(shift, last) } else { 0 }
    invariant every period in periods { end_in(shift, period) <= covered_until }
    invariant periods.is_empty()
      or (at > 0
        and covered_until <= shift.forward_to_quarter(blocks[at - 1].end)
        and shift.elapsed_at(periods[periods.size - 1].start)
          <= shift.back_to_quarter(blocks[at - 1].end))
    invariant every time: Time { periods.count(period => period.has(time)) <= 1 }
    invariant every minute in 0..shift.length {
      are_on(periods, shift, minute) == is_in_loud_quarter(minute, blocks[..at], shift, limit)
    }

    if not block.scene.is_loud(limit) { continue }
    start = shift.back_to_quarter(block.start)
    end = shift.forward_to_quarter(block.end)
    if not periods.is_empty() and start <= covered_until {
      periods[periods.size - 1].length += end - covered_until
    } else {
      periods.push(Period { start: shift.time_at(start), length: end - start })
    }

    covered_until = end
  }

  periods
}

// Works out the whole day again, just as it would be if the file said so.
fn propose(site: Site, crew: Crew, protector: Protector, periods: [Period]) -> Proposal {
  proved require are_apart_in(periods, crew.shift)

  dose = exposure.assess(site.machines, crew.wearing_only(protector, periods), site.limit).dose
  Proposal { protector, periods, dose }
}

spec fn is_enough(site: Site, crew: Crew, protector: Protector, periods: [Period]) -> Bool {
  require are_apart_in(periods, crew.shift)

  propose(site, crew, protector, periods).dose <= site.limit.allowance()
}

// Some listed protector is enough, however weak it is.
spec fn has_enough(site: Site, crew: Crew, periods: [Period]) -> Bool {
  require are_apart_in(periods, crew.shift)

  any protector in site.protectors { is_enough(site, crew, protector, periods) }
}

// Of the protectors `among` that cut at least `floor`, `found` has the weakest that's enough, and
// the first of equals. It's none if none of them is enough.
spec fn is_weakest(
  found: Proposal?,
  site: Site,
  crew: Crew,
  periods: [Period],
  floor: Decibels,
  among: [Protector],
) -> Bool {
  require are_apart_in(periods, crew.shift)

  best = found else return every protector in among {
    protector.cut < floor or not is_enough(site, crew, protector, periods)
  }

  best == propose(site, crew, best.protector, periods)
    and best.dose <= site.limit.allowance()
    and best.protector.cut >= floor
    and any chosen, listed in among {
      listed == best.protector and every at, other in among {
        if other.cut < listed.cut or (other.cut == listed.cut and at < chosen) {
          other.cut < floor or not is_enough(site, crew, other, periods)
        }
      }
    }
}

// Finds the weakest protector that cuts at least `floor`, and is enough if it's worn during
// `periods`. Ties go to the first.
fn weakest(site: Site, crew: Crew, periods: [Period], floor: Decibels) -> Proposal? {
  proved require are_apart_in(periods, crew.shift)
  claim is_weakest(result, site, crew, periods, floor, site.protectors)
  claim (result is not none) == has_enough(site, crew, periods)

  var best: Proposal? = none
  for at, protector in site.protectors {
    invariant is_weakest(best, site, crew, periods, floor, site.protectors[..at])

    if protector.cut < floor { continue }
    if best is some(found) and found.protector.cut <= protector.cut { continue }
    proposal = propose(site, crew, protector, periods)
    if proposal.dose <= site.limit.allowance() { best = proposal }
  }

  // The second claim needs this step. A floor above 0 is a listed protector's cut, and more cut
  // never gives more dose, so if nothing was found, nothing weaker is enough either. The proofs
  // can't see into the decibel arithmetic, so that's checked before a plan gives up on these times.
  if best is none {
    for protector in site.protectors {
      if protector.cut >= floor { continue }
      if propose(site, crew, protector, periods).dose <= site.limit.allowance() {
        panic("what a crew wears is listed, and is enough if a weaker protector is")
      }
    }
  }

  best
}

// The dose if every minute were `cut` lower, in place of whatever the crew wears.
fn dose_with(blocks: [Block], limit: Limit, cut: Decibels) -> Int {
  blocks.sum(block => block.minutes() * block.scene.rate_with(limit, cut))
}

fn least_cut(blocks: [Block], limit: Limit) -> Decibels {
  claim dose_with(blocks, limit, result) <= limit.allowance()
  claim result.units % 100 == 0 and every less: Decibels {
    if 0 < less < result and less.units % 100 == 0 {
      dose_with(blocks, limit, less) > limit.allowance()
    }
  }

  var cut: Decibels = 1
  while dose_with(blocks, limit, cut) > limit.allowance() { cut += 1 }
  cut
}

// Plans hearing protection for a crew that's over the limit. Too much protection hides alarms, so a
// plan takes the weakest protector that will do, and keeps it to the loud minutes if it can.
import ./clock { Period }
import ./exposure { Exposure }
import ./site { Crew, Protector, Site }
import ./sound { Decibels, Limit }
import ./timeline { Block }

// `dose` is the crew's if it wears `protector` during `periods`, and nothing else.
pub data Proposal { protector: Protector, periods: List<Period>, dose: Int }

// If no listed protector is enough, `needs` has the least whole cut that would be, worn all shift.
pub type Plan = wear(Proposal) | needs(cut: Decibels)

// `today` is the crew's exposure with what it wears now.
pub fn plan(site: Site, crew: Crew, today: Exposure) -> Plan? {
  if site.protectors.is_empty() or today.verdict is not :over(_) { return none }
  loud = loud_periods(today.blocks, crew.shift, site.limit)
  proposal = weakest(site, crew, loud) else weakest(site, crew, [crew.shift])
  if proposal is some(found) { :wear(found) } else { :needs(least_cut(today.blocks, site.limit)) }
}

// Returns the loud minutes in shift order, with adjoining ones joined.
fn loud_periods(blocks: [Block], shift: Period, limit: Limit) -> List<Period> {
  var periods = List<Period>()
  for at, block in blocks {
    if not block.scene.is_loud(limit) { continue }
    if at > 0 and blocks[at - 1].scene.is_loud(limit) {
      periods[periods.size - 1].length += block.minutes()
    } else {
      periods.push(Period { start: shift.time_at(block.start), length: block.minutes() })
    }
  }

  periods
}

// Works out the whole day again, just as it would be if the file said so.
fn propose(site: Site, crew: Crew, protector: Protector, periods: [Period]) -> Proposal {
  dose = exposure.assess(site.machines, crew.wearing_only(protector, periods), site.limit).dose
  Proposal { protector, periods, dose }
}

// Finds the weakest protector that's enough if it's worn during `periods`. Ties go to the first.
fn weakest(site: Site, crew: Crew, periods: [Period]) -> Proposal? {
  var best: Proposal? = none
  for protector in site.protectors {
    if best is some(found) and found.protector.cut <= protector.cut { continue }
    proposal = propose(site, crew, protector, periods)
    if proposal.dose <= site.limit.allowance() { best = proposal }
  }

  best
}

fn least_cut(blocks: [Block], limit: Limit) -> Decibels {
  var cut: Decibels = 1
  while exposure.dose_with(blocks, limit, cut) > limit.allowance() { cut += 1 }
  cut
}

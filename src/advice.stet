// Finds the machine that's most worth silencing. A machine's part in a dose can't just be taken
// away, since it depends on what else is running, so each whole day is worked out again.
import ./exposure
import ./site { Machine, Site }

// The day with one machine silenced. `doses` has one for each crew.
pub data Trial { machine: Size, doses: List<Int>, harm: Harm }

// The dose above the allowance and the whole dose, each added over the crews. The first field
// decides, so that a little help for an overexposed crew beats a lot for crews that are already
// safe.
pub data Harm { above_limit: i128, in_all: i128 }

Harm is Ordered

// `trials` has one for each machine, with the most helpful first. Ties keep the site's order.
pub data Advice { doses_today: List<Int>, harm_today: Harm, trials: List<Trial> }

pub fn silence(machines: [Machine], silenced: Size) -> List<Machine> {
  require silenced < machines.size
  claim result.size == machines.size and result[silenced].runs.is_empty()
  claim every at in 0..machines.size { at == silenced or identical(result[at], machines[at]) }

  var rest = copy machines
  rest[silenced].runs.clear()
  rest
}

fn doses_with(site: Site, machines: [Machine]) -> List<Int> {
  claim result.size == site.crews.size
  claim every at, crew in site.crews {
    result[at] == exposure.assess(machines, crew, site.limit).dose
  }

  site.crews.map(crew => exposure.assess(machines, crew, site.limit).dose)
}

fn harm_of(doses: [Int], allowance: Int) -> Harm {
  claim result.above_limit == doses.sum(dose => if dose > allowance { dose - allowance } else { 0 })
  claim result.in_all == doses.sum()
  claim result.above_limit >= 0
    and (result.above_limit == 0) == doses.all(dose => dose <= allowance)

  Harm {
    above_limit: doses.sum(dose => max(i128(dose) - allowance, 0)),
    in_all: doses.sum(dose => i128(dose)),
  }
}

fn try_without(site: Site, machine: Size) -> Trial {
  require machine < site.machines.size
  claim result.machine == machine and result.doses.size == site.crews.size
  claim every at, crew in site.crews {
    result.doses[at] == exposure.assess(silence(site.machines, machine), crew, site.limit).dose
  }

  claim result.harm == harm_of(result.doses, site.limit.allowance())

  doses = doses_with(site, silence(site.machines, machine))
  harm = harm_of(doses, site.limit.allowance())
  Trial { machine, doses, harm }
}

spec fn ranks_above(trial: Trial, other: Trial) -> Bool {
  trial.harm < other.harm or (trial.harm == other.harm and trial.machine < other.machine)
}

pub fn advise(site: Site) -> Advice {
  // The recommendation comes from a recalculated day, and no other machine would help more.
  claim if result.recommended() is some(best) {
    best.machine < site.machines.size
      and best == try_without(site, best.machine)
      and best.harm < result.harm_today
      and every other in 0..site.machines.size { best.harm <= try_without(site, other).harm }
  }

  // There's always a recommendation if any machine would help.
  claim if result.recommended() is none {
    every machine in 0..site.machines.size { result.harm_today <= try_without(site, machine).harm }
  }

  claim result.harm_today == harm_of(doses_with(site, site.machines), site.limit.allowance())
  claim result.doses_today == doses_with(site, site.machines)

  // The ranking has every machine's recalculated day, with the best first, and ties as listed.
  claim result.trials.size == site.machines.size
  claim every machine in 0..site.machines.size { result.trials.has(try_without(site, machine)) }
  claim every later in 0..result.trials.size {
    every earlier in 0..later { ranks_above(result.trials[earlier], result.trials[later]) }
  }

  // Nobody is left over the allowance if some one machine could have brought everyone under it.
  claim if result.recommended() is some(best) {
    every other in 0..site.machines.size {
      if try_without(site, other).doses.all(dose => dose <= site.limit.allowance()) {
        best.doses.all(dose => dose <= site.limit.allowance())
      }
    }
  }

  doses_today = doses_with(site, site.machines)
  harm_today = harm_of(doses_today, site.limit.allowance())
  trials = List.filled_by(site.machines.size, machine => try_without(site, machine))
  Advice { doses_today, harm_today, trials: trials.sorted_by(trial => trial.harm) }
}

pub fn Advice.helps(self, trial: Trial) -> Bool { trial.harm < @harm_today }

pub fn Advice.recommended(self) -> Trial? {
  best = try @trials.first()
  if @helps(best) { best } else { none }
}

// Returns the trial that lowers one crew's dose most, if any lowers it.
pub fn Advice.best_for(self, crew: Size) -> Trial? {
  claim if result is some(best) {
    @trials.has(best) and every trial in @trials { best.doses[crew] <= trial.doses[crew] }
  }

  claim (result is none) == @trials.all(trial => trial.doses[crew] >= @doses_today[crew])

  best = try @trials.min_by(trial => trial.doses[crew])
  if best.doses[crew] < @doses_today[crew] { best } else { none }
}

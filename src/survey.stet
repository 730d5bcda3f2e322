// Everything that's worked out about a site, for the chart and the report to show.
import ./advice { Advice }
import ./clock { Minutes, Period }
import ./exposure { Exposure }
import ./protection
import ./site { Crew, Machine, Site }
import ./sound { Rate }
import ./timeline { Block }

// One task's part of a day, or that of a gap between tasks.
pub data Share { name: Text, start: Minutes, end: Minutes, dose: Int, is_measured: Bool }

// `silenced_rates` has each block's rate without the recommended machine.
pub data Day {
  crew: Crew,
  exposure: Exposure,
  shares: List<Share>,
  silenced_rates: List<Rate>,
  plan: protection.Plan?,
}

// `days` has one for each crew, in the site's order.
pub data Survey { site: Site, days: List<Day>, advice: Advice }

// The shares run from 0 to `length`, and each starts where the one before it ends.
pub spec fn cover(shares: [Share], length: Int) -> Bool {
  if shares.size == 0 { return length == 0 }
  shares[0].start == 0
    and shares[shares.size - 1].end == length
    and every share in shares { share.start < share.end <= length }
    and every i in 1..shares.size { shares[i].start == shares[i - 1].end }
}

spec fn is_name_of(name: Str, crew: Crew, task: Size?) -> Bool {
  if task is some(at) {
    at < crew.tasks.size and name == crew.tasks[at].name
  } else {
    name == "Place not given"
  }
}

// The share has the dose of the blocks in its time and their task's name, and is measured just if
// they all are.
pub spec fn sums_up(share: Share, crew: Crew, blocks: [Block]) -> Bool {
  share.dose
      == blocks.sum(block => if share.start <= block.start < share.end { block.dose() } else { 0 })
    and share.is_measured == every block in blocks {
      not (share.start <= block.start < share.end) or block.scene.is_measured()
    }
    and every block in blocks {
      if share.start <= block.start < share.end {
        block.end <= share.end and is_name_of(share.name, crew, block.scene.task)
      }
    }
}

pub fn Survey.new(site: Site) -> Survey {
  claim result.days.size == site.crews.size and result.advice == advice.advise(site)
  claim every at, crew in site.crews {
    result.days[at].crew == crew
      and result.days[at].exposure == exposure.assess(site.machines, crew, site.limit)
  }

  claim every day in result.days { day.plan == protection.plan(site, day.crew, day.exposure) }
  claim identical(result.site, site)

  // The tasks' shares cover the shift, and add up to the day's dose.
  claim every day in result.days {
    cover(day.shares, day.crew.shift.length)
      and day.shares.sum(share => share.dose) == day.exposure.dose
  }

  claim every day in result.days {
    every share in day.shares { sums_up(share, day.crew, day.exposure.blocks) }
  }

  advised = advice.advise(site)
  silenced = if advised.recommended() is some(best) {
    advice.silence(site.machines, best.machine)
  } else {
    site.machines
  }

  Survey { site, days: site.crews.map(crew => day_of(site, crew, silenced)), advice: advised }
}

// No crew has any unmeasured time.
pub fn Survey.is_measured(self) -> Bool { @days.all(day => day.exposure.is_measured()) }

// The measured dose that silencing a machine would remove, added over the crews. `is_measured` is
// false if the machine itself is unmeasured for some crew, so that it may save far more.
pub data Saving { machine_name: Text, above_limit: i128, in_all: i128, is_measured: Bool }

// Returns the savings of the `count` most helpful machines, best first. A machine that saves no
// measured dose is left out.
pub fn Survey.best_savings(self, count: Size) -> List<Saving> {
  @advice.trials.first_items(count).filter(trial => @advice.helps(trial)).map(trial => {
    machine = @site.machines[trial.machine]
    Saving {
      machine_name: machine.name,
      above_limit: @advice.harm_today.above_limit - trial.harm.above_limit,
      in_all: @advice.harm_today.in_all - trial.harm.in_all,
      is_measured: not @site.crews.any(crew => machine.is_unmeasured_for(crew)),
    }
  })
}

fn day_of(site: Site, crew: Crew, silenced: [Machine]) -> Day {
  claim result.crew == crew and result.exposure == exposure.assess(site.machines, crew, site.limit)
  claim result.plan == protection.plan(site, crew, result.exposure)
  claim cover(result.shares, crew.shift.length)
  claim result.shares.sum(share => share.dose) == result.exposure.dose
  claim every share in result.shares { sums_up(share, crew, result.exposure.blocks) }

  assessed = exposure.assess(site.machines, crew, site.limit)
  shares = shares_of(crew, assessed.blocks)
  silenced_rates =
    assessed.blocks.map(block => timeline.scene_at(silenced, crew, block.start).rate(site.limit))
  plan = protection.plan(site, crew, assessed)
  Day { crew, exposure: assessed, shares, silenced_rates, plan }
}

fn shares_of(crew: Crew, blocks: [Block]) -> List<Share> {
  proved require timeline.covers(blocks, crew.shift.length)
  claim cover(result, crew.shift.length)
  claim result.sum(share => share.dose) == blocks.sum(block => block.dose())
  claim every share in result { sums_up(share, crew, blocks) }

  var shares = List<Share>()
  for at, block in blocks {
    invariant cover(shares, if at == 0 { 0 } else { blocks[at - 1].end })
    invariant shares.sum(share => share.dose) == blocks[..at].sum(done => done.dose())
    invariant every share in shares { sums_up(share, crew, blocks[..at]) }
    invariant every done in blocks[..at] { done.end <= blocks[at - 1].end }
    invariant at == 0 or is_name_of(shares[shares.size - 1].name, crew, blocks[at - 1].scene.task)

    if at > 0 and blocks[at - 1].scene.task == block.scene.task {
      edit share = shares[shares.size - 1]
      share.end = block.end
      share.dose += block.dose()
      share.is_measured = share.is_measured and block.scene.is_measured()
    } else {
      shares.push(share_of(crew, block))
    }
  }

  shares
}

fn share_of(crew: Crew, block: Block) -> Share {
  Share {
    name: if block.scene.task is some(at) { crew.tasks[at].name } else { "Place not given" },
    start: block.start,
    end: block.end,
    dose: block.dose(),
    is_measured: block.scene.is_measured(),
  }
}

pub fn Share.minutes(self) -> Int { @end - @start }

fn Share.mean_rate(self) -> Int { @dose / @minutes() }

// Returns the clock times of a part of the shift.
pub fn Day.period(self, start: Minutes, end: Minutes) -> Period {
  Period { start: @crew.shift.time_at(start), length: end - start }
}

// A job whose dose is more than that of the quietest `quiet_minutes` of the other tasks.
pub data Contrast { job: Share, quiet_minutes: Int }

// Finds the largest dose from a job that outweighs quiet tasks of at least twice its length.
// Unmeasured tasks are never called quiet.
pub fn Day.contrast(self) -> Contrast? {
  quietest_first = @shares.filter(share => share.is_measured).sorted_by(share => share.mean_rate())
  for job in @shares.sorted_by(share => -share.dose) {
    var quiet_dose = 0, quiet_minutes = 0
    for quiet in quietest_first {
      quiet_dose += quiet.dose
      if quiet_dose >= job.dose or quiet.mean_rate() >= job.mean_rate() { break }
      quiet_minutes += quiet.minutes()
    }

    if quiet_minutes >= 2 * job.minutes() { return Contrast { job, quiet_minutes } }
  }

  none
}

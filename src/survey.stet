// Everything that's worked out about a site, for the chart and the report to show.
import ./advice { Advice }
import ./clock { Minutes, Period }
import ./exposure { Exposure }
import ./site { Crew, Machine, Site }
import ./sound { Rate }
import ./timeline { Block }

// One task's part of a day, or that of a gap between tasks.
pub data Share { name: Text, start: Minutes, end: Minutes, dose: Int, is_measured: Bool }

// `silenced_rates` has each block's rate without the recommended machine.
pub data Day { crew: Crew, exposure: Exposure, shares: List<Share>, silenced_rates: List<Rate> }

// `days` has one for each crew, in the site's order.
pub data Survey { site: Site, days: List<Day>, advice: Advice }

pub fn Survey.new(site: Site) -> Survey {
  claim result.days.size == site.crews.size and result.advice == advice.advise(site)
  claim every at, crew in site.crews {
    result.days[at].exposure == exposure.assess(site.machines, crew, site.limit)
  }

  advised = advice.advise(site)
  silenced = if advised.recommended() is some(best) {
    advice.silence(site.machines, best.machine)
  } else {
    site.machines
  }

  Survey { site, days: site.crews.map(crew => day_of(site, crew, silenced)), advice: advised }
}

fn day_of(site: Site, crew: Crew, silenced: [Machine]) -> Day {
  assessed = exposure.assess(site.machines, crew, site.limit)
  shares = assessed.blocks.chunks_by(block => block.scene.task).map(run => share_of(crew, run))
  silenced_rates =
    assessed.blocks.map(block => timeline.scene_at(silenced, crew, block.start).rate(site.limit))
  Day { crew, exposure: assessed, shares, silenced_rates }
}

fn share_of(crew: Crew, blocks: [Block]) -> Share {
  Share {
    name: if blocks[0].scene.task is some(at) { crew.tasks[at].name } else { "Place not given" },
    start: blocks[0].start,
    end: blocks[blocks.size - 1].end,
    dose: blocks.sum(block => block.dose()),
    is_measured: blocks.all(block => block.scene.is_measured()),
  }
}

pub fn Share.minutes(self) -> Int { @end - @start }

fn Share.mean_rate(self) -> Int { @dose / @minutes() }

// Returns the clock times of a part of the shift.
pub fn Day.period(self, start: Minutes, end: Minutes) -> Period {
  Period { start: @crew.shift.time_at(start), length: end - start }
}

// A job whose dose is more than that of the quietest `quiet_minutes` of the other tasks.
pub data Contrast { job: Share, quiet_minutes: Int }

// Finds the largest dose from a job that outweighs quiet tasks of at least twice its length.
// Unmeasured tasks are never called quiet.
pub fn Day.contrast(self) -> Contrast? {
  quietest_first = @shares.filter(share => share.is_measured).sorted_by(share => share.mean_rate())
  for job in @shares.sorted_by(share => -share.dose) {
    var quiet_dose = 0, quiet_minutes = 0
    for quiet in quietest_first {
      quiet_dose += quiet.dose
      if quiet_dose >= job.dose or quiet.mean_rate() >= job.mean_rate() { break }
      quiet_minutes += quiet.minutes()
    }

    if quiet_minutes >= 2 * job.minutes() { return Contrast { job, quiet_minutes } }
  }

  none
}

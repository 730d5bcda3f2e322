// Cuts a crew's shift into blocks, in each of which the task, the noise and the protector stay the
// same.
import ./clock { Minutes, Time }
import ./site { Area, Crew, Machine, Protector }
import ./sound { Decibels, Level, Limit, Rate }

// A running machine that reaches a crew, by its position in the site's list. It has no level if
// it's unmeasured there.
pub data Source { machine: Size, level: Level? }

// What a crew does, hears and wears in one minute. `task` is a position in the crew's list, or none
// if nobody said where the crew is.
pub data Scene { task: Size?, background: Level?, sources: List<Source>, protector: Protector? }

// `start` and `end` are minutes into the shift. `rate` is at the ear.
pub data Block { start: Minutes, end: Minutes, scene: Scene, rate: Rate, unprotected_rate: Rate }

pub fn Block.minutes(self) -> Int { @end - @start }

pub fn Block.dose(self) -> Int { @minutes() * @rate }

pub fn Scene.is_measured(self) -> Bool {
  @background is not none and @sources.all(source => source.level is not none)
}

fn Scene.measured_levels(self) -> List<Level> {
  // Each source's level is there once, and so is the background's, and there's no other.
  claim every level: Level {
    result.count_of(level)
      == @sources.count(source => source.level == level) + if @background == level { 1 } else { 0 }
  }

  var levels = @sources.filter_map(source => source.level)
  if @background is some(background) { levels.push(background) }
  levels
}

// Combines the sources that are measured. If some aren't, the true level is at least this.
pub fn Scene.level(self) -> F64? { sound.combine(@measured_levels()) }

// A plan protects these minutes first. What the crew wears now has no part in it.
pub fn Scene.is_loud(self, limit: Limit) -> Bool {
  not @is_measured() or (@level() is some(level) and limit.is_reached_by(level))
}

pub fn Scene.cut(self) -> Decibels {
  if @protector is some(protector) { protector.cut } else { 0 }
}

pub fn Scene.level_at_ear(self) -> F64? { sound.combine(@measured_levels(), @cut()) }

// The rate under a protector that cuts this much, whatever the crew really wears.
pub fn Scene.rate_with(self, limit: Limit, cut: Decibels) -> Rate {
  claim result
    == if sound.combine(@measured_levels(), cut) is some(level) { limit.rate(level) } else { 0 }

  if sound.combine(@measured_levels(), cut) is some(level) { limit.rate(level) } else { 0 }
}

pub fn Scene.rate(self, limit: Limit) -> Rate {
  claim result == @rate_with(limit, if @protector is some(protector) { protector.cut } else { 0 })

  @rate_with(limit, @cut())
}

spec fn has_every_level(machines: [Machine], area: Area, time: Time) -> Bool {
  every machine in machines {
    not (machine.is_running(time) and machine.reach(area) is :unmeasured)
  }
}

// The officer has said where the crew is, and how loud everything that sounds there is.
pub spec fn is_measured_at(machines: [Machine], crew: Crew, time: Time) -> Bool {
  any task in crew.tasks {
    task.period.has(time)
      and task.area.background is not none
      and has_every_level(machines, task.area, time)
  }
}

spec fn is_heard(machine: Machine, area: Area, time: Time) -> Bool {
  machine.is_running(time) and machine.reach(area) is not :not_heard
}

// The sources are just the machines that are running and heard in the area, each once and at its
// own level there.
pub spec fn are_sources(sources: [Source], machines: [Machine], area: Area, time: Time) -> Bool {
  every at, machine in machines {
    sources.count(source => source.machine == at)
      == if is_heard(machine, area, time) { 1 } else { 0 }
  }
    and every source in sources {
      source.machine < machines.size
        and source.level == machines[source.machine].reach(area).level()
    }
}

fn sources_at(machines: [Machine], area: Area, time: Time) -> List<Source> {
  claim are_sources(result, machines, area, time)
  claim result.all(source => source.level is not none) == has_every_level(machines, area, time)

  var sources = List<Source>()
  for at, machine in machines {
    if not machine.is_running(time) { continue }
    reach = machine.reach(area)
    if reach is not :not_heard { sources.push(Source { machine: at, level: reach.level() }) }
  }

  sources
}

pub fn scene_at(machines: [Machine], crew: Crew, minute: Minutes) -> Scene {
  claim result.is_measured() == is_measured_at(machines, crew, crew.shift.time_at(minute))

  claim result.protector == crew.protector_at(crew.shift.time_at(minute))

  // During any task, the crew hears that task's area. Between tasks, nothing is known.
  claim every at, task in crew.tasks {
    if task.period.has(crew.shift.time_at(minute)) {
      result.task == at
        and result.background == task.area.background
        and are_sources(result.sources, machines, task.area, crew.shift.time_at(minute))
    }
  }

  claim if not crew.tasks.any(task => task.period.has(crew.shift.time_at(minute))) {
    result.task is none and result.background is none and result.sources.is_empty()
  }

  time = crew.shift.time_at(minute)
  protector = crew.protector_at(time)
  task = crew.tasks.find_where(listed => listed.period.has(time))
    else return Scene { task: none, background: none, sources: [], protector }
  area = crew.tasks[task].area
  Scene { task, background: area.background, sources: sources_at(machines, area, time), protector }
}

// The blocks run from 0 to `length`, and each starts where the one before it ends.
pub spec fn covers(blocks: [Block], length: Int) -> Bool {
  if blocks.size == 0 { return length == 0 }
  blocks[0].start == 0
    and blocks[blocks.size - 1].end == length
    and every block in blocks { block.start < block.end <= length }
    and every i in 1..blocks.size { blocks[i].start == blocks[i - 1].end }
}

pub fn cut_into_blocks(machines: [Machine], crew: Crew, limit: Limit) -> List<Block> {
  claim covers(result, crew.shift.length)

  // No minute is left out or counted twice.
  claim every minute in 0..crew.shift.length {
    result.count(block => block.start <= minute < block.end) == 1
  }

  // A block is true of each of its minutes.
  claim every block in result {
    block.rate == block.scene.rate(limit)
      and every minute in block.start..block.end { block.scene == scene_at(machines, crew, minute) }
  }

  claim every block in result { block.unprotected_rate == block.scene.rate_with(limit, 0) }

  var blocks = List<Block>()
  for minute in 0..crew.shift.length {
    scene = scene_at(machines, crew, minute)
    if blocks.last() is some(last) and last.scene == scene {
      blocks[blocks.size - 1].end = minute + 1
    } else {
      rate = scene.rate(limit)
      unprotected_rate = if scene.protector is none { rate } else { scene.rate_with(limit, 0) }
      blocks.push(Block { start: minute, end: minute + 1, scene, rate, unprotected_rate })
    }
  }

  blocks
}

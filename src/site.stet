// What the safety officer knows about one day on a site.
import ./clock { Period, Time }
import ./sound { Cut, Level, Limit }

pub data Site {
  title: Text?,
  limit: Limit,
  machines: List<Machine>,
  protectors: List<Protector>,
  crews: List<Crew>,
}

// `background` is the level with every listed machine off, or none if that's unmeasured.
pub data Area { name: Text, background: Level? }

// What reaches an area from one machine by itself.
pub type Reach = measured(Level) | unmeasured | not_heard

// `elsewhere` applies to each area that `reach_by_area` doesn't name.
pub data Machine {
  name: Text,
  runs: List<Period>,
  reach_by_area: Map<Text, Reach>,
  elsewhere: Reach,
}

pub data Protector { name: Text, cut: Cut }

pub data Task { name: Text, period: Period, area: Area }

pub data Wearing { protector: Protector, period: Period }

// The tasks are inside the shift, and no two share a minute. They may leave gaps.
pub spec fn fit_in(tasks: [Task], shift: Period) -> Bool {
  every task in tasks { shift.encloses(task.period) }
    and every time: Time { tasks.count(task => task.period.has(time)) <= 1 }
}

// Protectors are worn inside the shift, and one at a time.
pub spec fn can_wear(wearing: [Wearing], shift: Period) -> Bool {
  every worn in wearing { shift.encloses(worn.period) }
    and every time: Time { wearing.count(worn => worn.period.has(time)) <= 1 }
}

pub type Crew {
  pub readonly name: Text,
  pub readonly shift: Period,
  pub readonly tasks: List<Task>,
  pub readonly wearing: List<Wearing>,
}
  claim fit_in(@tasks, @shift) and can_wear(@wearing, @shift)

// Puts the tasks in order of time.
pub fn Crew.new(name: Str, shift: Period, tasks: [Task], wearing: [Wearing]) -> Crew {
  proved require fit_in(tasks, shift) and can_wear(wearing, shift)
  claim result.name == name and result.shift == shift and is_permutation(result.tasks, tasks)
  claim result.tasks.map(task => shift.elapsed_at(task.period.start)).is_sorted()
  claim result.wearing == wearing

  Crew { name, shift, tasks: tasks.sorted_by(task => shift.elapsed_at(task.period.start)), wearing }
}

// The periods are inside the shift, and no two share a minute.
pub spec fn are_apart_in(periods: [Period], shift: Period) -> Bool {
  every period in periods { shift.encloses(period) }
    and every time: Time { periods.count(period => period.has(time)) <= 1 }
}

// Returns the crew as it would be with this protector in place of whatever it wears.
pub fn Crew.wearing_only(self, protector: Protector, periods: [Period]) -> Crew {
  proved require are_apart_in(periods, @shift)
  claim result.name == @name and result.shift == @shift and result.tasks == @tasks
  claim result.wearing == periods.map(period => Wearing { protector, period })

  Crew { ..self, wearing: periods.map(period => Wearing { protector, period }) }
}

pub fn Crew.protector_at(self, time: Time) -> Protector? {
  claim every worn in @wearing {
    if worn.period.has(time) { result == worn.protector }
  }

  claim (result is none) == not @wearing.any(worn => worn.period.has(time))

  @wearing.first_where(worn => worn.period.has(time))?.protector
}

pub fn Machine.reach(self, area: Area) -> Reach {
  claim result == if @reach_by_area.has(area.name) { @reach_by_area[area.name] } else { @elsewhere }

  @reach_by_area.get(area.name) else @elsewhere
}

pub fn Machine.is_running(self, time: Time) -> Bool {
  claim result == any run in @runs { run.has(time) }

  @runs.any(run => run.has(time))
}

// In some minute when the machine runs, it has no level for the crew. If nobody has said where the
// crew is, it could be right beside the machine.
pub fn Machine.is_unmeasured_for(self, crew: Crew) -> Bool {
  for minute in 0..crew.shift.length {
    time = crew.shift.time_at(minute)
    if not @is_running(time) { continue }
    task = crew.tasks.first_where(listed => listed.period.has(time)) else return true
    if @reach(task.area) is :unmeasured { return true }
  }

  false
}

pub fn Reach.level(self) -> Level? {
  claim if result is some(level) {
    self == :measured(level)
  } else {
    self is :unmeasured | :not_heard
  }

  if self is :measured(level) { level } else { none }
}

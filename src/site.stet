// What the safety officer knows about one day on a site.
import ./clock { Period, Time }
import ./sound { Level, Limit }

pub data Site { title: Text?, limit: Limit, machines: List<Machine>, crews: List<Crew> }

// `background` is the level with every listed machine off, or none if that's unmeasured.
pub data Area { name: Text, background: Level? }

// What reaches an area from one machine by itself.
pub type Reach = measured(Level) | unmeasured | not_heard

// `elsewhere` applies to each area that `reach_by_area` doesn't name.
pub data Machine {
  name: Text,
  runs: List<Period>,
  reach_by_area: Map<Text, Reach>,
  elsewhere: Reach,
}

pub data Task { name: Text, period: Period, area: Area }

// The tasks are in order of time, inside the shift, and don't overlap. They may leave gaps.
pub data Crew { name: Text, shift: Period, tasks: List<Task> }

pub fn Machine.reach(self, area: Area) -> Reach { @reach_by_area.get(area.name) else @elsewhere }

pub fn Machine.is_running(self, time: Time) -> Bool { @runs.any(run => run.has(time)) }

pub fn Reach.level(self) -> Level? {
  if self is :measured(level) { level } else { none }
}

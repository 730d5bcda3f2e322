import ./site { Site }
import ./site_file

// Returns a site file with the usual limit in its first two lines, and then these.
pub fn file_with(lines: Str) -> Text { "limit 85 dB for 8 h\nexchange 3 dB\n{lines}" }

// Returns a site with these lines, the usual limit, and three areas. Only Pit is unmeasured, and
// the other two are so quiet that doses come out round.
pub fn site_with(lines: Str) -> Site {
  site_file.parse(file_with("""
    area Yard
      background 0 dB
    area Shop
      background 0 dB
    area Pit
    {lines}
    """)) catch mistake {
    panic("a test's site has a mistake: {mistake.message}")
  }
}

// The Fixers hear one very loud minute, and the Joiners a steady noise that's worse over the day.
pub const loud_minute = file_with("""
  area Yard
    background 70 dB
  area Shop
    background 92 dB
  machine Gun
    runs 10:00-10:01
    115 dB in Yard
    not heard elsewhere
  crew Fixers
    shift 07:00-15:00
    07:00-15:00 in Yard
  crew Joiners
    shift 07:00-15:00
    07:00-15:00 in Shop
  """)

// The site that many tests vary: one crew in a yard, beside one machine. `protectors` has lines of
// the file, and so does `day`, which follows the crew's shift. With no `day`, it stays in the Yard.
pub data Yard {
  background: Text = "70 dB",
  machine: Text = "Saw",
  runs: Text = "13:00-14:00",
  level: Text = "105 dB",
  protectors: Text? = none,
  crew: Text = "Cutters",
  shift: Text = "07:00-15:00",
  day: Text? = none,
}

pub fn Yard.file(self) -> Text {
  file_with("""
    area Yard
      background {@background}
    machine {@machine}
      runs {@runs}
      {@level} in Yard
    {@protectors.map(lines => "{lines}\n") else ""}crew {@crew}
      shift {@shift}
      {@day else "{@shift} in Yard"}
    """)
}

// Returns the Yard's file with three protectors to choose from. `wearing` starts at line 17.
pub fn cutters_wearing(wearing: Str) -> Text {
  protectors = """
    protector Helmet
      cuts 30 dB
    protector Plugs
      cuts 10 dB
    protector Ear muffs
      cuts 20 dB
    """
  Yard { protectors, day: "07:00-15:00 in Yard\n{wearing}" }.file()
}

// Returns the file of a crew that spends its shift in a yard with no machine.
pub fn empty_yard(background: Str) -> Text {
  file_with("""
    area Yard
      background {background}
    crew Cutters
      shift 07:00-15:00
      07:00-15:00 in Yard
    """)
}

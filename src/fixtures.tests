import ./site { Site }
import ./site_file

// Returns a site with these lines, the usual limit, and three areas. Only Pit is unmeasured, and
// the other two are so quiet that doses come out round.
pub fn site_with(lines: Str) -> Site {
  site_file.parse("""
    limit 85 dB for 8 h
    exchange 3 dB
    area Yard
      background 0 dB
    area Shop
      background 0 dB
    area Pit
    {lines}
    """) catch mistake {
    panic("a test's site has a mistake: {mistake.message}")
  }
}

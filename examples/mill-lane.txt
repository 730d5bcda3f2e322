site Mill Lane, Friday
limit 85 dB for 8 h
exchange 3 dB

area Yard
  background 68 dB
area Workshop
  background 70 dB
area Basement
  background 64 dB
area Cabin
  background 55 dB

machine Disc cutter
  runs 11:05-11:20
  101 dB in Yard
  84 dB in Workshop
  not heard elsewhere

machine Generator
  runs 07:00-12:00, 12:30-15:30
  81 dB in Yard
  74 dB in Workshop
  72 dB in Basement
  not heard in Cabin

machine Plate compactor
  runs 13:30-14:15
  92 dB in Yard
  78 dB in Workshop
  not heard elsewhere

machine Bench saw
  runs 09:00-09:40, 14:00-14:20
  90 dB in Workshop
  not heard elsewhere

machine Hammer drill
  runs 08:30-08:50
  94 dB in Basement
  not heard elsewhere

# Nobody has taken a meter to the pump yet.
machine Sump pump
  runs 10:00-11:00
  unmeasured in Basement
  not heard elsewhere

crew Groundworks
  shift 07:00-15:30
  07:00-11:00 in Yard: Setting out
  11:00-11:20 in Yard: Cutting kerbs
  11:20-12:00 in Yard: Bedding
  12:00-12:30 in Cabin: Lunch
  12:30-13:30 in Yard: Laying kerbs
  13:30-14:15 in Yard: Compacting
  14:15-15:30 in Yard: Pointing

crew Joiners
  shift 07:00-15:30
  07:00-09:00 in Workshop: Marking up
  09:00-09:40 in Workshop: Ripping boards
  09:40-12:00 in Workshop: Building shutters
  12:00-12:30 in Cabin: Lunch
  12:30-15:30 in Workshop: Door frames

crew Electricians
  shift 07:00-15:30
  07:00-08:30 in Basement: First fix
  08:30-08:50 in Basement: Drilling
  08:50-12:00 in Basement: Pulling cable
  12:00-12:30 in Cabin: Lunch
  12:30-14:30 in Yard: Yard lighting

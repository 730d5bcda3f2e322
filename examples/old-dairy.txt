site Old Dairy, demolition day
limit 85 dB for 8 h
exchange 3 dB

area Slab
  background 72 dB
area Crusher bay
  background 74 dB
area Gate
  background 66 dB
area Cabin
  background 55 dB

machine Breaker
  runs 08:00-10:00, 13:00-14:30
  104 dB in Slab
  86 dB in Crusher bay
  76 dB in Gate
  not heard in Cabin

machine Floor saw
  runs 10:30-11:15
  101 dB in Slab
  82 dB in Crusher bay
  not heard elsewhere

machine Crusher
  runs 09:00-12:00, 12:30-15:00
  95 dB in Crusher bay
  80 dB in Slab
  72 dB in Gate
  not heard in Cabin

# These are the reductions found on site, and not the ratings on the packets.
protector Foam plugs
  cuts 10 dB
protector Ear muffs
  cuts 20 dB

crew Breakers
  shift 07:30-15:30
  07:30-10:15 in Slab: Breaking out
  10:15-12:00 in Slab: Sawing
  12:00-12:30 in Cabin: Lunch
  12:30-15:30 in Slab: Breaking footings
  wears Ear muffs during 08:00-10:00, 13:00-14:30
  wears Foam plugs during 10:15-11:30

crew Crusher gang
  shift 07:30-15:30
  07:30-12:00 in Crusher bay: Feeding
  12:00-12:30 in Cabin: Lunch
  12:30-15:30 in Crusher bay: Grading
  wears Foam plugs during 09:00-12:00

crew Labourers
  shift 07:30-15:30
  07:30-09:30 in Gate: Marshalling
  09:30-11:00 in Slab: Damping down
  11:00-12:00 in Gate: Marshalling
  12:00-12:30 in Cabin: Lunch
  12:30-14:30 in Gate: Loading skips

Daily noise dose: Old Dairy, demolition day
100% is 85 dB for 8 h. Every extra 3 dB halves the allowed time.

Silence first: Breaker
  Breakers: 82% → 47%
  Crusher gang: 399% → 358%
  Labourers: at least 770% → at least 261%
  2 crews would still be over the limit.
  Some time is unmeasured, and measuring it could change this advice.

Breakers, 07:30-15:30: Within the limit only if protected
  Dose: 82%.
  Protected for 4 h 45 min. Dose without protectors: 3,932%.
  Sawing takes 1 h 45 min, and outweighs 3 h 30 min of quieter tasks.
  Best to silence for this crew: Floor saw (dose without it: 44%).
    07:30-10:15  Breaking out       2 h 45 min  21%
    10:15-12:00  Sawing             1 h 45 min  40%
    12:00-12:30  Lunch                  30 min  <1%
    12:30-15:30  Breaking footings         3 h  20%

Crusher gang, 07:30-15:30: Over the limit
  Dose: 399%. The allowance runs out at 12:50.
  Protected for 3 h. Dose without protectors: 761%.
  Best to silence for this crew: Crusher (dose without it: 46%).
  Plan: wears Foam plugs during 08:00-12:00, 12:30-15:00 (dose with it: 76%).
    07:30-12:00  Feeding  4 h 30 min   57%
    12:00-12:30  Lunch        30 min   <1%
    12:30-15:30  Grading         3 h  342%

Labourers, 07:30-15:30: Over the limit
  Dose: at least 770%. The allowance runs out at 09:35.
  Unmeasured for 1 h: where the crew is 14:30-15:30.
  Damping down takes 1 h 30 min, and outweighs 5 h 30 min of quieter tasks.
  Best to silence for this crew: Breaker (dose without it: at least 261%).
  Plan: wears Foam plugs during 09:30-10:00, 10:30-11:00, 14:30-15:30 (dose with it: at least 85%). Unmeasured time may need more.
    07:30-09:30  Marshalling             2 h       3%
    09:30-11:00  Damping down     1 h 30 min     763%
    11:00-12:00  Marshalling             1 h       1%
    12:00-12:30  Lunch                30 min      <1%
    12:30-14:30  Loading skips           2 h       4%
    14:30-15:30  Place not given         1 h  unknown

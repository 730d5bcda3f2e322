Daily noise dose: Mill Lane, Friday
100% is 85 dB for 8 h. Every extra 3 dB halves the allowed time.

Silence first: Disc cutter
  Groundworks: 215% → 89%
  Joiners: 55% → 53%
  Some time is unmeasured, and measuring it could change this advice.

Groundworks, 07:00-15:30: Over the limit
  Dose: 215%. The allowance runs out at 11:14.
  Cutting kerbs takes 20 min, and outweighs 8 h 10 min of quieter tasks.
  Best to silence for this crew: Disc cutter (dose without it: 89%).
    07:00-11:00  Setting out           4 h   21%
    11:00-11:20  Cutting kerbs      20 min  128%
    11:20-12:00  Bedding            40 min    3%
    12:00-12:30  Lunch              30 min   <1%
    12:30-13:30  Laying kerbs          1 h    5%
    13:30-14:15  Compacting         45 min   51%
    14:15-15:30  Pointing       1 h 15 min    7%

Joiners, 07:00-15:30: Within the limit
  Dose: 55%.
  Ripping boards takes 40 min, and outweighs 4 h 50 min of quieter tasks.
  Best to silence for this crew: Bench saw (dose without it: 15%).
    07:00-09:00  Marking up                2 h   3%
    09:00-09:40  Ripping boards         40 min  27%
    09:40-12:00  Building shutters  2 h 20 min   6%
    12:00-12:30  Lunch                  30 min  <1%
    12:30-15:30  Door frames               3 h  19%

Electricians, 07:00-15:30: Not fully measured
  Dose: at least 94%.
  Unmeasured for 2 h: Sump pump in Basement; where the crew is 14:30-15:30.
  Drilling takes 20 min, and outweighs 2 h of quieter tasks.
  Best to silence for this crew: Plate compactor (dose without it: at least 47%).
    07:00-08:30  First fix        1 h 30 min           1%
    08:30-08:50  Drilling             20 min          34%
    08:50-12:00  Pulling cable    3 h 10 min  at least 2%
    12:00-12:30  Lunch                30 min          <1%
    12:30-14:30  Yard lighting           2 h          58%
    14:30-15:30  Place not given         1 h      unknown

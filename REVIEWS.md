# Reviews

## 2027-01-08, of f149d56

Two bugs, both in what's shown. I found no wrong dose, verdict, mark, advice or plan.

### What I tried
- 1,000 random sites (2,017 crews) against a minute-by-minute model of my own: levels to 135 dB, several limits and exchange rates, night shifts, shifts of 24 hours and just under, gaps, and equal protectors. The doses, verdicts, marks, first machine and plans all agreed. All 565 `wears` lines from plans read back with their promised dose, and every chart was well-formed XML.
- Odd names, numbers and times, the extremes of `limit` and `exchange`, and protectors with `during` in their names. Nothing panicked.
- An empty file, one cut short, one given twice, UTF-16, the program piped into itself, and `--out` as a link, a folder and the site file.
- Two charts in Chromium, one with Arabic, Hebrew and Cyrillic names.
- Size: 200 machines and 40 crews took 10 to 12 s here (README.md says about 5), 800 machines took 3 minutes, and 20 machines with 500 crews took 2 s.

### Bug 1: unmeasured time shows no hatching when it's the crew's loudest

    limit 85 dB for 8 h
    exchange 3 dB
    area Shop
      background 88 dB
    area Cabin
      background 55 dB
    machine Nail gun
      runs 08:00-09:00
    crew Joiners
      shift 07:00-15:00
      07:00-10:00 in Shop
      10:00-15:00 in Cabin

Draw the chart, and look at it in a browser.

**Right:** 08:00-09:00 is hatched, since the nail gun runs then and has no level. README.md says of unmeasured time "That time is hatched", and the chart's own legend shows hatching for it.

**Seen:** no hatching is visible anywhere in the plot. That hour is solid blue, just like the measured hours on each side, so the picture shows a lower bound as if it were the whole dose. No sentence in the card says which hour is unmeasured. The badge and "at least 75%" are right. In the SVG the same happens with a background of 86 or 100 dB, and at 85.5 dB a strip 9 pixels high is left.

### Bug 2 (minor): an Arabic name turns the times around in an error message

    limit 85 dB for 8 h
    exchange 3 dB
    area Yard
    crew A
      shift 07:00-15:00
      07:00-11:00 in Yard: قطع
      10:00-12:00 in Yard

**Right:** the message shows the earlier task's times as 07:00-11:00. NOTES.md says that a right-to-left name "never changes the order of the figures after it", though it goes on to speak only of the chart and the report.

**Seen:** the bytes are in order, but a viewer that lays out right-to-left text (I used Chromium) shows `11:00-07:00`, to the left of the name. That reads as a valid period across midnight. The message for overlapping `wears` lines does the same with an Arabic protector.

### For the owner to decide
README.md or NOTES.md names or allows each of these, so I don't count them as bugs. None gives a warning. The limit is 85 dB for 8 h with a 3 dB exchange, unless it says otherwise.

1. **A heading that's deleted, or commented out with a capital, can make a crew look safe.** Crew A spends 8 h at 95 dB, and is over at 1,008%. Below it, crew B has a `shift` and `wears Muffs during 07:00-15:00` (20 dB). Delete B's heading and shift, or make them `# Crew B` and `# shift …`, and A is "Within the limit only if protected" at 10%. Likewise, an area with no background takes that of a deleted `area` below it, and its crew goes from "Not fully measured" to "Within the limit".
2. **An afternoon written as `01:00-02:00` is taken as the night.** With a 100 dB saw, a day crew goes from 403% to "Within the limit" at 3%. Should a machine that no crew hears get a warning after all?
3. **Peak and ceiling limits don't count.** With 90 dB for 8 h and a 5 dB exchange, a minute at 130 dB with no protector is "Within the limit" at 60%. Only NOTES.md says so. README.md, the chart and the report don't.
4. **A file that's cut short may still be read.** A last line of `background 95 dB` that's cut to `background 9` is accepted, since `dB` is optional. The crew goes from 1,008% to "Within the limit".
5. **`--out` can replace the site file if that comes changed through a pipe.** `sed 's/70/71/' site.txt | tmp/main - -o site.txt` exits with 0, and leaves a chart in its place.
6. **Rounding can put exactly 100% over.** 119 min at 88 dB, 241 min at 85 dB and 128 min at 64 dB are exactly one allowance, but give "Over the limit". This errs on the safe side.

### What's called proved
README.md called it proved that the cut in "No listed protector is enough" is the least that would do. Its claim measures the dose with the same unproved helper as the code. In a scratch copy I made that helper halve the dose: the program then gave 18 dB where 21 are needed, and all 103 claims were still proved. Two tests caught it, and the figure is right today.

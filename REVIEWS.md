# Reviews

## 2027-01-08, of f149d56

Two bugs, both in what's shown. I found no wrong dose, verdict, mark, advice or plan.

### What I tried
- 1,000 random sites (2,017 crews) against a minute-by-minute model of my own: levels to 135 dB, several limits and exchange rates, night shifts, shifts of 24 hours and just under, gaps, and equal protectors. The doses, verdicts, marks, first machine and plans all agreed. All 565 `wears` lines from plans read back with their promised dose, and every chart was well-formed XML.
- Odd names, numbers and times, the extremes of `limit` and `exchange`, and protectors with `during` in their names. Nothing panicked.
- An empty file, one cut short, one given twice, UTF-16, the program piped into itself, and `--out` as a link, a folder and the site file.
- Two charts in Chromium, one with Arabic, Hebrew and Cyrillic names.
- Size: 200 machines and 40 crews took 10 to 12 s here (README.md says about 5), 800 machines took 3 minutes, and 20 machines with 500 crews took 2 s.

### Bug 1: unmeasured time shows no hatching when it's the crew's loudest

    limit 85 dB for 8 h
    exchange 3 dB
    area Shop
      background 88 dB
    area Cabin
      background 55 dB
    machine Nail gun
      runs 08:00-09:00
    crew Joiners
      shift 07:00-15:00
      07:00-10:00 in Shop
      10:00-15:00 in Cabin

Draw the chart, and look at it in a browser.

**Right:** 08:00-09:00 is hatched, since the nail gun runs then and has no level. README.md says of unmeasured time "That time is hatched", and the chart's own legend shows hatching for it.

**Seen:** no hatching is visible anywhere in the plot. That hour is solid blue, just like the measured hours on each side, so the picture shows a lower bound as if it were the whole dose. No sentence in the card says which hour is unmeasured. The badge and "at least 75%" are right. In the SVG the same happens with a background of 86 or 100 dB, and at 85.5 dB a strip 9 pixels high is left.

### Bug 2 (minor): an Arabic name turns the times around in an error message

    limit 85 dB for 8 h
    exchange 3 dB
    area Yard
    crew A
      shift 07:00-15:00
      07:00-11:00 in Yard: قطع
      10:00-12:00 in Yard

**Right:** the message shows the earlier task's times as 07:00-11:00. NOTES.md says that a right-to-left name "never changes the order of the figures after it", though it goes on to speak only of the chart and the report.

**Seen:** the bytes are in order, but a viewer that lays out right-to-left text (I used Chromium) shows `11:00-07:00`, to the left of the name. That reads as a valid period across midnight. The message for overlapping `wears` lines does the same with an Arabic protector.

### For the owner to decide
README.md or NOTES.md names or allows each of these, so I don't count them as bugs. None gives a warning. The limit is 85 dB for 8 h with a 3 dB exchange, unless it says otherwise.

1. **A heading that's deleted, or commented out with a capital, can make a crew look safe.** Crew A spends 8 h at 95 dB, and is over at 1,008%. Below it, crew B has a `shift` and `wears Muffs during 07:00-15:00` (20 dB). Delete B's heading and shift, or make them `# Crew B` and `# shift …`, and A is "Within the limit only if protected" at 10%. Likewise, an area with no background takes that of a deleted `area` below it, and its crew goes from "Not fully measured" to "Within the limit".
2. **An afternoon written as `01:00-02:00` is taken as the night.** With a 100 dB saw, a day crew goes from 403% to "Within the limit" at 3%. Should a machine that no crew hears get a warning after all?
3. **Peak and ceiling limits don't count.** With 90 dB for 8 h and a 5 dB exchange, a minute at 130 dB with no protector is "Within the limit" at 60%. Only NOTES.md says so. README.md, the chart and the report don't.
4. **A file that's cut short may still be read.** A last line of `background 95 dB` that's cut to `background 9` is accepted, since `dB` is optional. The crew goes from 1,008% to "Within the limit".
5. **`--out` can replace the site file if that comes changed through a pipe.** `sed 's/70/71/' site.txt | tmp/main - -o site.txt` exits with 0, and leaves a chart in its place.
6. **Rounding can put exactly 100% over.** 119 min at 88 dB, 241 min at 85 dB and 128 min at 64 dB are exactly one allowance, but give "Over the limit". This errs on the safe side.

### What's called proved
README.md called it proved that the cut in "No listed protector is enough" is the least that would do. Its claim measures the dose with the same unproved helper as the code. In a scratch copy I made that helper halve the dose: the program then gave 18 dB where 21 are needed, and all 103 claims were still proved. Two tests caught it, and the figure is right today.

## 2027-01-08, of 26efb9d

One bug, in the chart's table of machines. I found no wrong dose, verdict, mark, recommendation or plan. The code is as it was for the review above, so its two bugs are still open.

### What I tried
- 800 random sites, with levels to 140 dB and shifts from 5 minutes. Shuffling the sections and a crew's lines changed nothing in the report, and moving every time by whole quarter hours changed only the times.
- On those sites, 1,357 figures for "dose without it" against the same file with `runs never`. All agreed, apart from item 5 below. In 149 cases of "it takes at least N dB", a protector of N dB was enough, and one of N − 1 wasn't.
- 4,000 files with a line or a word dropped, repeated, cut or replaced, and names with joiners, soft hyphens, noncharacters or nothing in them. Nothing panicked, and every chart was well-formed XML.
- 300 random charts measured in Chromium. No text overlapped other text or left the page. Every block in both stored examples shows its tooltip to a pointer.
- `--out` with a write that fails halfway, a dangling link, a named pipe, a name that isn't UTF-8, swapped arguments and eight runs at once. Printing to a full disk exits with 2.
- Size: 720 tasks a crew, 1,000 protectors, or 50 machines with 60 runs each took under 3 s. 200 machines and 40 crews took 9 s with 3 runs each, and 66 s with 60.

### Bug 1: the chart says that silencing an unmeasured machine would remove "<1%"

    limit 85 dB for 8 h
    exchange 3 dB
    area Yard
      background 70 dB
    area Cabin
      background 55 dB
    machine Mixer
      runs 07:00-11:00
      82 dB in Yard
      not heard elsewhere
    machine Breaker
      runs 08:00-12:00
      60 dB in Cabin
    crew Groundworks
      shift 07:00-15:00
      07:00-11:00 in Yard
      11:00-15:00 in Cabin

Draw the chart, and read the table beside "Silence first".

**Right:** the Breaker's saving is unknown, or is said to be of the measured dose alone, since the crew spends 3 h in the Yard with it unmeasured. NOTES.md says "If a crew with unmeasured time saves less than 1%, that's said of its measured dose alone", and README.md that a saving given as "less than 1%" stays true whatever the unmeasured noise turns out to be. 025c65d treated the same statement as a bug in the sentence beside this table.

**Seen:** under "Dose removed, all crews added", the Breaker's row has "none" above the limit and "<1%" in all, just as for a machine that's known to be harmless. Add `100 dB in Yard` to the Breaker, and that row is 1,127% and 1,200%. The card does have its general caution that measuring could change the advice, and the verdict is right. The text report has no such table.

### For the owner to decide
README.md or NOTES.md names or allows 1 to 4, and nothing rules out 5 or 6, so I don't count them as bugs. The limit is 85 dB for 8 h with a 3 dB exchange.

1. **Following a plan can weaken the protection worn in unmeasured time.** In a 70 dB yard, a crew wears 30 dB muffs for an unmeasured piling rig, 08:00-12:00, and nothing for a 95 dB saw, 13:00-14:00. With 5 dB plugs listed too, the plan is the plugs for both, "at least 41%", in place of the muffs. If the rig is 105 dB, following it takes the crew from 133% to 1,641%. It says "Unmeasured time may need more", but not that it's less than the crew wears now.
2. **`not heard elsewhere` covers an area that's added later.** A saw runs for an hour, with `100 dB in Yard` and `not heard elsewhere`. Add `area Yard east` at 70 dB and move a crew there, and it goes from 403% to "Within the limit" at 3%, with no warning that nobody measured the saw there.
3. **Any help for a crew that's over beats every saving for one that isn't.** Crew A is at 200% from an 88 dB background, beside a 50 dB radio. Crew B is at 97%, nearly all from a saw. The advice is "Silence first: Radio", and "A: lower by less than 1%".
4. **A label can rest on another task's pointer, and read as its caption.** In a 70 dB yard, on a shift of 07:00-15:00, a 100 dB saw runs for the tasks "Cutting kerbs", 09:00-09:15, and "Trimming", 09:25-09:27. "Cutting kerbs: over 100%" sits right on the pointer to Trimming's block, which is 13% and has no label. 42 labels in the 300 random charts sat on another task's pointer.
5. **"Dose without it" stays a lower bound when silencing leaves nothing unmeasured.** If a crew's only gap is the saw's level in the cabin, the advice can be "at least 200% → unknown", where `runs never` gives "Within the limit" at 1%. This errs on the safe side. A comment in the code intends it, but NOTES.md doesn't have it.
6. **Shortening can remove what tells two names apart.** The chart's heading for `site Riverside Quarter phase 2, north compound and basement, Friday 8 January 2027` ends at "north compou…", so the day isn't on the page. In the table of machines, "Atlas Copco XAS 88 towable compressor no. 1" and "no. 2" look the same.

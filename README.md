# noisedose

noisedose is a command for a site's safety officer. She lists how loud each machine is, when it runs and where each crew works. It tells her which crews hear too much in a day, which one machine is most worth silencing, and who should wear which hearing protector, and when.

The **allowance** is the most noise that a worker may hear in a day. The officer sets it with a limit, such as 85 dB for 8 hours, and an exchange rate, which is how many extra decibels halve the allowed time. A crew's **dose** is the noise that it hears over its shift, as a percentage of that allowance. With that limit and an exchange rate of 3 dB, 8 hours at 85 dB is a dose of 100%, and so is 4 hours at 88 dB.

The answer is a text report or a chart. The chart draws each crew's day as blocks whose width is time and whose area is dose, so that a short loud job can be seen to outweigh a quiet morning.

![The chart of an example site](examples/mill-lane.svg)

## A first run

Save this as `site.txt`:

```
site Mill Lane, Friday
limit 85 dB for 8 h
exchange 3 dB

area Yard
  background 72 dB
area Cabin
  background 55 dB

machine Disc cutter
  runs 11:05-11:25
  103 dB in Yard
  not heard elsewhere

protector Ear muffs
  cuts 20 dB

crew Groundworks
  shift 07:00-15:30
  07:00-11:05 in Yard: Setting out
  11:05-11:25 in Yard: Cutting kerbs
  11:25-12:00 in Cabin: Lunch
  12:00-15:30 in Yard: Laying kerbs
```

Then build the program, and ask for the report:

```
stet build
tmp/main site.txt --text
```

The second command prints this:

```
Daily noise dose: Mill Lane, Friday
100% is 85 dB for 8 h. Every extra 3 dB halves the allowed time.

Silence first: Disc cutter
  Groundworks: 272% → 5%

Groundworks, 07:00-15:30: Over the limit
  Dose: 272%. The allowance runs out at 11:12.
  Cutting kerbs takes 20 min, and outweighs 8 h 10 min of quieter tasks.
  Best to silence for this crew: Disc cutter (dose without it: 5%).
  Plan: wears Ear muffs during 11:00-11:30 (dose with it: 7%).
    07:00-11:05  Setting out     4 h 5 min    3%
    11:05-11:25  Cutting kerbs      20 min  267%
    11:25-12:00  Lunch              35 min   <1%
    12:00-15:30  Laying kerbs   3 h 30 min    2%
```

Twenty minutes of cutting put the crew over the limit. The cutter runs from 11:05 to 11:25, and the plan widens that to whole quarter hours, 11:00-11:30.

To save the chart, run `tmp/main site.txt -o chart.svg`, and open that file in a browser. Without `-o`, the chart is printed. A site file of `-` is standard input. The exit code is 0 whatever the crews' verdicts are, 1 for a mistake in the site file, and 2 for a wrong option or a file that can't be read or saved.

There are two larger examples. [Mill Lane](examples/mill-lane.txt) gives the chart above and [this report](examples/mill-lane-report.txt). [A demolition day](examples/old-dairy.txt) has crews that wear protectors, as its [chart](examples/old-dairy.svg) and its [report](examples/old-dairy-report.txt) show.

## Limits that a safety officer must know

- **Peak and ceiling limits don't count.** Only the day's dose does. With a limit of 90 dB for 8 h and a 5 dB exchange rate, a minute at 130 dB can be "Within the limit". There's no threshold either, so every level counts in full, however low or brief it is.
- **Doses, advice and plans count only measured noise.** If a crew has unmeasured time, its true dose may be higher, and it may need more protection than its plan gives. A plan also assumes that every machine runs as listed.
- **A machine with no measured saving is never recommended, however loud it may be.** It has no row in the chart's table of machines either.
- **"Dose without it" stays a lower bound** for a crew that has unmeasured time, even if silencing that machine would leave nothing unmeasured.
- **`not heard elsewhere` also covers an area that's added later.** When you add an area, check each machine that has that line.
- **A protector's `cuts` figure is taken as it's given.** Write the real-world reduction, and not the packet's rating, which is usually much higher.
- **`01:00` is always the night,** and one in the afternoon is `13:00`. A machine that no crew hears gets no warning, so that slip can make a crew look safe.
- **A heading that's deleted by itself can't be noticed.** Its lines join the section above, if they fit there.
- **Large sites are slow.** 200 machines and 40 crews have taken from 4 to 12 seconds, and about a minute with 60 runs a machine. The time grows with the square of the number of machines.

## Writing a site file

- The `limit` and `exchange` lines set the allowance. The `site` line is an optional title.
- An area's `background` is its level with every listed machine off.
- A machine's level is that of the machine alone, where people stand in that area. Write a level, `not heard` or `unmeasured`, and then `in AREA` or `elsewhere`. An idle machine `runs never`.
- A protector `cuts` more than 0 and at most 40 dB. While it's worn, the crew's combined level, background included, is lower by that figure.
- A crew has its `shift` first, and then where it is, with an optional name for each task.
- A line such as `wears Ear muffs during 08:00-08:40, 13:00-14:00` may go anywhere after the `shift`. Its times go by the minute, have to be inside the shift, and needn't line up with tasks. A crew wears one protector at a time.
- Times are on the 24-hour clock, and may cross midnight. An hour needs two digits, so `1:00` is refused. A `runs` or a `wears` line may list several periods, with commas between them.
- Indenting is optional, and a line that starts with `#` is a comment.
- A comment whose first word is `area`, `machine`, `protector` or `crew` ends the section above it. So comment out a heading's lines along with it, or the file is refused.

**Whatever is left out is unmeasured, not quiet.** That goes for a gap in a crew's day, an area with no background, and a running machine with nothing said for the crew's area.

## Reading the answer

Each crew gets one of four verdicts. Doses are at the ear, so they count any protectors that the crew wears, and the dose without them is given too.

- "Over the limit" means that the measured dose is more than 100%.
- "Not fully measured" means that it isn't, but that some time is unmeasured, so the dose is only a lower bound.
- "Within the limit" means that every minute is measured, and that the dose is at most 100%, with or without protectors.
- "Within the limit only if protected" means that every minute is measured, and that the dose is at most 100% with the crew's protectors, but more without them.

The machine to silence first is the one whose silence leaves the least dose above the allowance, added over the crews. Ties go to the least dose in all, and then to the first machine listed. Each crew's own best machine is named too.

### The chart

All crews share one scale of time, but heights differ from crew to crew. So measure a block by the key in its own card, and compare crews by their percentages. In a browser, you can point at a block to see its sources.

A mark shows when the allowance runs out, and a band under the plot shows when protectors are worn. A small pointer marks each block that's under 4 pixels wide and holds at least a twentieth of its crew's dose.

Unmeasured time is hatched, on top of any block. The table of machines is then headed "Measured dose removed, all crews". If a machine runs while some crew has no level for it, or no place, its row says "unknown" in place of "none" or "<1%".

### Plans

If the file lists a protector, each crew that's over the limit gets a plan. To follow it, put its `wears … during …` in place of the crew's own `wears` lines.

Too much protection hides alarms, so a plan takes the weakest protector that's enough when worn in just the quarter hours that have a loud minute. A minute is loud if it's unmeasured, or at least at the limit's level without a protector. If no protector is enough for those times, the plan takes the weakest that's enough when worn all shift. If none is enough even then, it gives the least whole number of decibels that would be.

A plan's protector always cuts at least as much as any that the crew now wears in an unmeasured minute, since no dose can show that less would do there. What's worn in measured minutes sets no such floor.

The quarter hours are the clock's, and stretches that meet are joined. A plan never leaves the shift, so a shift from 07:10 may get 07:10-07:30.

## What's proved, and what's only tested

`stet prove` checks the proofs, and `stet test --scripts` runs the tests.

### Proved

These rules are proved for any site that the program gives an answer for. Apart from the last, they start once the site file is read, and stop before the findings are written out or drawn. They take the decibel arithmetic as given, and a dose in them counts only measured noise.

- **A crew's day is counted in full.** Every minute of the shift is in exactly one block, and the day's dose is the sum of the blocks' doses. The rows of its task table cover the shift and add up to that dose.
- **Each minute has the right noise.** During a task, a crew hears that area's background and just the machines that are running and heard there, each once and at its level there. Time between tasks is unmeasured. A protector counts only for the crew that wears it, and only while it's worn.
- **Each verdict is given exactly when it's described above,** so no protector makes unmeasured time safe. The run-out time is the minute in which the dose passes the allowance.
- **The machines are ranked as described above,** by recalculating every crew's whole day without each one. The best is recommended whenever silencing a machine would lower a dose.
- **A plan's times and protector are chosen as described above,** once it's known which minutes are loud. "No listed protector is enough" is said only if none is, even when worn all shift. One step of that is checked on every call, and not proved: that a protector that's as strong as the floor is enough whenever a weaker one is.
- **A plan keeps its promise.** A crew that wears just what it says gets exactly the promised dose, which fits the allowance. It's protected in every loud minute, and has no less protection than it has now in any unmeasured minute.
- **One step of reading and one of drawing are proved too.** A line under a commented-out heading never counts toward the section above it. Each crew's scale of height comes from its own day alone, and fits its loudest block.

### Only tested

Many tests compare the program with a separate, minute-by-minute model, on generated sites. Those have three areas, up to five machines, three protectors and four crews, and levels from 60 to 111 dB. Louder and larger sites have only a few hand-written cases.

- **Reading the site file** is only tested. That includes telling which comments are headings, and refusing a site that's too loud to count. If a dose were ever too large to count, a check at run time would stop the program before it showed a smaller one.
- **The decibel arithmetic** is compared with the model, and with standard NIOSH and OSHA times. It adds levels as energy, takes off a protector's cut, turns a level into a dose and gives the size of the allowance.
- **Three parts of a plan** are only tested: which minutes are loud, that its printed line reads back as the same times, and that the decibels given when no protector is enough are the least that would do.
- **Every line of the report** is compared with the model, apart from its spacing. For that, the model takes the program's rounding of each minute's dose, after checking it against its own.
- **The chart** is read back from the finished SVG. Its blocks, keys, marks, axes, tables, sentences and tooltips are compared with the model. Other tests check that pointers and hatching stay in view, and that no label reads as the caption of another task's pointer. The rest of the layout is only compared with the stored examples.
- **Figures that involve unmeasured time** are tested against what that noise could turn out to be. A figure given as "at least", or a saving given as "less than 1%", has to stay true. A "none" or "<1%" in the table of machines has to leave out none of that machine's own noise.
- Tests also check that a Hebrew or Arabic name leaves the figures after it in order, and that `--out` is never saved over the site file.

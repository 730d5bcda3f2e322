# noisedose

Draws each crew's day as blocks whose width is time and whose area is noise dose, so that a short loud job can be seen to outweigh a quiet morning. The chart marks when the allowance runs out, and shows which one machine is most worth silencing.

All crews share one scale of time, but heights differ from crew to crew. So measure a block by the key in its own card, and compare crews by their percentages. A small pointer marks each block that's under 4 pixels wide and holds at least a twentieth of its crew's dose.

![The chart of the example site](examples/mill-lane.svg)

Doses are at the ear, so they count any hearing protectors that a crew wears. A second example, [a demolition day](examples/old-dairy.txt), shows those, in its [chart](examples/old-dairy.svg) and its [report](examples/old-dairy-report.txt).

## Running it

    stet build
    tmp/main examples/mill-lane.txt -o tmp/chart.svg    # leave out -o to print it
    tmp/main examples/mill-lane.txt --text              # the findings as plain text

In a browser, point at a block to see its sources. A site file of `-` is standard input. The exit code is 0 whatever the crews' verdicts, 1 for a mistake in the site file, and 2 for a wrong option or a file that can't be read or saved.

## The site file

    site Mill Lane, Friday
    limit 85 dB for 8 h
    exchange 3 dB

    area Yard
      background 68 dB
    area Cabin
      background 55 dB

    machine Disc cutter
      runs 11:05-11:20, 14:00-14:05
      101 dB in Yard
      not heard elsewhere

    crew Groundworks
      shift 07:00-15:30
      07:00-11:00 in Yard: Setting out
      11:00-11:20 in Yard: Cutting kerbs
      11:20-12:00 in Cabin: Lunch
      12:00-15:30 in Yard

- `exchange` is how many extra decibels halve the allowed time. `site` is an optional title.
- An area's `background` is its level with every listed machine off.
- A machine's level is that of the machine alone, where people stand in that area. Write a level, `not heard` or `unmeasured`, and then `in AREA` or `elsewhere`. An idle machine `runs never`.
- A crew has its `shift` first, and then where it is, with an optional name for each task.
- Times are on the 24-hour clock, and may cross midnight. An hour needs two digits, so `1:00` is refused. `01:00` is always taken as the night, and one in the afternoon is `13:00`.
- Indenting is optional, and a line that starts with `#` is a comment.
- A comment whose first word is `area`, `machine`, `protector` or `crew` ends the section above it. So comment out a heading's lines along with it, or the file is refused. A heading that's deleted outright can't be noticed: its lines join the section above, if they fit there.

**Whatever is left out is unmeasured, not quiet.** That goes for a gap in a crew's day, an area with no background, and a running machine with nothing said for the crew's area. That time is hatched, on top of any block, the crew's dose is only a lower bound, and its verdict is "Not fully measured", or "Over the limit" if the measured noise is already too much.

The chart's table of machines is then headed "Measured dose removed, all crews". If a machine runs while some crew has no level for it, or no place, its row says "unknown" in place of "none" or "<1%".

## Hearing protectors

    protector Ear muffs
      cuts 20 dB

    crew Breakers
      shift 07:30-15:30
      07:30-15:30 in Yard
      wears Ear muffs during 08:00-08:40, 13:00-14:00

- **`cuts` is the real-world reduction, not the packet's rating,** which is usually much higher. The program takes the figure as it's given. It's more than 0 and at most 40 dB.
- `wears` lines go anywhere after the `shift`. Their times are inside the shift, and needn't line up with tasks. A crew wears one protector at a time.
- While it's worn, the crew's combined level, background included, is lower by that figure. A band under the plot shows when. The dose without protectors is given too, and a fully measured crew that would be over without them is "Within the limit only if protected".

If the file lists a protector, each crew that's over the limit gets a plan:

    Plan: wears Ear muffs during 13:00-14:00 (dose with it: 15%).

To follow it, put its `wears … during …` in place of the crew's own `wears` lines. It assumes that every machine runs as listed. Too much protection hides alarms, so it takes the weakest protector that's enough when worn in just the quarter hours that have a loud minute: one that's unmeasured, or at least at the limit's level without a protector. If none is, it takes the weakest that's enough when worn all shift. If none is enough even then, it gives the least whole number of decibels that would be. A plan counts only measured noise, so unmeasured time may need more.

For the same reason, a plan's protector cuts at least as much as any that the crew now wears in an unmeasured minute. What's worn in measured minutes sets no such floor.

The quarter hours are the clock's, so a loud 13:10-13:12 gives 13:00-13:15, and stretches that meet are joined. A plan never leaves the shift, so a shift from 07:10 may get 07:10-07:30. A crew's own `wears` lines go by the minute.

## What's proved, and what's tested

These rules are proved for any site that the program gives an answer for. The proofs start once the site file is read, take the decibel arithmetic as given, and stop before the findings are written out or drawn. A dose here counts only measured noise, so with unmeasured time the true one may be higher.

A crew's day:
- Its tasks are inside its shift, and never overlap. The same goes for the times when it wears a protector.
- During a task, it hears that area's background and just the machines that are running and heard there, each once and at its level there. Every one that's measured is counted. Time between tasks is unmeasured.
- A protector counts only for the crew that wears it, and only while it's worn. The dose without protectors is for the same minutes with no cut.
- Every minute of the shift is in exactly one block, which has that minute's noise. The day's dose is the sum of the blocks' doses.
- The rows of its task table cover the shift and add up to its dose. Each has its own task's name and dose, and counts as measured only if all its minutes are.

Verdicts:
- A crew is "Within the limit" exactly when its dose fits the allowance and every minute is measured: its place, the background and each machine that it hears. So no protector makes unmeasured time safe. The count of unmeasured minutes is exact.
- "Only if protected" is added exactly when such a crew would be over without its protectors.
- A crew is "Over the limit" exactly when its dose is more than the allowance. The run-out time is the minute in which the dose passes it.

The machine to silence:
- Each machine is judged by recalculating every crew's whole day without it.
- The best is the one that leaves the least dose above the allowance, added over the crews. Ties go to the least dose in all, and then to the first listed. The other machines are ranked in the same way.
- The best is recommended whenever silencing a machine would lower a dose.

Plans:
- If a protector is listed, each crew that's over the limit gets a plan, or is told that no listed protector is enough. No other crew gets either.
- A plan's times are inside the shift, in order and never overlap. A crew that wears just what it says gets exactly the promised dose, which fits the allowance. That the printed line reads back as those times is only tested.
- A plan covers just the quarter hours that have a loud minute, joined where they meet and cut off at the ends of the shift. If no protector is enough for those, it covers the whole shift. Either way, every loud minute is inside it. Telling which minutes are loud is only tested.
- Following a plan never leaves a crew with less protection than it has now in any unmeasured minute.
- Of the protectors that are that strong, it has the weakest that's enough for its times, and the first listed of equals. That one of them is enough whenever a weaker protector would be is checked on every call.
- "No listed protector is enough" is said only if none is, even when worn all shift. That the decibels it then gives are enough, and the least that are, is only tested.

One step of reading and one of drawing are proved too:
- A line under a commented-out heading never counts toward the area, machine, protector or crew above it. Telling which comments are headings is only tested.
- Each crew's scale of height is worked out from its own day alone, and fits its loudest block. That its blocks and its key are drawn to that scale is only tested.

These are only tested:
- Reading the site file: that each line is taken to mean what it says, that a valid file is accepted, and that an hour of one digit is refused.
- Adding levels as energy, taking a protector's cut off, turning a level into a dose, and the size of the allowance. These are compared with standard NIOSH and OSHA times, and with a separate minute-by-minute model on generated sites.
- The text report, every line of which is compared with that model, apart from its spacing. This covers the rounding of percentages, the time that's protected, a plan's warning of unmeasured time, and the job that's said to outweigh quieter ones. To compare text exactly, the model takes the program's rounding of each minute's dose, after checking it against its own.
- The picture. The blocks, each card's key, the pointers, the amber saving, the hatching, the band of protectors, the mark, both axes, the tables, the sentences and the tooltips are read from the finished SVG and compared with that model. No label or run-out line may overlap a pointer or its block, no label may stand just above another task's pointer, and no plan may be cut short. Nothing may hide an unmeasured minute's hatching, whose stripes have to stand out from each color under them. The other colors and the rest of the layout are only compared with the stored examples.
- That a dose or a level given as "at least", or a saving given as "less than 1%", stays true whatever the unmeasured noise turns out to be. A "none" or "<1%" in the table of machines leaves out none of that machine's own noise, though other noise may be unmeasured.
- That a Hebrew or Arabic name leaves the figures after it in order, in error messages too, and that `--out` is never saved over the site file.

The generated sites have three areas, up to five machines, three protectors and four crews, and levels from 60 to 111 dB. Louder and larger sites have only a few hand-written cases.

Checked at run time: a dose that's too large to count stops the program, and is never shown as a smaller one. That such a site is refused first, with a message, is only tested.

The time grows with the square of the number of machines. 200 machines and 40 crews take about 5 seconds, and 800 take over a minute.

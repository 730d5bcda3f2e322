# noisedose

Draws each crew's day as blocks whose width is time and whose area is noise dose, so that a short loud job can be seen to outweigh a quiet morning. The chart marks when the allowance runs out, and shows which one machine is most worth silencing.

![The chart of the example site](examples/mill-lane.svg)

## Running it

    stet build
    tmp/main examples/mill-lane.txt -o tmp/chart.svg    # leave out -o to print it
    tmp/main examples/mill-lane.txt --text              # the findings as plain text

In a browser, point at a block to see its sources. A site file of `-` is standard input. The exit code is 0 whatever the crews' verdicts, 1 for a mistake in the site file, and 2 for a wrong option or a file that can't be read or saved.

## The site file

    site Mill Lane, Friday
    limit 85 dB for 8 h
    exchange 3 dB

    area Yard
      background 68 dB
    area Cabin
      background 55 dB

    machine Disc cutter
      runs 11:05-11:20, 14:00-14:05
      101 dB in Yard
      not heard elsewhere

    crew Groundworks
      shift 07:00-15:30
      07:00-11:00 in Yard: Setting out
      11:00-11:20 in Yard: Cutting kerbs
      11:20-12:00 in Cabin: Lunch
      12:00-15:30 in Yard

- `exchange` is how many extra decibels halve the allowed time. `site` is an optional title.
- An area's `background` is its level with every listed machine off.
- A machine's level is that of the machine alone, where people stand in that area. Write a level, `not heard` or `unmeasured`, and then `in AREA` or `elsewhere`. An idle machine `runs never`.
- A crew has its `shift` first, and then where it is, with an optional name for each task. Times may cross midnight.
- Indenting is optional, and a line that starts with `#` is a comment.

**Whatever is left out is unmeasured, not quiet.** That goes for a gap in a crew's day, an area with no background, and a running machine with nothing said for the crew's area. That time is hatched, the crew's dose is only a lower bound, and its verdict is "Not fully measured", or "Over the limit" if the measured noise is already too much.

## What's proved, and what's tested

Proved, for any site once it's been read, whenever the program gives an answer:
- Every minute of a shift is in exactly one block.
- A crew's verdict is "Within the limit" only if, in every minute, its place is known, and so are the background and the level of each machine that's heard there.
- A crew is "Over the limit" exactly when its blocks add up to more than the allowance, and the minute that's found is the one in which they pass it.
- The recommended machine is judged by recalculating every crew's whole day without it. No other leaves less dose above the allowance, or the same and less in all. One is recommended whenever any would help.

Only tested:
- Finding the sources that reach a crew, adding them as energy, and turning a level into a dose. These are compared with standard NIOSH and OSHA times, and with a separate minute-by-minute model on generated sites.
- The picture. The blocks, the amber saving, the hatching and the mark are measured in the finished SVG and compared with that model.
- Reading the site file, and the wording and rounding of what's shown.

The time grows with the square of the number of machines. 200 machines and 40 crews take about 5 seconds.

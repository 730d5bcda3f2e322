# Notes

## Rules that must always hold
1. Each crew's blocks cover its shift minute for minute, with no overlaps.
2. Machines running together are combined as sound energy.
3. A block's width is its time. In each card, its area, measured by that card's key, is its share of the allowance.
4. How loud one crew's day is never changes the size of another crew's blocks.
5. The mark stands at the minute in which the allowance runs out, never later.
6. The recommended machine is chosen by recalculating the whole day without it, and no other would help more.
7. A crew with unmeasured time is never shown as safe, whatever protector or plan it has.
8. Every unmeasured minute is visibly hatched, and no measured one is.
9. The table of machines never passes off an unmeasured saving as small.
10. A line under a commented-out heading never counts toward another area, machine, protector or crew.
11. A protector lowers only the dose of the crew that wears it, and only in the minutes when it's worn.
12. A plan's `wears` line, put in place of the crew's own, is accepted and gives exactly the promised dose, which is never "Over the limit".
13. A plan's times have every loud minute. Unless they're all shift, they have no quarter hour without one.
14. Following a plan never leaves a crew with less protection than it has now in any unmeasured minute.
15. A plan is only advice. It has no part in any crew's own dose, verdict, blocks or mark, or in the machine advice.

## Other rules
These are the ones that neither SPEC.md nor README.md gives.

### The site file
- A line ends at LF, CR LF, a lone CR, a vertical tab, a form feed, or Unicode's next-line, line or paragraph separator. Outside a comment, any other control character but a tab is refused, and so is a mark that changes the direction of text.
- A commented-out heading's first word comes after any `#` signs and spaces, and has to match exactly, so `# machines` and `# Crew` aren't headings. The next line that's neither blank nor a comment has to begin with `site`, `limit`, `exchange`, `area`, `machine`, `protector` or `crew`. If it doesn't, the message quotes the nearest such comment.
- Names are matched exactly, apart from spacing, and an area's can't have a colon. A protector's may have any words in it, since the times follow the last `during`.
- A level is from 0 to 194 dB, with at most two decimal places.
- An area is refused if all its sources together would halve the allowed time more than 32 times (181 dB, with 85 dB and 3 dB), since its dose couldn't be counted. Protectors don't change that.
- A period includes its first minute and not its end. Equal times are refused, so a whole day is `00:00-24:00`. A 24-hour shift therefore starts at midnight, and none of its tasks or wearing can cross midnight.
- Machines run by the clock, with no dates, so a run at 05:00 reaches both an early shift and the end of a night shift. A machine whose runs overlap is heard once.
- Tasks that overlap, or that leave the shift, are refused. So is wearing that overlaps, even of the same protector.
- `--out` can't be the site file or an exact copy of it, even if the site comes through a pipe. A run that fails leaves `--out` as it was.

### Figures and words
- Each minute's dose is rounded to a millionth of a minute at the limit.
- Percentages are whole, so tasks may not add up to the day. A lower bound is rounded down, and is "unknown" below 1%. A dose that's barely too much is "over 100%".
- A combined level is shown to a tenth of a decibel, and is rounded down if it's a lower bound.
- If time up to the mark is unmeasured, the allowance runs out "by" that time "at the latest".
- "Protected for" counts every minute that a protector is worn, measured or not.
- A job is said to outweigh quieter tasks only if those are fully measured, and together last at least twice as long.
- A name in Hebrew, Arabic or another right-to-left script never changes the order of the figures after it. For that, the chart and the report put an invisible left-to-right mark after it. So does an error message, if a figure comes anywhere after the name.

### The machine to silence
- Crews count equally, whatever their size. A machine is recommended even if every crew is within the limit.
- If two machines help a crew equally, its own best is the one that ranks higher for the whole site.
- If any time is unmeasured, the advice says that measuring could change it. If a crew with unmeasured time saves less than 1%, that's said of its measured dose alone.
- An unmeasured background, or another unmeasured machine, doesn't make a machine's own row in the table "unknown".

### Plans
- A plan's times are in shift order. The two ends of a shift are never joined, even in one of 24 hours. If they fall in the same quarter hour of the clock, as in 07:10-07:05, that counts as two, since they're a day apart.
- Of equal protectors, a plan takes the first listed.
- If no protector is enough, the decibels that it would take are given even if they're more than the 40 that a protector can cut.
- If a crew has unmeasured time, "Unmeasured time may need more." follows its `Plan:` line, or "No listed protector is enough".
- A plan in the chart is never cut short. A word in it that's wider than a row goes on in the next.

### The plot
- Each crew's time is drawn from the start of its own shift. Its tallest block is 360 pixels high, or less if it's under two doublings above the limit, so that a quiet crew looks quiet. No block is enlarged to be seen.
- Blocks split where a protector goes on, comes off or changes. Its band has its name only if all of the name fits, and always has it as a tooltip.
- A pointer goes by the crew's measured dose, and a crew with no measured dose has none.
- Hatching has the plot's whole height, and just its own minutes' width.
- Where the run-out line would paint over a pointer, its block, or an unmeasured stretch that's under 4 pixels wide, it's drawn only from below the blocks down to its flag.
- A task is labeled if it has more than a twentieth of its crew's measured dose. One whose label finds no room is left to the table.
- A label moves up to clear its own task's pointers. No part of it is directly above another task's pointer, unless at least 30 pixels lie between them: it moves aside, with its words still over part of its own task. Labels leave at least 30 pixels of the hatching's height in view in every minute.

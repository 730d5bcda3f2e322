# Notes

## Rules that must always hold
1. Each crew's blocks cover its shift minute for minute, with no overlaps.
2. Machines running together are combined as sound energy.
3. A block's width is its time. In each card, its area, measured by that card's key, is its share of the allowance.
4. The mark stands at the minute in which the allowance runs out, never later.
5. The recommended machine is chosen by recalculating the whole day without it, and no other would help more.
6. A crew with unmeasured time is never shown as safe.
7. A line under a commented-out heading never counts toward another area, machine, protector or crew.
8. How loud one crew's day is never changes the size of another crew's blocks.
9. A protector lowers only the dose of the crew that wears it, and only in the minutes when it's worn.
10. A plan's `wears` line, put in place of the crew's own, is accepted and gives exactly the promised dose, which is never "Over the limit".
11. No protector or plan makes a crew with unmeasured time look safe.
12. Every loud minute is inside the plan's times.
13. Unless a plan is for all shift, it has no quarter hour without a loud minute.
14. A plan changes nothing else: no crew's own dose, verdict, blocks or mark, and not the machine advice.
15. Following a plan never leaves a crew with less protection than it has now in any unmeasured minute.
16. Every unmeasured minute is visibly hatched, and no measured one is.
17. The table of machines never passes off an unmeasured saving as small.

## Other rules
- The machine that helps most is the one that leaves the least dose above the allowance, added over the crews. If that ties, it's the least dose in all, and then the first machine listed. Crews count equally, whatever their size. Each crew's own best machine is named too.
- Whatever is left out is unmeasured. A machine is silent in an area only if the file says that it's not heard there.
- Peak limits and threshold levels don't count. Every level counts in full, however low or brief.
- Exactly 100% is within the limit, and anything more is over.
- An unmeasured machine is never recommended, however loud it may be. The advice keeps its caution that measuring could change it.
- A machine that no crew hears gets no warning.
- A 24-hour shift starts at midnight, and none of its tasks can cross midnight.
- Every crew's day is worked out again for every machine. The speed that README.md gives is enough.
- A period includes its first minute and not its end. Equal times are refused, and a whole day is `00:00-24:00`.
- Machines run by the 24-hour clock, with no dates, so a run at 05:00 reaches both an early shift and the end of a night shift.
- A machine whose runs overlap is heard once. Tasks that overlap, or that leave the shift, are refused.
- A line ends at LF, CR LF, a lone CR, a vertical tab, a form feed, or Unicode's next-line, line or paragraph separator. Outside a comment, any other control character but a tab is refused, and so is a mark that changes the direction of text.
- A comment is a commented-out heading if its first word, after any `#` signs and spaces, is exactly `area`, `machine`, `protector` or `crew`, so `# machines` and `# Crew` aren't. The next line that's neither blank nor a comment has to begin with `site`, `limit`, `exchange`, `area`, `machine`, `protector` or `crew`. If it doesn't, the message quotes the nearest such comment.
- Names are matched exactly, apart from spacing, and an area's can't have a colon.
- A name in Hebrew, Arabic or another right-to-left script never changes the order of the figures after it. For that, the chart and the report put an invisible left-to-right mark after it. So does an error message, if a figure comes anywhere after the name.
- A level is from 0 to 194 dB, with at most two decimal places.
- An area is refused if all its sources together would halve the allowed time more than 32 times (181 dB, with 85 dB and 3 dB), since its dose couldn't be counted. Protectors don't change that.
- Each minute's dose is rounded to a millionth of a minute at the limit.
- Percentages are whole, so tasks may not add up to the day. A lower bound is rounded down, and is "unknown" below 1%. A dose that's barely too much is "over 100%".
- If time up to the mark is unmeasured, the allowance runs out "by" that time "at the latest".
- A combined level is shown to a tenth of a decibel, and is rounded down if it's a lower bound.
- Advice counts only measured noise, and says so when some is missing. If a crew with unmeasured time saves less than 1%, that's said of its measured dose alone. A machine is recommended even if every crew is within the limit, but not if silencing it would lower no dose.
- If two machines help a crew equally, its own best is the one that ranks higher for the whole site.
- A job is said to outweigh quieter tasks only if those are fully measured, and together last at least twice as long.
- All crews share one scale of time, each from the start of its own shift. Each has its own scale of height: its tallest block is 360 pixels high, or less if it's under two doublings above the limit, so that a quiet crew looks quiet. No block is enlarged to be seen.
- A block that's under 4 pixels wide, and holds at least a twentieth of its crew's measured dose, has a pointer above it. A crew with no measured dose has none. A label moves up to clear its own task's pointers.
- No part of a label is directly above another task's pointer, unless at least 30 pixels lie between them. It moves aside, with its words still over part of its own task. If there's no room, the task is left to the table.
- Where the run-out line would paint over a pointer, its block, or an unmeasured stretch that's under 4 pixels wide, it's drawn only from below the blocks down to its flag.
- Hatching has the plot's whole height and just its own minutes' width, and is drawn over the blocks. Labels leave at least 30 pixels of its height in view in every minute, and a task whose label can't is left to the table.
- Wearing follows a task's rules for times, and can't overlap the crew's other wearing, even of the same protector. A protector's name may have any words in it, since the times follow the last `during`.
- Tasks, blocks, the mark, the verdict and the advice all use the dose at the ear. "Protected for" counts every minute that a protector is worn, measured or not.
- A plan's times are the clock's quarter hours that have a loud minute, as far as they're inside the shift. They're in shift order, and joined where they meet. The two ends of a 24-hour shift aren't joined.
- A plan stops at the shift's own start and end, even inside a loud quarter hour. With a shift from 07:10, a loud 07:12-07:20 gives 07:10-07:30.
- A shift of nearly 24 hours, such as 07:10-07:05, may start and end in the same quarter hour of the clock. Those count as two, since they're a day apart.
- A plan takes a protector for just the loud quarter hours if any will do, even if a weaker one would do when worn all shift. Of equal protectors, it takes the first listed.
- The decibels that it would take are given even if they're more than the 40 that a protector can cut.
- If a crew has unmeasured time, " Unmeasured time may need more." follows "No listed protector is enough" as well as a `Plan:` line, since both count measured noise alone.
- Blocks split where a protector goes on, comes off or changes. Its band has its name only if all of the name fits, and always has it as a tooltip.
- A plan in the chart is never cut short. A word in it that's wider than a row goes on in the next.
- `--out` can't be the site file or an exact copy of it, even if the site comes through a pipe. A run that fails leaves `--out` as it was.

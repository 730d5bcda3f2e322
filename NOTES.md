# Notes

## Open questions
- **What does "help most" mean with several crews?** Here it's the machine that leaves the least dose above the allowance, added over the crews, so overexposed people come first. If that ties, it's the least dose in all, and then the first machine listed. Crews count equally, whatever their size. Each crew's own best machine is named too.
- **Is a machine with no level for an area silent there?** Here it isn't. It's unmeasured until the officer writes that it's not heard, so a forgotten line can't make a crew look safe.
- **Is exactly 100% safe?** Here it's within the limit, and anything more is over.
- **Do hearing protectors, peak limits or a threshold level count?** The spec has none, so every level counts in full.

## Rules that must always hold
1. Each crew's blocks cover its shift minute for minute, with no overlaps.
2. Machines running together are combined as sound energy.
3. A block's width is its time, and its area is its share of the allowance.
4. The mark stands at the minute in which the allowance runs out, never later.
5. The recommended machine is chosen by recalculating the whole day without it, and no other would help more.
6. A crew with unmeasured time is never shown as safe.

<style>
text { font-family: Arial, Helvetica, "Liberation Sans", sans-serif }
.bold { font-weight: bold }
.middle { text-anchor: middle }
.end { text-anchor: end }
.page { fill: #f2f1ed }
.card { fill: #fff; stroke: #dcdad3 }
.ink { fill: #1d2733 }
.muted { fill: #5b6673 }
.white { fill: #fff }
.within { fill: #1f7a4d }
.unknown { fill: #66529c }
.over { fill: #b81d24 }
.grid { stroke: #e4e6e9 }
.tick { stroke: #8b949e }
.limit { stroke: #1d2733; stroke-dasharray: 2 3 }
.block, .key { fill: #35618f }
.saved { fill: #f2a93b }
.overdose { fill: #fdeeec }
.run-out { stroke: #b81d24; stroke-width: 2; stroke-dasharray: 6 3 }
.pointer { fill: #1d2733; stroke: #fff; stroke-width: 0.5 }
.backing { fill: #fff; opacity: 0.85 }
.task { fill: #e6ebf1; stroke: #fff }
.unmeasured { fill: url(#hatch) }
</style>
<defs>
<pattern id="hatch" width="9" height="9" patternUnits="userSpaceOnUse" patternTransform="rotate(45)">
<rect width="2" height="9" fill="#fff"/>
<rect x="2" width="2" height="9" fill="#54418a"/>
</pattern>
</defs>

<svg xmlns='http://www.w3.org/2000/svg' width='1280' height='2293' viewBox='0 0 1280 2293'>
<title>Daily noise dose: Old Dairy, demolition day</title>
<style>
text { font-family: Arial, Helvetica, "Liberation Sans", sans-serif }
.bold { font-weight: bold }
.middle { text-anchor: middle }
.end { text-anchor: end }
.page { fill: #f2f1ed }
.card { fill: #fff; stroke: #dcdad3 }
.ink { fill: #1d2733 }
.muted { fill: #5b6673 }
.white { fill: #fff }
.within { fill: #1f7a4d }
.unknown { fill: #66529c }
.over { fill: #b81d24 }
.grid { stroke: #e4e6e9 }
.tick { stroke: #8b949e }
.limit { stroke: #1d2733; stroke-dasharray: 2 3 }
.block, .key { fill: #35618f }
.saved { fill: #f2a93b }
.overdose { fill: #fdeeec }
.run-out { stroke: #b81d24; stroke-width: 2; stroke-dasharray: 6 3 }
.pointer { fill: #1d2733; stroke: #fff; stroke-width: 0.5 }
.backing { fill: #fff; opacity: 0.85 }
.task { fill: #e6ebf1; stroke: #fff }
.unmeasured { fill: url(#hatch) }
</style>
<defs>
<pattern id="hatch" width="9" height="9" patternUnits="userSpaceOnUse" patternTransform="rotate(45)">
<rect width="2" height="9" fill="#fff"/>
<rect x="2" width="2" height="9" fill="#54418a"/>
</pattern>
</defs>
<style>
.if-protected { fill: #0b5fcc }
.worn { fill: #cfe3ff; stroke: #0b5fcc }
.worn-name { fill: #08428e }
</style>
<rect class='page' x='0' y='0' width='1280' height='2293'></rect>
<text class='ink start bold' x='24' y='46' font-size='26'>Daily noise dose: Old Dairy, demolition day</text>
<text class='muted start' x='24' y='70' font-size='14'>100% is 85 dB for 8 h. Every extra 3 dB halves the allowed time.</text>
<text class='ink start bold' x='880' y='46' font-size='12'>Width is time and area is dose.</text>
<text class='muted start' x='880' y='64' font-size='12'>Heights differ from crew to crew, so each has its own key.</text>
<rect class='card' x='24' y='94' width='22' height='16'></rect>
<rect class='block' x='24' y='94' width='22' height='16'></rect>
<text class='muted start' x='52' y='106' font-size='12'>Dose</text>
<rect class='card' x='104.8' y='94' width='22' height='16'></rect>
<rect class='saved' x='104.8' y='94' width='22' height='16'></rect>
<text class='muted start' x='132.8' y='106' font-size='12'>Dose that silencing Breaker would remove</text>
<rect class='card' x='395.12' y='94' width='22' height='16'></rect>
<rect class='overdose' x='395.12' y='94' width='22' height='16'></rect>
<text class='muted start' x='423.12' y='106' font-size='12'>Time after the allowance runs out</text>
<rect class='card' x='636.48' y='94' width='22' height='16'></rect>
<rect class='unmeasured' x='636.48' y='94' width='22' height='16'></rect>
<text class='muted start' x='664.48' y='106' font-size='12'>Unmeasured time, which could hold any dose</text>
<rect class='card' x='24' y='118' width='22' height='16'></rect>
<rect class='worn' x='24' y='118' width='22' height='16'></rect>
<text class='muted start' x='52' y='130' font-size='12'>A protector is worn, and the blocks above show the dose at the ear</text>
<g>
<rect class='card' x='24' y='148' width='1232' height='164'></rect>
<text class='ink start bold' x='44' y='184' font-size='19'>Silence first: Breaker</text>
<text class='ink start' x='44' y='207' font-size='14'>Breakers: 82% → 47%</text>
<text class='ink start' x='44' y='227' font-size='14'>Crusher gang: 399% → 358%</text>
<text class='ink start' x='44' y='247' font-size='14'>Labourers: at least 770% → at least 261%</text>
<text class='muted start' x='44' y='267' font-size='14'>2 crews would still be over the limit.</text>
<text class='muted start' x='44' y='287' font-size='14'>Some time is unmeasured, and measuring it could change this advice.</text>
<text class='muted start' x='880' y='180' font-size='12'>Measured dose removed, all crews</text>
<text class='muted end' x='1160' y='180' font-size='12'>above limit</text>
<text class='muted end' x='1236' y='180' font-size='12'>in all</text>
<path class='grid' d='M880 188L1236 188'/>
<text class='ink start bold' x='880' y='204' font-size='12'>Breaker</text>
<text class='ink end bold' x='1160' y='204' font-size='12'>550%</text>
<text class='ink end bold' x='1236' y='204' font-size='12'>585%</text>
<path class='grid' d='M880 212L1236 212'/>
<text class='ink start' x='880' y='228' font-size='12'>Crusher</text>
<text class='ink end' x='1160' y='228' font-size='12'>307%</text>
<text class='ink end' x='1236' y='228' font-size='12'>368%</text>
<path class='grid' d='M880 236L1236 236'/>
<text class='ink start' x='880' y='252' font-size='12'>Floor saw</text>
<text class='ink end' x='1160' y='252' font-size='12'>253%</text>
<text class='ink end' x='1236' y='252' font-size='12'>290%</text>
</g>
<g>
<rect class='card' x='24' y='328' width='1232' height='617'></rect>
<text class='ink start bold' x='44' y='364' font-size='19'>Breakers</text>
<text class='ink start' x='44' y='386' font-size='14'>Dose: 82%.</text>
<rect class='if-protected' x='1019.155' y='346' width='216.845' height='28'></rect>
<text class='white middle bold' x='1127.578' y='364' font-size='12'>Within the limit only if protected</text>
<path class='grid' d='M100 694.823L840 694.823'/>
<text class='muted end bold' x='92' y='698.823' font-size='12'>85 dB</text>
<path class='grid' d='M100 605.647L840 605.647'/>
<text class='muted end' x='92' y='609.647' font-size='12'>88 dB</text>
<path class='grid' d='M100 427.294L840 427.294'/>
<text class='muted end' x='92' y='431.294' font-size='12'>91 dB</text>
<rect class='block' x='100' y='779.576' width='46.25' height='4.424'><title>07:30-08:00 Breaking out, in Slab
Background: 72 dB
Together: 72.0 dB
Dose: &lt;1%</title></rect>
<rect class='block' x='146.25' y='713.176' width='92.5' height='70.824'><title>08:00-09:00 Breaking out, in Slab
Breaker: 104 dB
Background: 72 dB
Together: 104.0 dB
Protector: Ear muffs
At the ear: 84.0 dB
Dose: 10%</title></rect>
<rect class='saved' x='146.25' y='713.176' width='92.5' height='70.781'><title>08:00-09:00 Breaking out, in Slab
Breaker: 104 dB
Background: 72 dB
Together: 104.0 dB
Protector: Ear muffs
At the ear: 84.0 dB
Dose: 10%</title></rect>
<rect class='block' x='238.75' y='712.893' width='92.5' height='71.107'><title>09:00-10:00 Breaking out, in Slab
Breaker: 104 dB
Crusher: 80 dB
Background: 72 dB
Together: 104.0 dB
Protector: Ear muffs
At the ear: 84.0 dB
Dose: 10%</title></rect>
<rect class='saved' x='238.75' y='712.893' width='92.5' height='70.787'><title>09:00-10:00 Breaking out, in Slab
Breaker: 104 dB
Crusher: 80 dB
Background: 72 dB
Together: 104.0 dB
Protector: Ear muffs
At the ear: 84.0 dB
Dose: 10%</title></rect>
<rect class='block' x='331.25' y='751.443' width='23.125' height='32.557'><title>10:00-10:15 Breaking out, in Slab
Crusher: 80 dB
Background: 72 dB
Together: 80.6 dB
Dose: 1%</title></rect>
<rect class='block' x='354.375' y='780.77' width='23.125' height='3.23'><title>10:15-10:30 Sawing, in Slab
Crusher: 80 dB
Background: 72 dB
Together: 80.6 dB
Protector: Foam plugs
At the ear: 70.6 dB
Dose: &lt;1%</title></rect>
<rect class='block' x='377.5' y='424' width='69.375' height='360'><title>10:30-11:15 Sawing, in Slab
Floor saw: 101 dB
Crusher: 80 dB
Background: 72 dB
Together: 101.0 dB
Protector: Foam plugs
At the ear: 91.0 dB
Dose: 38%</title></rect>
<rect class='block' x='446.875' y='780.77' width='23.125' height='3.23'><title>11:15-11:30 Sawing, in Slab
Crusher: 80 dB
Background: 72 dB
Together: 80.6 dB
Protector: Foam plugs
At the ear: 70.6 dB
Dose: &lt;1%</title></rect>
<rect class='block' x='470' y='751.443' width='46.25' height='32.557'><title>11:30-12:00 Sawing, in Slab
Crusher: 80 dB
Background: 72 dB
Together: 80.6 dB
Dose: 2%</title></rect>
<rect class='block' x='516.25' y='783.913' width='46.25' height='0.087'><title>12:00-12:30 Lunch, in Cabin
Background: 55 dB
Together: 55.0 dB
Dose: &lt;1%</title></rect>
<rect class='block' x='562.5' y='751.443' width='46.25' height='32.557'><title>12:30-13:00 Breaking footings, in Slab
Crusher: 80 dB
Background: 72 dB
Together: 80.6 dB
Dose: 2%</title></rect>
<rect class='block' x='608.75' y='712.893' width='138.75' height='71.107'><title>13:00-14:30 Breaking footings, in Slab
Breaker: 104 dB
Crusher: 80 dB
Background: 72 dB
Together: 104.0 dB
Protector: Ear muffs
At the ear: 84.0 dB
Dose: 15%</title></rect>
<rect class='saved' x='608.75' y='712.893' width='138.75' height='70.787'><title>13:00-14:30 Breaking footings, in Slab
Breaker: 104 dB
Crusher: 80 dB
Background: 72 dB
Together: 104.0 dB
Protector: Ear muffs
At the ear: 84.0 dB
Dose: 15%</title></rect>
<rect class='block' x='747.5' y='751.443' width='46.25' height='32.557'><title>14:30-15:00 Breaking footings, in Slab
Crusher: 80 dB
Background: 72 dB
Together: 80.6 dB
Dose: 2%</title></rect>
<rect class='block' x='793.75' y='779.576' width='46.25' height='4.424'><title>15:00-15:30 Breaking footings, in Slab
Background: 72 dB
Together: 72.0 dB
Dose: &lt;1%</title></rect>
<path class='limit' d='M100 694.823L840 694.823'/>
<rect class='task' x='100' y='787' width='254.375' height='22'><title>Breaking out</title></rect>
<text class='ink middle' x='227.188' y='802' font-size='12'>Breaking out</text>
<rect class='task' x='354.375' y='787' width='161.875' height='22'><title>Sawing</title></rect>
<text class='ink middle' x='435.313' y='802' font-size='12'>Sawing</text>
<rect class='task' x='516.25' y='787' width='46.25' height='22'><title>Lunch</title></rect>
<text class='ink middle' x='539.375' y='802' font-size='12'>Lunch</text>
<rect class='task' x='562.5' y='787' width='277.5' height='22'><title>Breaking footings</title></rect>
<text class='ink middle' x='701.25' y='802' font-size='12'>Breaking footings</text>
<rect class='worn' x='146.25' y='811' width='185' height='18'><title>Ear muffs</title></rect>
<text class='worn-name middle' x='238.75' y='824' font-size='12'>Ear muffs</text>
<rect class='worn' x='354.375' y='811' width='115.625' height='18'><title>Foam plugs</title></rect>
<text class='worn-name middle' x='412.188' y='824' font-size='12'>Foam plugs</text>
<rect class='worn' x='608.75' y='811' width='138.75' height='18'><title>Ear muffs</title></rect>
<text class='worn-name middle' x='678.125' y='824' font-size='12'>Ear muffs</text>
<path class='tick' d='M100 829L100 834'/>
<text class='muted middle' x='100' y='847' font-size='12'>07:30</text>
<path class='tick' d='M146.25 829L146.25 834'/>
<text class='muted middle' x='146.25' y='847' font-size='12'>08:00</text>
<path class='tick' d='M238.75 829L238.75 834'/>
<text class='muted middle' x='238.75' y='847' font-size='12'>09:00</text>
<path class='tick' d='M331.25 829L331.25 834'/>
<text class='muted middle' x='331.25' y='847' font-size='12'>10:00</text>
<path class='tick' d='M423.75 829L423.75 834'/>
<text class='muted middle' x='423.75' y='847' font-size='12'>11:00</text>
<path class='tick' d='M516.25 829L516.25 834'/>
<text class='muted middle' x='516.25' y='847' font-size='12'>12:00</text>
<path class='tick' d='M608.75 829L608.75 834'/>
<text class='muted middle' x='608.75' y='847' font-size='12'>13:00</text>
<path class='tick' d='M701.25 829L701.25 834'/>
<text class='muted middle' x='701.25' y='847' font-size='12'>14:00</text>
<path class='tick' d='M793.75 829L793.75 834'/>
<text class='muted middle' x='793.75' y='847' font-size='12'>15:00</text>
<path class='tick' d='M840 829L840 834'/>
<text class='muted middle' x='840' y='847' font-size='12'>15:30</text>
<rect class='backing' x='366.234' y='403' width='91.907' height='19'></rect>
<text class='ink middle bold' x='412.188' y='416.5' font-size='12'>Sawing: 40%</text>
<rect class='backing' x='224.855' y='691.893' width='120.29' height='19'></rect>
<text class='ink middle bold' x='285' y='705.393' font-size='12'>Breaking out: 21%</text>
<rect class='backing' x='603.206' y='691.893' width='149.838' height='19'></rect>
<text class='ink middle bold' x='678.125' y='705.393' font-size='12'>Breaking footings: 20%</text>
<text class='ink start' x='44' y='880' font-size='14'>Protected for 4 h 45 min. Dose without protectors: 3,932%.</text>
<text class='ink start' x='44' y='900' font-size='14'>Sawing takes 1 h 45 min, and outweighs 3 h 30 min of quieter tasks.</text>
<text class='ink start' x='44' y='920' font-size='14'>Best to silence for this crew: Floor saw (dose without it: 44%).</text>
<rect class='key' x='880' y='401.279' width='57.442' height='57.442'></rect>
<text class='ink start bold' x='947.442' y='426' font-size='12'>This area is 5% of a day’s allowance</text>
<text class='muted start' x='947.442' y='443' font-size='12'>in this crew’s plot</text>
<path class='grid' d='M880 476L1236 476'/>
<text class='muted start' x='880' y='492' font-size='12'>07:30</text>
<text class='ink start' x='922' y='492' font-size='12'>Breaking out</text>
<text class='muted end' x='1197.173' y='492' font-size='12'>2 h 45 min</text>
<text class='ink end bold' x='1236' y='492' font-size='12'>21%</text>
<path class='grid' d='M880 500L1236 500'/>
<text class='muted start' x='880' y='516' font-size='12'>10:15</text>
<text class='ink start' x='922' y='516' font-size='12'>Sawing</text>
<text class='muted end' x='1197.173' y='516' font-size='12'>1 h 45 min</text>
<text class='ink end bold' x='1236' y='516' font-size='12'>40%</text>
<path class='grid' d='M880 524L1236 524'/>
<text class='muted start' x='880' y='540' font-size='12'>12:00</text>
<text class='ink start' x='922' y='540' font-size='12'>Lunch</text>
<text class='muted end' x='1197.173' y='540' font-size='12'>30 min</text>
<text class='ink end bold' x='1236' y='540' font-size='12'>&lt;1%</text>
<path class='grid' d='M880 548L1236 548'/>
<text class='muted start' x='880' y='564' font-size='12'>12:30</text>
<text class='ink start' x='922' y='564' font-size='12'>Breaking footings</text>
<text class='muted end' x='1197.173' y='564' font-size='12'>3 h</text>
<text class='ink end bold' x='1236' y='564' font-size='12'>20%</text>
</g>
<g>
<rect class='card' x='24' y='961' width='1232' height='636'></rect>
<text class='ink start bold' x='44' y='997' font-size='19'>Crusher gang</text>
<text class='ink start' x='44' y='1019' font-size='14'>Dose: 399%. The allowance runs out at 12:50.</text>
<rect class='over' x='1086' y='979' width='150' height='28'></rect>
<text class='white middle bold' x='1161' y='997' font-size='12'>Over the limit</text>
<rect class='overdose' x='593.333' y='1057' width='246.667' height='360'></rect>
<path class='grid' d='M100 1385.513L840 1385.513'/>
<text class='muted end bold' x='92' y='1389.513' font-size='12'>85 dB</text>
<path class='grid' d='M100 1354.026L840 1354.026'/>
<text class='muted end' x='92' y='1358.026' font-size='12'>88 dB</text>
<path class='grid' d='M100 1291.052L840 1291.052'/>
<text class='muted end' x='92' y='1295.052' font-size='12'>91 dB</text>
<path class='grid' d='M100 1165.104L840 1165.104'/>
<text class='muted end' x='92' y='1169.104' font-size='12'>94 dB</text>
<rect class='block' x='100' y='1414.521' width='46.25' height='2.479'><title>07:30-08:00 Feeding, in Crusher bay
Background: 74 dB
Together: 74.0 dB
Dose: &lt;1%</title></rect>
<rect class='block' x='146.25' y='1374.817' width='92.5' height='42.183'><title>08:00-09:00 Feeding, in Crusher bay
Breaker: 86 dB
Background: 74 dB
Together: 86.3 dB
Dose: 17%</title></rect>
<rect class='saved' x='146.25' y='1374.817' width='92.5' height='39.704'><title>08:00-09:00 Feeding, in Crusher bay
Breaker: 86 dB
Background: 74 dB
Together: 86.3 dB
Dose: 17%</title></rect>
<rect class='block' x='238.75' y='1381.283' width='92.5' height='35.717'><title>09:00-10:00 Feeding, in Crusher bay
Breaker: 86 dB
Crusher: 95 dB
Background: 74 dB
Together: 95.5 dB
Protector: Foam plugs
At the ear: 85.5 dB
Dose: 14%</title></rect>
<rect class='saved' x='238.75' y='1381.283' width='92.5' height='3.979'><title>09:00-10:00 Feeding, in Crusher bay
Breaker: 86 dB
Crusher: 95 dB
Background: 74 dB
Together: 95.5 dB
Protector: Foam plugs
At the ear: 85.5 dB
Dose: 14%</title></rect>
<rect class='block' x='331.25' y='1385.262' width='46.25' height='31.738'><title>10:00-10:30 Feeding, in Crusher bay
Crusher: 95 dB
Background: 74 dB
Together: 95.0 dB
Protector: Foam plugs
At the ear: 85.0 dB
Dose: 6%</title></rect>
<rect class='block' x='377.5' y='1383.678' width='69.375' height='33.322'><title>10:30-11:15 Feeding, in Crusher bay
Floor saw: 82 dB
Crusher: 95 dB
Background: 74 dB
Together: 95.2 dB
Protector: Foam plugs
At the ear: 85.2 dB
Dose: 10%</title></rect>
<rect class='block' x='446.875' y='1385.262' width='69.375' height='31.738'><title>11:15-12:00 Feeding, in Crusher bay
Crusher: 95 dB
Background: 74 dB
Together: 95.0 dB
Protector: Foam plugs
At the ear: 85.0 dB
Dose: 9%</title></rect>
<rect class='block' x='516.25' y='1416.969' width='46.25' height='0.031'><title>12:00-12:30 Lunch, in Cabin
Background: 55 dB
Together: 55.0 dB
Dose: &lt;1%</title></rect>
<rect class='block' x='562.5' y='1097.101' width='46.25' height='319.899'><title>12:30-13:00 Grading, in Crusher bay
Crusher: 95 dB
Background: 74 dB
Together: 95.0 dB
Dose: 63%</title></rect>
<rect class='block' x='608.75' y='1057' width='138.75' height='360'><title>13:00-14:30 Grading, in Crusher bay
Breaker: 86 dB
Crusher: 95 dB
Background: 74 dB
Together: 95.5 dB
Dose: 214%</title></rect>
<rect class='saved' x='608.75' y='1057' width='138.75' height='40.101'><title>13:00-14:30 Grading, in Crusher bay
Breaker: 86 dB
Crusher: 95 dB
Background: 74 dB
Together: 95.5 dB
Dose: 214%</title></rect>
<rect class='block' x='747.5' y='1097.101' width='46.25' height='319.899'><title>14:30-15:00 Grading, in Crusher bay
Crusher: 95 dB
Background: 74 dB
Together: 95.0 dB
Dose: 63%</title></rect>
<rect class='block' x='793.75' y='1414.521' width='46.25' height='2.479'><title>15:00-15:30 Grading, in Crusher bay
Background: 74 dB
Together: 74.0 dB
Dose: &lt;1%</title></rect>
<path class='limit' d='M100 1385.513L840 1385.513'/>
<rect class='task' x='100' y='1420' width='416.25' height='22'><title>Feeding</title></rect>
<text class='ink middle' x='308.125' y='1435' font-size='12'>Feeding</text>
<rect class='task' x='516.25' y='1420' width='46.25' height='22'><title>Lunch</title></rect>
<text class='ink middle' x='539.375' y='1435' font-size='12'>Lunch</text>
<rect class='task' x='562.5' y='1420' width='277.5' height='22'><title>Grading</title></rect>
<text class='ink middle' x='701.25' y='1435' font-size='12'>Grading</text>
<rect class='worn' x='238.75' y='1444' width='277.5' height='18'><title>Foam plugs</title></rect>
<text class='worn-name middle' x='377.5' y='1457' font-size='12'>Foam plugs</text>
<path class='tick' d='M100 1462L100 1467'/>
<text class='muted middle' x='100' y='1480' font-size='12'>07:30</text>
<path class='tick' d='M146.25 1462L146.25 1467'/>
<text class='muted middle' x='146.25' y='1480' font-size='12'>08:00</text>
<path class='tick' d='M238.75 1462L238.75 1467'/>
<text class='muted middle' x='238.75' y='1480' font-size='12'>09:00</text>
<path class='tick' d='M331.25 1462L331.25 1467'/>
<text class='muted middle' x='331.25' y='1480' font-size='12'>10:00</text>
<path class='tick' d='M423.75 1462L423.75 1467'/>
<text class='muted middle' x='423.75' y='1480' font-size='12'>11:00</text>
<path class='tick' d='M516.25 1462L516.25 1467'/>
<text class='muted middle' x='516.25' y='1480' font-size='12'>12:00</text>
<path class='tick' d='M608.75 1462L608.75 1467'/>
<text class='muted middle' x='608.75' y='1480' font-size='12'>13:00</text>
<path class='tick' d='M701.25 1462L701.25 1467'/>
<text class='muted middle' x='701.25' y='1480' font-size='12'>14:00</text>
<path class='tick' d='M793.75 1462L793.75 1467'/>
<text class='muted middle' x='793.75' y='1480' font-size='12'>15:00</text>
<path class='tick' d='M840 1462L840 1467'/>
<text class='muted middle' x='840' y='1480' font-size='12'>15:30</text>
<path class='run-out' d='M593.333 1057L593.333 1486'/>
<rect class='over' x='503.64' y='1486' width='179.387' height='19'></rect>
<text class='white middle bold' x='593.333' y='1499.5' font-size='12'>Allowance runs out at 12:50</text>
<rect class='backing' x='629.126' y='1036' width='97.998' height='19'></rect>
<text class='ink middle bold' x='678.125' y='1049.5' font-size='12'>Grading: 342%</text>
<rect class='backing' x='145.445' y='1353.817' width='94.11' height='19'></rect>
<text class='ink middle bold' x='192.5' y='1367.317' font-size='12'>Feeding: 57%</text>
<text class='ink start' x='44' y='1532' font-size='14'>Protected for 3 h. Dose without protectors: 761%.</text>
<text class='ink start' x='44' y='1552' font-size='14'>Best to silence for this crew: Crusher (dose without it: 46%).</text>
<text class='ink start' x='44' y='1572' font-size='14'>Plan: wears Foam plugs during 08:00-12:00, 12:30-15:00 (dose with it: 76%).</text>
<rect class='key' x='880' y='1038.865' width='48.27' height='48.27'></rect>
<text class='ink start bold' x='938.27' y='1059' font-size='12'>This area is 10% of a day’s allowance</text>
<text class='muted start' x='938.27' y='1076' font-size='12'>in this crew’s plot</text>
<path class='grid' d='M880 1109L1236 1109'/>
<text class='muted start' x='880' y='1125' font-size='12'>07:30</text>
<text class='ink start' x='922' y='1125' font-size='12'>Feeding</text>
<text class='muted end' x='1189.915' y='1125' font-size='12'>4 h 30 min</text>
<text class='ink end bold' x='1236' y='1125' font-size='12'>57%</text>
<path class='grid' d='M880 1133L1236 1133'/>
<text class='muted start' x='880' y='1149' font-size='12'>12:00</text>
<text class='ink start' x='922' y='1149' font-size='12'>Lunch</text>
<text class='muted end' x='1189.915' y='1149' font-size='12'>30 min</text>
<text class='ink end bold' x='1236' y='1149' font-size='12'>&lt;1%</text>
<path class='grid' d='M880 1157L1236 1157'/>
<text class='muted start' x='880' y='1173' font-size='12'>12:30</text>
<text class='ink start' x='922' y='1173' font-size='12'>Grading</text>
<text class='muted end' x='1189.915' y='1173' font-size='12'>3 h</text>
<text class='ink end bold' x='1236' y='1173' font-size='12'>342%</text>
</g>
<g>
<rect class='card' x='24' y='1613' width='1232' height='656'></rect>
<text class='ink start bold' x='44' y='1649' font-size='19'>Labourers</text>
<text class='ink start' x='44' y='1671' font-size='14'>Dose: at least 770%. The allowance runs out at 09:35.</text>
<rect class='over' x='1086' y='1631' width='150' height='28'></rect>
<text class='white middle bold' x='1161' y='1649' font-size='12'>Over the limit</text>
<rect class='overdose' x='292.708' y='1709' width='547.292' height='360'></rect>
<path class='grid' d='M100 2064.556L840 2064.556'/>
<text class='muted end bold' x='92' y='2068.556' font-size='12'>85 dB</text>
<path class='grid' d='M100 2033.448L840 2033.448'/>
<text class='muted end' x='92' y='2037.448' font-size='12'>94 dB</text>
<path class='grid' d='M100 1997.896L840 1997.896'/>
<text class='muted end' x='92' y='2001.896' font-size='12'>97 dB</text>
<path class='grid' d='M100 1926.792L840 1926.792'/>
<text class='muted end' x='92' y='1930.792' font-size='12'>100 dB</text>
<path class='grid' d='M100 1784.584L840 1784.584'/>
<text class='muted end' x='92' y='1788.584' font-size='12'>103 dB</text>
<rect class='block' x='100' y='2068.945' width='46.25' height='0.055'><title>07:30-08:00 Marshalling, in Gate
Background: 66 dB
Together: 66.0 dB
Dose: &lt;1%</title></rect>
<rect class='block' x='146.25' y='2068.389' width='92.5' height='0.611'><title>08:00-09:00 Marshalling, in Gate
Breaker: 76 dB
Background: 66 dB
Together: 76.4 dB
Dose: 2%</title></rect>
<rect class='saved' x='146.25' y='2068.389' width='92.5' height='0.556'><title>08:00-09:00 Marshalling, in Gate
Breaker: 76 dB
Background: 66 dB
Together: 76.4 dB
Dose: 2%</title></rect>
<rect class='block' x='238.75' y='2068.167' width='46.25' height='0.833'><title>09:00-09:30 Marshalling, in Gate
Breaker: 76 dB
Crusher: 72 dB
Background: 66 dB
Together: 77.8 dB
Dose: 1%</title></rect>
<rect class='saved' x='238.75' y='2068.167' width='46.25' height='0.557'><title>09:00-09:30 Marshalling, in Gate
Breaker: 76 dB
Crusher: 72 dB
Background: 66 dB
Together: 77.8 dB
Dose: 1%</title></rect>
<rect class='block' x='285' y='1709' width='46.25' height='360'><title>09:30-10:00 Damping down, in Slab
Breaker: 104 dB
Crusher: 80 dB
Background: 72 dB
Together: 104.0 dB
Dose: 506%</title></rect>
<rect class='saved' x='285' y='1709' width='46.25' height='358.378'><title>09:30-10:00 Damping down, in Slab
Breaker: 104 dB
Crusher: 80 dB
Background: 72 dB
Together: 104.0 dB
Dose: 506%</title></rect>
<rect class='block' x='331.25' y='2067.378' width='46.25' height='1.622'><title>10:00-10:30 Damping down, in Slab
Crusher: 80 dB
Background: 72 dB
Together: 80.6 dB
Dose: 2%</title></rect>
<rect class='block' x='377.5' y='1888.175' width='46.25' height='180.825'><title>10:30-11:00 Damping down, in Slab
Floor saw: 101 dB
Crusher: 80 dB
Background: 72 dB
Together: 101.0 dB
Dose: 254%</title></rect>
<rect class='block' x='423.75' y='2068.724' width='92.5' height='0.276'><title>11:00-12:00 Marshalling, in Gate
Crusher: 72 dB
Background: 66 dB
Together: 73.0 dB
Dose: 1%</title></rect>
<rect class='block' x='516.25' y='2068.996' width='46.25' height='0.004'><title>12:00-12:30 Lunch, in Cabin
Background: 55 dB
Together: 55.0 dB
Dose: &lt;1%</title></rect>
<rect class='block' x='562.5' y='2068.724' width='46.25' height='0.276'><title>12:30-13:00 Loading skips, in Gate
Crusher: 72 dB
Background: 66 dB
Together: 73.0 dB
Dose: &lt;1%</title></rect>
<rect class='block' x='608.75' y='2068.167' width='138.75' height='0.833'><title>13:00-14:30 Loading skips, in Gate
Breaker: 76 dB
Crusher: 72 dB
Background: 66 dB
Together: 77.8 dB
Dose: 4%</title></rect>
<rect class='saved' x='608.75' y='2068.167' width='138.75' height='0.557'><title>13:00-14:30 Loading skips, in Gate
Breaker: 76 dB
Crusher: 72 dB
Background: 66 dB
Together: 77.8 dB
Dose: 4%</title></rect>
<rect class='block' x='747.5' y='2069' width='92.5' height='0'><title>14:30-15:30 Place not given</title></rect>
<rect class='unmeasured' x='747.5' y='1709' width='92.5' height='360'><title>14:30-15:30 Place not given</title></rect>
<path class='limit' d='M100 2064.556L840 2064.556'/>
<rect class='task' x='100' y='2072' width='185' height='22'><title>Marshalling</title></rect>
<text class='ink middle' x='192.5' y='2087' font-size='12'>Marshalling</text>
<rect class='task' x='285' y='2072' width='138.75' height='22'><title>Damping down</title></rect>
<text class='ink middle' x='354.375' y='2087' font-size='12'>Damping down</text>
<rect class='task' x='423.75' y='2072' width='92.5' height='22'><title>Marshalling</title></rect>
<text class='ink middle' x='470' y='2087' font-size='12'>Marshalling</text>
<rect class='task' x='516.25' y='2072' width='46.25' height='22'><title>Lunch</title></rect>
<text class='ink middle' x='539.375' y='2087' font-size='12'>Lunch</text>
<rect class='task' x='562.5' y='2072' width='185' height='22'><title>Loading skips</title></rect>
<text class='ink middle' x='655' y='2087' font-size='12'>Loading skips</text>
<rect class='task' x='747.5' y='2072' width='92.5' height='22'><title>Place not given</title></rect>
<text class='ink middle' x='793.75' y='2087' font-size='12'>Place not given</text>
<path class='tick' d='M100 2094L100 2099'/>
<text class='muted middle' x='100' y='2112' font-size='12'>07:30</text>
<path class='tick' d='M146.25 2094L146.25 2099'/>
<text class='muted middle' x='146.25' y='2112' font-size='12'>08:00</text>
<path class='tick' d='M238.75 2094L238.75 2099'/>
<text class='muted middle' x='238.75' y='2112' font-size='12'>09:00</text>
<path class='tick' d='M331.25 2094L331.25 2099'/>
<text class='muted middle' x='331.25' y='2112' font-size='12'>10:00</text>
<path class='tick' d='M423.75 2094L423.75 2099'/>
<text class='muted middle' x='423.75' y='2112' font-size='12'>11:00</text>
<path class='tick' d='M516.25 2094L516.25 2099'/>
<text class='muted middle' x='516.25' y='2112' font-size='12'>12:00</text>
<path class='tick' d='M608.75 2094L608.75 2099'/>
<text class='muted middle' x='608.75' y='2112' font-size='12'>13:00</text>
<path class='tick' d='M701.25 2094L701.25 2099'/>
<text class='muted middle' x='701.25' y='2112' font-size='12'>14:00</text>
<path class='tick' d='M793.75 2094L793.75 2099'/>
<text class='muted middle' x='793.75' y='2112' font-size='12'>15:00</text>
<path class='tick' d='M840 2094L840 2099'/>
<text class='muted middle' x='840' y='2112' font-size='12'>15:30</text>
<path class='run-out' d='M292.708 1709L292.708 2118'/>
<rect class='over' x='203.015' y='2118' width='179.387' height='19'></rect>
<text class='white middle bold' x='292.708' y='2131.5' font-size='12'>Allowance runs out at 09:35</text>
<rect class='backing' x='235.927' y='1688' width='144.395' height='19'></rect>
<text class='ink middle bold' x='308.125' y='1701.5' font-size='12'>Damping down: 763%</text>
<text class='ink start' x='44' y='2164' font-size='14'>Unmeasured for 1 h: where the crew is 14:30-15:30.</text>
<text class='ink start' x='44' y='2184' font-size='14'>Damping down takes 1 h 30 min, and outweighs 5 h 30 min of quieter tasks.</text>
<text class='ink start' x='44' y='2204' font-size='14'>Best to silence for this crew: Breaker (dose without it: at least 261%).</text>
<text class='ink start' x='44' y='2224' font-size='14'>Plan: wears Foam plugs during 09:30-10:00, 10:30-11:00, 14:30-15:30 (dose with it: at least 85%). Unmeasured time</text>
<text class='ink start' x='44' y='2244' font-size='14'>may need more.</text>
<rect class='key' x='880' y='1686.327' width='57.346' height='57.346'></rect>
<text class='ink start bold' x='947.346' y='1711' font-size='12'>This area is 100% of a day’s allowance</text>
<text class='muted start' x='947.346' y='1728' font-size='12'>in this crew’s plot</text>
<path class='grid' d='M880 1761L1236 1761'/>
<text class='muted start' x='880' y='1777' font-size='12'>07:30</text>
<text class='ink start' x='922' y='1777' font-size='12'>Marshalling</text>
<text class='muted end' x='1168.142' y='1777' font-size='12'>2 h</text>
<text class='ink end bold' x='1236' y='1777' font-size='12'>3%</text>
<path class='grid' d='M880 1785L1236 1785'/>
<text class='muted start' x='880' y='1801' font-size='12'>09:30</text>
<text class='ink start' x='922' y='1801' font-size='12'>Damping down</text>
<text class='muted end' x='1168.142' y='1801' font-size='12'>1 h 30 min</text>
<text class='ink end bold' x='1236' y='1801' font-size='12'>763%</text>
<path class='grid' d='M880 1809L1236 1809'/>
<text class='muted start' x='880' y='1825' font-size='12'>11:00</text>
<text class='ink start' x='922' y='1825' font-size='12'>Marshalling</text>
<text class='muted end' x='1168.142' y='1825' font-size='12'>1 h</text>
<text class='ink end bold' x='1236' y='1825' font-size='12'>1%</text>
<path class='grid' d='M880 1833L1236 1833'/>
<text class='muted start' x='880' y='1849' font-size='12'>12:00</text>
<text class='ink start' x='922' y='1849' font-size='12'>Lunch</text>
<text class='muted end' x='1168.142' y='1849' font-size='12'>30 min</text>
<text class='ink end bold' x='1236' y='1849' font-size='12'>&lt;1%</text>
<path class='grid' d='M880 1857L1236 1857'/>
<text class='muted start' x='880' y='1873' font-size='12'>12:30</text>
<text class='ink start' x='922' y='1873' font-size='12'>Loading skips</text>
<text class='muted end' x='1168.142' y='1873' font-size='12'>2 h</text>
<text class='ink end bold' x='1236' y='1873' font-size='12'>4%</text>
<path class='grid' d='M880 1881L1236 1881'/>
<text class='muted start' x='880' y='1897' font-size='12'>14:30</text>
<text class='ink start' x='922' y='1897' font-size='12'>Place not given</text>
<text class='muted end' x='1168.142' y='1897' font-size='12'>1 h</text>
<text class='unknown end bold' x='1236' y='1897' font-size='12'>unknown</text>
</g>
</svg>

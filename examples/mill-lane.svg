<svg xmlns='http://www.w3.org/2000/svg' width='1280' height='2052' viewBox='0 0 1280 2052'>
<title>Daily noise dose: Mill Lane, Friday</title>
<style>
text { font-family: Arial, Helvetica, "Liberation Sans", sans-serif }
.bold { font-weight: bold }
.middle { text-anchor: middle }
.end { text-anchor: end }
.page { fill: #f2f1ed }
.card { fill: #fff; stroke: #dcdad3 }
.ink { fill: #1d2733 }
.muted { fill: #5b6673 }
.white { fill: #fff }
.within { fill: #1f7a4d }
.unknown { fill: #66529c }
.over { fill: #b81d24 }
.grid { stroke: #e4e6e9 }
.tick { stroke: #8b949e }
.limit { stroke: #1d2733; stroke-dasharray: 2 3 }
.block, .key { fill: #35618f }
.saved { fill: #f2a93b }
.overdose { fill: #fdeeec }
.run-out { stroke: #b81d24; stroke-width: 2; stroke-dasharray: 6 3 }
.pointer { fill: #1d2733; stroke: #fff; stroke-width: 0.5 }
.backing { fill: #fff; opacity: 0.85 }
.task { fill: #e6ebf1; stroke: #fff }
.unmeasured { fill: url(#hatch) }
</style>
<defs>
<pattern id="hatch" width="9" height="9" patternUnits="userSpaceOnUse" patternTransform="rotate(45)">
<rect width="2" height="9" fill="#fff"/>
<rect x="2" width="2" height="9" fill="#54418a"/>
</pattern>
</defs>
<rect class='page' x='0' y='0' width='1280' height='2052'></rect>
<text class='ink start bold' x='24' y='46' font-size='26'>Daily noise dose: Mill Lane, Friday</text>
<text class='muted start' x='24' y='70' font-size='14'>100% is 85 dB for 8 h. Every extra 3 dB halves the allowed time.</text>
<text class='ink start bold' x='880' y='46' font-size='12'>Width is time and area is dose.</text>
<text class='muted start' x='880' y='64' font-size='12'>Heights differ from crew to crew, so each has its own key.</text>
<rect class='card' x='24' y='94' width='22' height='16'></rect>
<rect class='block' x='24' y='94' width='22' height='16'></rect>
<text class='muted start' x='52' y='106' font-size='12'>Dose</text>
<rect class='card' x='104.8' y='94' width='22' height='16'></rect>
<rect class='saved' x='104.8' y='94' width='22' height='16'></rect>
<text class='muted start' x='132.8' y='106' font-size='12'>Dose that silencing Disc cutter would remove</text>
<rect class='card' x='412.64' y='94' width='22' height='16'></rect>
<rect class='overdose' x='412.64' y='94' width='22' height='16'></rect>
<text class='muted start' x='440.64' y='106' font-size='12'>Time after the allowance runs out</text>
<rect class='card' x='654' y='94' width='22' height='16'></rect>
<rect class='unmeasured' x='654' y='94' width='22' height='16'></rect>
<text class='muted start' x='682' y='106' font-size='12'>Unmeasured time, which could hold any dose</text>
<g>
<rect class='card' x='24' y='124' width='1232' height='132'></rect>
<text class='ink start bold' x='44' y='160' font-size='19'>Silence first: Disc cutter</text>
<text class='ink start' x='44' y='183' font-size='14'>Groundworks: 215% → 89%</text>
<text class='ink start' x='44' y='203' font-size='14'>Joiners: 55% → 53%</text>
<text class='muted start' x='44' y='223' font-size='14'>Some time is unmeasured, and measuring it could change this advice.</text>
<text class='muted start' x='880' y='156' font-size='12'>Measured dose removed, all crews</text>
<text class='muted end' x='1160' y='156' font-size='12'>above limit</text>
<text class='muted end' x='1236' y='156' font-size='12'>in all</text>
<path class='grid' d='M880 164L1236 164'/>
<text class='ink start bold' x='880' y='180' font-size='12'>Disc cutter</text>
<text class='ink end bold' x='1160' y='180' font-size='12'>115%</text>
<text class='ink end bold' x='1236' y='180' font-size='12'>129%</text>
<path class='grid' d='M880 188L1236 188'/>
<text class='ink start' x='880' y='204' font-size='12'>Plate compactor</text>
<text class='ink end' x='1160' y='204' font-size='12'>47%</text>
<text class='ink end' x='1236' y='204' font-size='12'>96%</text>
<path class='grid' d='M880 212L1236 212'/>
<text class='ink start' x='880' y='228' font-size='12'>Generator</text>
<text class='ink end' x='1160' y='228' font-size='12'>40%</text>
<text class='ink end' x='1236' y='228' font-size='12'>61%</text>
</g>
<g>
<rect class='card' x='24' y='272' width='1232' height='596'></rect>
<text class='ink start bold' x='44' y='308' font-size='19'>Groundworks</text>
<text class='ink start' x='44' y='330' font-size='14'>Dose: 215%. The allowance runs out at 11:14.</text>
<rect class='over' x='1086' y='290' width='150' height='28'></rect>
<text class='white middle bold' x='1161' y='308' font-size='12'>Over the limit</text>
<rect class='overdose' x='468.549' y='368' width='371.451' height='360'></rect>
<path class='grid' d='M100 719.164L840 719.164'/>
<text class='muted end bold' x='92' y='723.164' font-size='12'>85 dB</text>
<path class='grid' d='M100 692.656L840 692.656'/>
<text class='muted end' x='92' y='696.656' font-size='12'>91 dB</text>
<path class='grid' d='M100 657.312L840 657.312'/>
<text class='muted end' x='92' y='661.312' font-size='12'>94 dB</text>
<path class='grid' d='M100 586.624L840 586.624'/>
<text class='muted end' x='92' y='590.624' font-size='12'>97 dB</text>
<path class='grid' d='M100 445.247L840 445.247'/>
<text class='muted end' x='92' y='449.247' font-size='12'>100 dB</text>
<rect class='block' x='100' y='724.317' width='348.235' height='3.683'><title>07:00-11:00 Setting out, in Yard
Generator: 81 dB
Background: 68 dB
Together: 81.2 dB
Dose: 21%</title></rect>
<rect class='block' x='448.235' y='724.317' width='7.255' height='3.683'><title>11:00-11:05 Cutting kerbs, in Yard
Generator: 81 dB
Background: 68 dB
Together: 81.2 dB
Dose: &lt;1%</title></rect>
<rect class='block' x='455.49' y='368' width='21.765' height='360'><title>11:05-11:20 Cutting kerbs, in Yard
Disc cutter: 101 dB
Generator: 81 dB
Background: 68 dB
Together: 101.0 dB
Dose: 127%</title></rect>
<rect class='saved' x='455.49' y='368' width='21.765' height='356.317'><title>11:05-11:20 Cutting kerbs, in Yard
Disc cutter: 101 dB
Generator: 81 dB
Background: 68 dB
Together: 101.0 dB
Dose: 127%</title></rect>
<rect class='block' x='477.255' y='724.317' width='58.039' height='3.683'><title>11:20-12:00 Bedding, in Yard
Generator: 81 dB
Background: 68 dB
Together: 81.2 dB
Dose: 3%</title></rect>
<rect class='block' x='535.294' y='727.991' width='43.529' height='0.009'><title>12:00-12:30 Lunch, in Cabin
Background: 55 dB
Together: 55.0 dB
Dose: &lt;1%</title></rect>
<rect class='block' x='578.824' y='724.317' width='87.059' height='3.683'><title>12:30-13:30 Laying kerbs, in Yard
Generator: 81 dB
Background: 68 dB
Together: 81.2 dB
Dose: 5%</title></rect>
<rect class='block' x='665.882' y='679.741' width='65.294' height='48.259'><title>13:30-14:15 Compacting, in Yard
Generator: 81 dB
Plate compactor: 92 dB
Background: 68 dB
Together: 92.3 dB
Dose: 51%</title></rect>
<rect class='block' x='731.176' y='724.317' width='108.824' height='3.683'><title>14:15-15:30 Pointing, in Yard
Generator: 81 dB
Background: 68 dB
Together: 81.2 dB
Dose: 7%</title></rect>
<path class='limit' d='M100 719.164L840 719.164'/>
<rect class='task' x='100' y='731' width='348.235' height='22'><title>Setting out</title></rect>
<text class='ink middle' x='274.118' y='746' font-size='12'>Setting out</text>
<rect class='task' x='448.235' y='731' width='29.02' height='22'><title>Cutting kerbs</title></rect>
<rect class='task' x='477.255' y='731' width='58.039' height='22'><title>Bedding</title></rect>
<text class='ink middle' x='506.275' y='746' font-size='12'>Bedding</text>
<rect class='task' x='535.294' y='731' width='43.529' height='22'><title>Lunch</title></rect>
<text class='ink middle' x='557.059' y='746' font-size='12'>Lunch</text>
<rect class='task' x='578.824' y='731' width='87.059' height='22'><title>Laying kerbs</title></rect>
<text class='ink middle' x='622.353' y='746' font-size='12'>Laying kerbs</text>
<rect class='task' x='665.882' y='731' width='65.294' height='22'><title>Compacting</title></rect>
<text class='ink middle' x='698.529' y='746' font-size='12'>Compac…</text>
<rect class='task' x='731.176' y='731' width='108.824' height='22'><title>Pointing</title></rect>
<text class='ink middle' x='785.588' y='746' font-size='12'>Pointing</text>
<path class='tick' d='M100 753L100 758'/>
<text class='muted middle' x='100' y='771' font-size='12'>07:00</text>
<path class='tick' d='M187.059 753L187.059 758'/>
<text class='muted middle' x='187.059' y='771' font-size='12'>08:00</text>
<path class='tick' d='M274.118 753L274.118 758'/>
<text class='muted middle' x='274.118' y='771' font-size='12'>09:00</text>
<path class='tick' d='M361.176 753L361.176 758'/>
<text class='muted middle' x='361.176' y='771' font-size='12'>10:00</text>
<path class='tick' d='M448.235 753L448.235 758'/>
<text class='muted middle' x='448.235' y='771' font-size='12'>11:00</text>
<path class='tick' d='M535.294 753L535.294 758'/>
<text class='muted middle' x='535.294' y='771' font-size='12'>12:00</text>
<path class='tick' d='M622.353 753L622.353 758'/>
<text class='muted middle' x='622.353' y='771' font-size='12'>13:00</text>
<path class='tick' d='M709.412 753L709.412 758'/>
<text class='muted middle' x='709.412' y='771' font-size='12'>14:00</text>
<path class='tick' d='M796.471 753L796.471 758'/>
<text class='muted middle' x='796.471' y='771' font-size='12'>15:00</text>
<path class='tick' d='M840 753L840 758'/>
<text class='muted middle' x='840' y='771' font-size='12'>15:30</text>
<path class='run-out' d='M468.549 368L468.549 777'/>
<rect class='over' x='378.855' y='777' width='179.387' height='19'></rect>
<text class='white middle bold' x='468.549' y='790.5' font-size='12'>Allowance runs out at 11:14</text>
<rect class='backing' x='400.655' y='347' width='131.435' height='19'></rect>
<text class='ink middle bold' x='466.373' y='360.5' font-size='12'>Cutting kerbs: 128%</text>
<rect class='backing' x='639.745' y='658.741' width='117.568' height='19'></rect>
<text class='ink middle bold' x='698.529' y='672.241' font-size='12'>Compacting: 51%</text>
<rect class='backing' x='219.286' y='703.317' width='109.662' height='19'></rect>
<text class='ink middle bold' x='274.118' y='716.817' font-size='12'>Setting out: 21%</text>
<text class='ink start' x='44' y='823' font-size='14'>Cutting kerbs takes 20 min, and outweighs 8 h 10 min of quieter tasks.</text>
<text class='ink start' x='44' y='843' font-size='14'>Best to silence for this crew: Disc cutter (dose without it: 89%).</text>
<rect class='key' x='880' y='346.265' width='55.471' height='55.471'></rect>
<text class='ink start bold' x='945.471' y='370' font-size='12'>This area is 50% of a day’s allowance</text>
<text class='muted start' x='945.471' y='387' font-size='12'>in this crew’s plot</text>
<path class='grid' d='M880 420L1236 420'/>
<text class='muted start' x='880' y='436' font-size='12'>07:00</text>
<text class='ink start' x='922' y='436' font-size='12'>Setting out</text>
<text class='muted end' x='1189.915' y='436' font-size='12'>4 h</text>
<text class='ink end bold' x='1236' y='436' font-size='12'>21%</text>
<path class='grid' d='M880 444L1236 444'/>
<text class='muted start' x='880' y='460' font-size='12'>11:00</text>
<text class='ink start' x='922' y='460' font-size='12'>Cutting kerbs</text>
<text class='muted end' x='1189.915' y='460' font-size='12'>20 min</text>
<text class='ink end bold' x='1236' y='460' font-size='12'>128%</text>
<path class='grid' d='M880 468L1236 468'/>
<text class='muted start' x='880' y='484' font-size='12'>11:20</text>
<text class='ink start' x='922' y='484' font-size='12'>Bedding</text>
<text class='muted end' x='1189.915' y='484' font-size='12'>40 min</text>
<text class='ink end bold' x='1236' y='484' font-size='12'>3%</text>
<path class='grid' d='M880 492L1236 492'/>
<text class='muted start' x='880' y='508' font-size='12'>12:00</text>
<text class='ink start' x='922' y='508' font-size='12'>Lunch</text>
<text class='muted end' x='1189.915' y='508' font-size='12'>30 min</text>
<text class='ink end bold' x='1236' y='508' font-size='12'>&lt;1%</text>
<path class='grid' d='M880 516L1236 516'/>
<text class='muted start' x='880' y='532' font-size='12'>12:30</text>
<text class='ink start' x='922' y='532' font-size='12'>Laying kerbs</text>
<text class='muted end' x='1189.915' y='532' font-size='12'>1 h</text>
<text class='ink end bold' x='1236' y='532' font-size='12'>5%</text>
<path class='grid' d='M880 540L1236 540'/>
<text class='muted start' x='880' y='556' font-size='12'>13:30</text>
<text class='ink start' x='922' y='556' font-size='12'>Compacting</text>
<text class='muted end' x='1189.915' y='556' font-size='12'>45 min</text>
<text class='ink end bold' x='1236' y='556' font-size='12'>51%</text>
<path class='grid' d='M880 564L1236 564'/>
<text class='muted start' x='880' y='580' font-size='12'>14:15</text>
<text class='ink start' x='922' y='580' font-size='12'>Pointing</text>
<text class='muted end' x='1189.915' y='580' font-size='12'>1 h 15 min</text>
<text class='ink end bold' x='1236' y='580' font-size='12'>7%</text>
</g>
<g>
<rect class='card' x='24' y='884' width='1232' height='531'></rect>
<text class='ink start bold' x='44' y='920' font-size='19'>Joiners</text>
<text class='ink start' x='44' y='942' font-size='14'>Dose: 55%.</text>
<rect class='within' x='1086' y='902' width='150' height='28'></rect>
<text class='white middle bold' x='1161' y='920' font-size='12'>Within the limit</text>
<path class='grid' d='M100 1204L840 1204'/>
<text class='muted end bold' x='92' y='1208' font-size='12'>85 dB</text>
<path class='grid' d='M100 1114L840 1114'/>
<text class='muted end' x='92' y='1118' font-size='12'>88 dB</text>
<rect class='block' x='100' y='1284.08' width='174.118' height='9.92'><title>07:00-09:00 Marking up, in Workshop
Generator: 74 dB
Background: 70 dB
Together: 75.5 dB
Dose: 3%</title></rect>
<rect class='block' x='274.118' y='998.198' width='58.039' height='295.802'><title>09:00-09:40 Ripping boards, in Workshop
Generator: 74 dB
Bench saw: 90 dB
Background: 70 dB
Together: 90.1 dB
Dose: 27%</title></rect>
<rect class='block' x='332.157' y='1284.08' width='123.333' height='9.92'><title>09:40-11:05 Building shutters, in Workshop
Generator: 74 dB
Background: 70 dB
Together: 75.5 dB
Dose: 2%</title></rect>
<rect class='block' x='455.49' y='1212.543' width='21.765' height='81.457'><title>11:05-11:20 Building shutters, in Workshop
Disc cutter: 84 dB
Generator: 74 dB
Background: 70 dB
Together: 84.6 dB
Dose: 3%</title></rect>
<rect class='saved' x='455.49' y='1212.543' width='21.765' height='71.537'><title>11:05-11:20 Building shutters, in Workshop
Disc cutter: 84 dB
Generator: 74 dB
Background: 70 dB
Together: 84.6 dB
Dose: 3%</title></rect>
<rect class='block' x='477.255' y='1284.08' width='58.039' height='9.92'><title>11:20-12:00 Building shutters, in Workshop
Generator: 74 dB
Background: 70 dB
Together: 75.5 dB
Dose: 1%</title></rect>
<rect class='block' x='535.294' y='1293.912' width='43.529' height='0.088'><title>12:00-12:30 Lunch, in Cabin
Background: 55 dB
Together: 55.0 dB
Dose: &lt;1%</title></rect>
<rect class='block' x='578.824' y='1284.08' width='87.059' height='9.92'><title>12:30-13:30 Door frames, in Workshop
Generator: 74 dB
Background: 70 dB
Together: 75.5 dB
Dose: 1%</title></rect>
<rect class='block' x='665.882' y='1266.16' width='43.529' height='27.84'><title>13:30-14:00 Door frames, in Workshop
Generator: 74 dB
Plate compactor: 78 dB
Background: 70 dB
Together: 79.9 dB
Dose: 2%</title></rect>
<rect class='block' x='709.412' y='980.104' width='21.765' height='313.896'><title>14:00-14:15 Door frames, in Workshop
Generator: 74 dB
Plate compactor: 78 dB
Bench saw: 90 dB
Background: 70 dB
Together: 90.4 dB
Dose: 11%</title></rect>
<rect class='block' x='731.176' y='998.198' width='7.255' height='295.802'><title>14:15-14:20 Door frames, in Workshop
Generator: 74 dB
Bench saw: 90 dB
Background: 70 dB
Together: 90.1 dB
Dose: 3%</title></rect>
<rect class='block' x='738.431' y='1284.08' width='101.569' height='9.92'><title>14:20-15:30 Door frames, in Workshop
Generator: 74 dB
Background: 70 dB
Together: 75.5 dB
Dose: 2%</title></rect>
<path class='limit' d='M100 1204L840 1204'/>
<rect class='task' x='100' y='1297' width='174.118' height='22'><title>Marking up</title></rect>
<text class='ink middle' x='187.059' y='1312' font-size='12'>Marking up</text>
<rect class='task' x='274.118' y='1297' width='58.039' height='22'><title>Ripping boards</title></rect>
<text class='ink middle' x='303.137' y='1312' font-size='12'>Rippin…</text>
<rect class='task' x='332.157' y='1297' width='203.137' height='22'><title>Building shutters</title></rect>
<text class='ink middle' x='433.725' y='1312' font-size='12'>Building shutters</text>
<rect class='task' x='535.294' y='1297' width='43.529' height='22'><title>Lunch</title></rect>
<text class='ink middle' x='557.059' y='1312' font-size='12'>Lunch</text>
<rect class='task' x='578.824' y='1297' width='261.176' height='22'><title>Door frames</title></rect>
<text class='ink middle' x='709.412' y='1312' font-size='12'>Door frames</text>
<path class='tick' d='M100 1319L100 1324'/>
<text class='muted middle' x='100' y='1337' font-size='12'>07:00</text>
<path class='tick' d='M187.059 1319L187.059 1324'/>
<text class='muted middle' x='187.059' y='1337' font-size='12'>08:00</text>
<path class='tick' d='M274.118 1319L274.118 1324'/>
<text class='muted middle' x='274.118' y='1337' font-size='12'>09:00</text>
<path class='tick' d='M361.176 1319L361.176 1324'/>
<text class='muted middle' x='361.176' y='1337' font-size='12'>10:00</text>
<path class='tick' d='M448.235 1319L448.235 1324'/>
<text class='muted middle' x='448.235' y='1337' font-size='12'>11:00</text>
<path class='tick' d='M535.294 1319L535.294 1324'/>
<text class='muted middle' x='535.294' y='1337' font-size='12'>12:00</text>
<path class='tick' d='M622.353 1319L622.353 1324'/>
<text class='muted middle' x='622.353' y='1337' font-size='12'>13:00</text>
<path class='tick' d='M709.412 1319L709.412 1324'/>
<text class='muted middle' x='709.412' y='1337' font-size='12'>14:00</text>
<path class='tick' d='M796.471 1319L796.471 1324'/>
<text class='muted middle' x='796.471' y='1337' font-size='12'>15:00</text>
<path class='tick' d='M840 1319L840 1324'/>
<text class='muted middle' x='840' y='1337' font-size='12'>15:30</text>
<rect class='backing' x='235.735' y='977.198' width='134.805' height='19'></rect>
<text class='ink middle bold' x='303.137' y='990.698' font-size='12'>Ripping boards: 27%</text>
<rect class='backing' x='661.251' y='959.104' width='118.086' height='19'></rect>
<text class='ink middle bold' x='720.294' y='972.604' font-size='12'>Door frames: 19%</text>
<rect class='backing' x='396.767' y='1191.543' width='139.211' height='19'></rect>
<text class='ink middle bold' x='466.373' y='1205.043' font-size='12'>Building shutters: 6%</text>
<rect class='backing' x='134.625' y='1263.08' width='104.867' height='19'></rect>
<text class='ink middle bold' x='187.059' y='1276.58' font-size='12'>Marking up: 3%</text>
<text class='ink start' x='44' y='1370' font-size='14'>Ripping boards takes 40 min, and outweighs 4 h 50 min of quieter tasks.</text>
<text class='ink start' x='44' y='1390' font-size='14'>Best to silence for this crew: Bench saw (dose without it: 15%).</text>
<rect class='key' x='880' y='958.008' width='55.983' height='55.983'></rect>
<text class='ink start bold' x='945.983' y='982' font-size='12'>This area is 5% of a day’s allowance</text>
<text class='muted start' x='945.983' y='999' font-size='12'>in this crew’s plot</text>
<path class='grid' d='M880 1032L1236 1032'/>
<text class='muted start' x='880' y='1048' font-size='12'>07:00</text>
<text class='ink start' x='922' y='1048' font-size='12'>Marking up</text>
<text class='muted end' x='1197.173' y='1048' font-size='12'>2 h</text>
<text class='ink end bold' x='1236' y='1048' font-size='12'>3%</text>
<path class='grid' d='M880 1056L1236 1056'/>
<text class='muted start' x='880' y='1072' font-size='12'>09:00</text>
<text class='ink start' x='922' y='1072' font-size='12'>Ripping boards</text>
<text class='muted end' x='1197.173' y='1072' font-size='12'>40 min</text>
<text class='ink end bold' x='1236' y='1072' font-size='12'>27%</text>
<path class='grid' d='M880 1080L1236 1080'/>
<text class='muted start' x='880' y='1096' font-size='12'>09:40</text>
<text class='ink start' x='922' y='1096' font-size='12'>Building shutters</text>
<text class='muted end' x='1197.173' y='1096' font-size='12'>2 h 20 min</text>
<text class='ink end bold' x='1236' y='1096' font-size='12'>6%</text>
<path class='grid' d='M880 1104L1236 1104'/>
<text class='muted start' x='880' y='1120' font-size='12'>12:00</text>
<text class='ink start' x='922' y='1120' font-size='12'>Lunch</text>
<text class='muted end' x='1197.173' y='1120' font-size='12'>30 min</text>
<text class='ink end bold' x='1236' y='1120' font-size='12'>&lt;1%</text>
<path class='grid' d='M880 1128L1236 1128'/>
<text class='muted start' x='880' y='1144' font-size='12'>12:30</text>
<text class='ink start' x='922' y='1144' font-size='12'>Door frames</text>
<text class='muted end' x='1197.173' y='1144' font-size='12'>3 h</text>
<text class='ink end bold' x='1236' y='1144' font-size='12'>19%</text>
</g>
<g>
<rect class='card' x='24' y='1431' width='1232' height='597'></rect>
<text class='ink start bold' x='44' y='1467' font-size='19'>Electricians</text>
<text class='ink start' x='44' y='1489' font-size='14'>Dose: at least 94%.</text>
<rect class='unknown' x='1086' y='1449' width='150' height='28'></rect>
<text class='white middle bold' x='1161' y='1467' font-size='12'>Not fully measured</text>
<path class='grid' d='M100 1842.328L840 1842.328'/>
<text class='muted end bold' x='92' y='1846.328' font-size='12'>85 dB</text>
<path class='grid' d='M100 1797.655L840 1797.655'/>
<text class='muted end' x='92' y='1801.655' font-size='12'>88 dB</text>
<path class='grid' d='M100 1708.311L840 1708.311'/>
<text class='muted end' x='92' y='1712.311' font-size='12'>91 dB</text>
<path class='grid' d='M100 1529.621L840 1529.621'/>
<text class='muted end' x='92' y='1533.621' font-size='12'>94 dB</text>
<rect class='block' x='100' y='1884.431' width='130.588' height='2.569'><title>07:00-08:30 First fix, in Basement
Generator: 72 dB
Background: 64 dB
Together: 72.6 dB
Dose: 1%</title></rect>
<rect class='block' x='230.588' y='1527' width='29.02' height='360'><title>08:30-08:50 Drilling, in Basement
Generator: 72 dB
Hammer drill: 94 dB
Background: 64 dB
Together: 94.0 dB
Dose: 34%</title></rect>
<rect class='block' x='259.608' y='1884.431' width='101.569' height='2.569'><title>08:50-10:00 Pulling cable, in Basement
Generator: 72 dB
Background: 64 dB
Together: 72.6 dB
Dose: 1%</title></rect>
<rect class='block' x='361.176' y='1884.431' width='87.059' height='2.569'><title>10:00-11:00 Pulling cable, in Basement
Generator: 72 dB
Sump pump: unmeasured
Background: 64 dB
Together: at least 72.6 dB
Dose: unknown</title></rect>
<rect class='block' x='448.235' y='1884.431' width='87.059' height='2.569'><title>11:00-12:00 Pulling cable, in Basement
Generator: 72 dB
Background: 64 dB
Together: 72.6 dB
Dose: 1%</title></rect>
<rect class='block' x='535.294' y='1886.956' width='43.529' height='0.044'><title>12:00-12:30 Lunch, in Cabin
Background: 55 dB
Together: 55.0 dB
Dose: &lt;1%</title></rect>
<rect class='block' x='578.824' y='1868.38' width='87.059' height='18.62'><title>12:30-13:30 Yard lighting, in Yard
Generator: 81 dB
Background: 68 dB
Together: 81.2 dB
Dose: 5%</title></rect>
<rect class='block' x='665.882' y='1643.019' width='65.294' height='243.981'><title>13:30-14:15 Yard lighting, in Yard
Generator: 81 dB
Plate compactor: 92 dB
Background: 68 dB
Together: 92.3 dB
Dose: 51%</title></rect>
<rect class='block' x='731.176' y='1868.38' width='21.765' height='18.62'><title>14:15-14:30 Yard lighting, in Yard
Generator: 81 dB
Background: 68 dB
Together: 81.2 dB
Dose: 1%</title></rect>
<rect class='block' x='752.941' y='1887' width='87.059' height='0'><title>14:30-15:30 Place not given</title></rect>
<rect class='unmeasured' x='361.176' y='1527' width='87.059' height='360'><title>10:00-11:00 Pulling cable, in Basement
Generator: 72 dB
Sump pump: unmeasured
Background: 64 dB
Together: at least 72.6 dB
Dose: unknown</title></rect>
<rect class='unmeasured' x='752.941' y='1527' width='87.059' height='360'><title>14:30-15:30 Place not given</title></rect>
<path class='limit' d='M100 1842.328L840 1842.328'/>
<rect class='task' x='100' y='1890' width='130.588' height='22'><title>First fix</title></rect>
<text class='ink middle' x='165.294' y='1905' font-size='12'>First fix</text>
<rect class='task' x='230.588' y='1890' width='29.02' height='22'><title>Drilling</title></rect>
<rect class='task' x='259.608' y='1890' width='275.686' height='22'><title>Pulling cable</title></rect>
<text class='ink middle' x='397.451' y='1905' font-size='12'>Pulling cable</text>
<rect class='task' x='535.294' y='1890' width='43.529' height='22'><title>Lunch</title></rect>
<text class='ink middle' x='557.059' y='1905' font-size='12'>Lunch</text>
<rect class='task' x='578.824' y='1890' width='174.118' height='22'><title>Yard lighting</title></rect>
<text class='ink middle' x='665.882' y='1905' font-size='12'>Yard lighting</text>
<rect class='task' x='752.941' y='1890' width='87.059' height='22'><title>Place not given</title></rect>
<text class='ink middle' x='796.471' y='1905' font-size='12'>Place not gi…</text>
<path class='tick' d='M100 1912L100 1917'/>
<text class='muted middle' x='100' y='1930' font-size='12'>07:00</text>
<path class='tick' d='M187.059 1912L187.059 1917'/>
<text class='muted middle' x='187.059' y='1930' font-size='12'>08:00</text>
<path class='tick' d='M274.118 1912L274.118 1917'/>
<text class='muted middle' x='274.118' y='1930' font-size='12'>09:00</text>
<path class='tick' d='M361.176 1912L361.176 1917'/>
<text class='muted middle' x='361.176' y='1930' font-size='12'>10:00</text>
<path class='tick' d='M448.235 1912L448.235 1917'/>
<text class='muted middle' x='448.235' y='1930' font-size='12'>11:00</text>
<path class='tick' d='M535.294 1912L535.294 1917'/>
<text class='muted middle' x='535.294' y='1930' font-size='12'>12:00</text>
<path class='tick' d='M622.353 1912L622.353 1917'/>
<text class='muted middle' x='622.353' y='1930' font-size='12'>13:00</text>
<path class='tick' d='M709.412 1912L709.412 1917'/>
<text class='muted middle' x='709.412' y='1930' font-size='12'>14:00</text>
<path class='tick' d='M796.471 1912L796.471 1917'/>
<text class='muted middle' x='796.471' y='1930' font-size='12'>15:00</text>
<path class='tick' d='M840 1912L840 1917'/>
<text class='muted middle' x='840' y='1930' font-size='12'>15:30</text>
<rect class='backing' x='638.125' y='1622.019' width='120.808' height='19'></rect>
<text class='ink middle bold' x='698.529' y='1635.519' font-size='12'>Yard lighting: 58%</text>
<rect class='backing' x='201.153' y='1506' width='87.89' height='19'></rect>
<text class='ink middle bold' x='245.098' y='1519.5' font-size='12'>Drilling: 34%</text>
<text class='ink start' x='44' y='1963' font-size='14'>Unmeasured for 2 h: Sump pump in Basement; where the crew is 14:30-15:30.</text>
<text class='ink start' x='44' y='1983' font-size='14'>Drilling takes 20 min, and outweighs 2 h of quieter tasks.</text>
<text class='ink start' x='44' y='2003' font-size='14'>Best to silence for this crew: Plate compactor (dose without it: at least 47%).</text>
<rect class='key' x='880' y='1505.11' width='55.779' height='55.779'></rect>
<text class='ink start bold' x='945.779' y='1529' font-size='12'>This area is 10% of a day’s allowance</text>
<text class='muted start' x='945.779' y='1546' font-size='12'>in this crew’s plot</text>
<path class='grid' d='M880 1579L1236 1579'/>
<text class='muted start' x='880' y='1595' font-size='12'>07:00</text>
<text class='ink start' x='922' y='1595' font-size='12'>First fix</text>
<text class='muted end' x='1155.96' y='1595' font-size='12'>1 h 30 min</text>
<text class='ink end bold' x='1236' y='1595' font-size='12'>1%</text>
<path class='grid' d='M880 1603L1236 1603'/>
<text class='muted start' x='880' y='1619' font-size='12'>08:30</text>
<text class='ink start' x='922' y='1619' font-size='12'>Drilling</text>
<text class='muted end' x='1155.96' y='1619' font-size='12'>20 min</text>
<text class='ink end bold' x='1236' y='1619' font-size='12'>34%</text>
<path class='grid' d='M880 1627L1236 1627'/>
<text class='muted start' x='880' y='1643' font-size='12'>08:50</text>
<text class='ink start' x='922' y='1643' font-size='12'>Pulling cable</text>
<text class='muted end' x='1155.96' y='1643' font-size='12'>3 h 10 min</text>
<text class='unknown end bold' x='1236' y='1643' font-size='12'>at least 2%</text>
<path class='grid' d='M880 1651L1236 1651'/>
<text class='muted start' x='880' y='1667' font-size='12'>12:00</text>
<text class='ink start' x='922' y='1667' font-size='12'>Lunch</text>
<text class='muted end' x='1155.96' y='1667' font-size='12'>30 min</text>
<text class='ink end bold' x='1236' y='1667' font-size='12'>&lt;1%</text>
<path class='grid' d='M880 1675L1236 1675'/>
<text class='muted start' x='880' y='1691' font-size='12'>12:30</text>
<text class='ink start' x='922' y='1691' font-size='12'>Yard lighting</text>
<text class='muted end' x='1155.96' y='1691' font-size='12'>2 h</text>
<text class='ink end bold' x='1236' y='1691' font-size='12'>58%</text>
<path class='grid' d='M880 1699L1236 1699'/>
<text class='muted start' x='880' y='1715' font-size='12'>14:30</text>
<text class='ink start' x='922' y='1715' font-size='12'>Place not given</text>
<text class='muted end' x='1155.96' y='1715' font-size='12'>1 h</text>
<text class='unknown end bold' x='1236' y='1715' font-size='12'>unknown</text>
</g>
</svg>

#!/usr/bin/env python3
# Runs the built program, and reads its charts with an independent XML parser.
import os
import random
import subprocess
from xml.etree import ElementTree

SVG = "{http://www.w3.org/2000/svg}"


def run(site, *options):
    with open("site.txt", "w", encoding="utf-8") as file:
        file.write(site)
    return subprocess.run([os.environ["PROGRAM"], "site.txt", *options], capture_output=True)


def chart(site):
    result = run(site, "-o", "chart.svg")
    assert (result.returncode, result.stdout, result.stderr) == (0, b"", b""), result
    return ElementTree.parse("chart.svg").getroot()


def span(start, minutes):
    return "-".join(f"{time // 60 % 24:02}:{time % 60:02}" for time in (start, start + minutes))


def large_site(machines, crews, areas=20):
    draw = random.Random(1).randrange
    lines = ["limit 85 dB for 8 h", "exchange 3 dB"]
    for area in range(areas):
        lines += [f"area Area {area}", f"background {draw(55, 75)} dB"]
    for machine in range(machines):
        lines += [f"machine Machine {machine}", "not heard elsewhere"]
        lines += [f"runs {span(draw(1440), draw(5, 120))}" for _ in range(3)]
        lines += [f"{draw(65, 100)} dB in Area {(machine + step) % areas}" for step in range(3)]
    for protector in range(5):
        lines += [f"protector Protector {protector}", f"cuts {25 - 5 * protector} dB"]
    for crew in range(crews):
        start = draw(24) * 60
        lines += [f"crew Crew {crew}", f"shift {span(start, 720)}"]
        lines += [f"{span(start + 60 * hour, 60)} in Area {draw(areas)}" for hour in range(12)]
        if crew % 2:
            lines += [f"wears Protector {crew % 5} during {span(start + 25, 200)}"]
    return "\n".join(lines)


def one_machine(level):
    return f"""
        limit 85 dB for 8 h
        exchange 3 dB
        area Yard
          background 0 dB
        machine Säge <1> & "co"
          runs 00:00-24:00
          {level} dB in Yard
        crew All day
          shift 00:00-24:00
          00:00-24:00 in Yard
    """


def texts(root):
    return [text.text for text in root.iter(SVG + "text")]


shown = texts(chart(one_machine(88)))
assert "Allowance runs out at 04:00" in shown, shown
assert 'Silence first: Säge <1> & "co"' in shown, shown

# The loudest day that can be counted is 3 allowances, doubled 32 times.
assert f"{300 * 2**32:,}%" in texts(chart(one_machine(181)))
refused = run(one_machine(181.01))
assert (refused.returncode, refused.stdout) == (1, b"") and b"line 4" in refused.stderr, refused

# However the site file reaches the program, and by whatever name, --out is never saved over it.
chart(one_machine(88))
os.symlink("site.txt", "link.txt")
os.link("site.txt", "twin.txt")
readers = [
    '"$PROGRAM" site.txt',
    '"$PROGRAM" link.txt',
    '"$PROGRAM" - < site.txt',
    '"$PROGRAM" /dev/stdin < site.txt',
    'cat site.txt | "$PROGRAM" -',
    'cat site.txt | "$PROGRAM" /dev/stdin',
    '"$PROGRAM" <(cat site.txt)',
]
for reader in readers:
    for out in ["site.txt", "./site.txt", "link.txt", "twin.txt", "chart.svg"]:
        result = subprocess.run(["bash", "-c", f"{reader} -o {out}"], capture_output=True)
        assert result.returncode == (0 if out == "chart.svg" else 2), result
        with open("site.txt", encoding="utf-8") as file:
            assert file.read() == one_machine(88), result

# The longest plan has every other quarter hour of a whole day, and a saw that runs every other
# minute fills them all. Each plan's line is accepted, and keeps its promise.
minutes = ", ".join(span(start, 1) for start in range(0, 1440, 2))
quarters = ", ".join(span(start, 15) for start in range(0, 1440, 30))
for runs, times in [(quarters, quarters), (minutes, "00:00-24:00")]:
    stuttering = one_machine(94).replace("runs 00:00-24:00", f"runs {runs}")
    stuttering = "protector Muffs\ncuts 12 dB\n" + stuttering
    plan = f"Plan: wears Muffs during {times} (dose with it: 75%)."
    assert plan in " ".join(texts(chart(stuttering)))

    # A crew's own line may still go by the minute.
    for worn in {times, runs}:
        shown = texts(chart(f"{stuttering}wears Muffs during {worn}"))
        assert "Dose: 75%." in shown and "Within the limit only if protected" in shown, shown

crew_cards = chart(large_site(machines=200, crews=40)).findall(SVG + "g")[1:]
assert len(crew_cards) == 40
for card in crew_cards:
    width = sum(float(block.get("width")) for block in card.findall(SVG + "rect[@class='block']"))
    assert abs(width - 740) < 0.5, width

#!/usr/bin/env python3
# Runs the built program on a code that's larger than any city's, and checks every cell and every
# line of the report and the worklist against dates that are kept here as the history is made up.
import csv, datetime, itertools, os, random, subprocess

CHAPTERS, PER_CHAPTER, ORDINANCES, COLUMNS = 1000, 50, 10_000, 25
AS_OF = datetime.date(2027, 1, 7)
EARLIER = datetime.date(1985, 1, 7)  # On this day, about half of the rows are pending.
TEXT = "No person shall keep more than {} hens, or any rooster, within the city limits. " * 5
rng = random.Random(1)


def number(chapter, position):
    return f"{chapter}.{position}"


def years_since(day):
    return AS_OF.year - day.year - ((AS_OF.month, AS_OF.day) < (day.month, day.day))


today = datetime.date(1940, 1, 1)
dates = [[today] * PER_CHAPTER for _ in range(CHAPTERS)]
earlier_dates = [[today] * PER_CHAPTER for _ in range(CHAPTERS)]
rows = [
    [today, 0, number(chapter, position), "enact", "", "", ""]
    for chapter in range(CHAPTERS)
    for position in range(PER_CHAPTER)
]
for ordinance in range(1, ORDINANCES):
    today += datetime.timedelta(days=rng.randrange(7))
    chapter = rng.randrange(CHAPTERS)
    for position in rng.sample(range(PER_CHAPTER), 15):
        old = TEXT.replace("{}", "4")
        action, new, counts = rng.choice([
            ("amend", TEXT.replace("{}", "6"), True),
            ("amend", old.upper().replace(",", " ;"), False),
            ("correct", old.replace("hens", "hems"), False),
        ])
        rows.append([today, ordinance, number(chapter, position), action, "", old, new])
        if counts:
            dates[chapter][position] = today
            if today <= EARLIER:
                earlier_dates[chapter][position] = today

    if ordinance % 10 == 0:  # This chapter and another trade all their numbers.
        other = rng.randrange(CHAPTERS)
        for source, target in {(chapter, other), (other, chapter)}:
            for position in range(PER_CHAPTER):
                move = [number(source, position), "renumber", number(target, position)]
                rows.append([today, ordinance, *move, "", ""])
        for known in (dates, earlier_dates):
            known[chapter], known[other] = known[other], known[chapter]

# A recodification repeals every section and enacts it again, and rewords one in ten.
today += datetime.timedelta(days=1)
for chapter, position in itertools.product(range(CHAPTERS), range(PER_CHAPTER)):
    section = number(chapter, position)
    old = TEXT.replace("{}", str(chapter * PER_CHAPTER + position))
    is_reworded = rng.randrange(10) == 0
    new = old.replace("shall", "may") if is_reworded else old.upper()
    rows.append([today, ORDINANCES, section, "repeal", "", old, ""])
    rows.append([today, ORDINANCES, section, "enact", "", "", new])
    if is_reworded:
        dates[chapter][position] = today
        earlier_dates[chapter][position] = None

rng.shuffle(rows)
with open("history.csv", "w", newline="") as file:
    header = "date ordinance section action new_section old_text new_text".split()
    csv.writer(file).writerows([header] + rows)
with open("sections.csv", "w") as file:
    file.write("chapter,section\n")
    for chapter, position in itertools.product(range(CHAPTERS), range(PER_CHAPTER)):
        file.write(f"{chapter:03},{number(chapter, position)}\n")


def output_of(options, as_of=AS_OF, stderr=""):
    common = f"sections.csv history.csv --as-of {as_of} --columns {COLUMNS}"
    command = [os.environ["PROGRAM"], *common.split(), *options.split()]
    run = subprocess.run(command, capture_output=True, text=True)
    assert (run.returncode, run.stderr) == (0, stderr), run.stderr
    return run.stdout


report = output_of(f"-o map.ppm --oldest {PER_CHAPTER} --ancient 90")
for chapter, block in zip(range(CHAPTERS), report.split("\n\n")[1:], strict=True):
    listed = [line.split() for line in block.splitlines()[1:]]
    oldest_first = sorted(enumerate(dates[chapter]), key=lambda pair: pair[1])
    assert [(words[0], int(words[1]), words[3]) for words in listed] == [
        (number(chapter, position), years_since(day), str(day)) for position, day in oldest_first
    ], block

with open("map.ppm", "rb") as file:
    magic, size, depth, pixels = file.read().split(b"\n", 3)
width, height = map(int, size.split())
assert (magic, depth, len(pixels)) == (b"P6", b"255", width * height * 3)

# The top left corner of the first cell, and the distances to the next cell and the next chapter.
LEFT, TOP, PITCH, CHAPTER_PITCH = 72, 150, 32, 72
colors = {}
for chapter, position in itertools.product(range(CHAPTERS), range(PER_CHAPTER)):
    row, column = divmod(position, COLUMNS)
    at = ((TOP + chapter * CHAPTER_PITCH + row * PITCH) * width + LEFT + column * PITCH) * 3
    color = pixels[at:at + 3]
    assert colors.setdefault(years_since(dates[chapter][position]), color) == color

brightness = [sum(colors[age]) for age in sorted(colors)]
assert len(brightness) > 50 and all(a > b for a, b in itertools.pairwise(brightness))

# The worklist has every section, and points to a cell of its age's color.
worklist = list(csv.DictReader(output_of("--worklist 0").splitlines()))
places = itertools.product(range(CHAPTERS), range(PER_CHAPTER))
oldest_first = sorted(places, key=lambda place: dates[place[0]][place[1]])
for item, (chapter, position) in zip(worklist, oldest_first, strict=True):
    day = dates[chapter][position]
    assert (item["section"], item["date"]) == (number(chapter, position), str(day)), item
    row, column = int(item["row"]) - 1, int(item["column"]) - 1
    assert row * COLUMNS + column == position and int(item["years"]) == years_since(day), item
    at = ((TOP + chapter * CHAPTER_PITCH + row * PITCH) * width + LEFT + column * PITCH) * 3
    assert pixels[at:at + 3] == colors[years_since(day)], item

# The busiest section's trace cites the rows that it shows, and agrees with the worklist.
item = max(worklist, key=lambda item: int(item["later_ordinances"]))
title, *trace = output_of(f"--trace {item['section']}").splitlines()
assert title == f"{item['section']}: {item['years']} years as of {AS_OF}", title
for line in trace:
    words = line[2:].split()
    assert words[:3] == [str(cell) for cell in rows[int(words[-1]) - 2][:3]], line
[starred] = [at for at, line in enumerate(trace) if line.startswith("*")]
assert trace[starred].split()[1:3] == [item["date"], item["ordinance"]], trace
ordinances = {line[2:].split()[1] for line in trace[starred:]}
assert len(ordinances) - 1 == int(item["later_ordinances"]), trace

# Pending rows date no section, and get one warning.
pending = [line for line, row in enumerate(rows, 2) if row[0] > EARLIER]
warning = (
    f"staleness: warning: the history has {len(pending)} pending rows, dated after the as-of date, "
    f"starting at line {pending[0]}\n"
)
worklist = csv.DictReader(output_of("--worklist 0", EARLIER, warning).splitlines())
assert {item["section"]: item["date"] for item in worklist} == {
    number(chapter, position): str(earlier_dates[chapter][position] or "")
    for chapter, position in itertools.product(range(CHAPTERS), range(PER_CHAPTER))
}

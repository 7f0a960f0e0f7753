#!/usr/bin/env python3
"""Sends a made-up directory through an imitation spreadsheet in each language, and checks that the
built program, $PROGRAM, recovers just the edits. The imitation shares no code with the program.
ROWS sets the size. The default is some ten times the number of pharmacies in Switzerland."""
import csv
import os
import random
import re
import subprocess
from decimal import ROUND_HALF_UP, Context, Decimal

ROWS = int(os.environ.get("ROWS", 20_000))
HEADER = ["id", "gln", "name", "Straße", "house", "city", "phone", "latitude", "since"]
CITIES = ["Zürich", "Genève", "Bern", "Neuchâtel", "Lugano", "Delémont"]

# Month names, day and month, month and year, decimal mark, and the code page that UTF-8 is read in.
SPREADSHEETS = {
    "de": ("Jan Feb Mär Apr Mai Jun Jul Aug Sep Okt Nov Dez", "{}. {}", "{} {}", ".", "cp1252"),
    "fr": ("janv févr mars avr mai juin juil août sept oct nov déc", "{}-{}", "{}-{}", ",", "mac_roman"),
    "it": ("gen feb mar apr mag giu lug ago set ott nov dic", "{}.{}", "{}.{}", ".", "cp1252"),
}

rng = random.Random(1)


def pharmacy(number):
    house = rng.randint(1, 27)
    return [
        f"{number:07}",
        f"76010{number:08}",
        f"{rng.choice(['Bären', 'Hôpital', 'Città'])}, \"{number}\"",
        f"Rue {number}",
        rng.choice([f"{house}", f"{house}a", f"{house}-{house + 2}", f"{house}/{rng.randint(1, 9)}"]),
        rng.choice(CITIES),
        f"0{210_000_000 + number}",
        f"{rng.uniform(45, 48):.6f}",
        f"{rng.randint(1950, 2026)}-{rng.randint(1, 12):02}-{rng.randint(1, 28):02}",
    ]


def damage(cell, language):
    names, day_month, month_year, mark, code_page = SPREADSHEETS[language]
    months = names.split()
    if re.fullmatch(r"\d+(\.\d+)?", cell):
        if Decimal(cell) >= 10**11:
            return f"{Context(6, ROUND_HALF_UP).normalize(Decimal(cell)):E}".replace(".", mark)
        return f"{Decimal(cell).normalize():f}".replace(".", mark)
    if found := re.fullmatch(r"(\d{4})-(\d\d)-(\d\d)", cell):
        return ".".join(reversed(found.groups()))
    if found := re.fullmatch(r"(\d+)[-/](\d+)", cell):
        first, second = map(int, found.groups())
        if second <= 12:
            return day_month.format(f"{first:02}", months[second - 1])
        if first <= 12:
            return month_year.format(months[first - 1], second)
    return cell.encode().decode(code_page)


def write(path, rows, separator):
    with open(path, "w", newline="", encoding="utf-8") as file:
        csv.writer(file, delimiter=separator).writerows(rows)


def read(path, separator):
    with open(path, newline="", encoding="utf-8-sig") as file:
        return list(csv.reader(file, delimiter=separator))


def run(expected_code, *arguments):
    command = [os.environ["PROGRAM"], "original.csv", "returned.csv", *arguments]
    code = subprocess.run(command).returncode
    assert code == expected_code, f"{arguments} exited with {code}"


def edit(originals, language):
    """Writes the returned copy, and returns the rows to expect and the number of edits."""
    returned, kept, edits = [], [], 0
    for original in originals:
        row, back = list(original), [damage(cell, language) for cell in original]
        dice = rng.random()
        edits += dice < 0.05
        if dice < 0.01:
            continue
        if dice < 0.03:
            row[3] = back[3] = back[3] + " Süd"
        elif dice < 0.05:
            row[6] = back[6] = str(int(back[6]) + 700_000_000)
        kept.append(row)
        returned.append(back)

    rng.shuffle(returned)
    added = [[damage(cell, language) for cell in row] for row in newcomers]
    write("returned.csv", [[damage(name, language) for name in HEADER]] + returned + added, ";")
    return [HEADER] + kept + added, edits + len(added)


def replay(folder):
    """Returns the original with the changes in edits.csv made."""
    rows, added = dict(enumerate(read("original.csv", ","), start=1)), []
    for change, number, _, _, column, before, after, _ in read(f"{folder}/edits.csv", ";")[1:]:
        before, after = before.removeprefix("'"), after.removeprefix("'")
        if change == "row added":
            added.append(after.split(" | "))
        elif change == "row removed":
            assert rows.pop(int(number)) == before.split(" | ")
        else:
            assert change == "cell edited" and rows[int(number)][HEADER.index(column)] == before
            rows[int(number)][HEADER.index(column)] = after
    return list(rows.values()) + added


def check(folder, expected, edits):
    assert read(f"{folder}/restored.csv", ",") == expected, f"{folder} has the wrong rows"
    assert len(read(f"{folder}/edits.csv", ";")) - 1 == edits, f"{folder} has the wrong edits"
    assert replay(folder) == expected, f"the edits in {folder} don't give its rows"


originals = [pharmacy(number) for number in range(1, ROWS + 1)]
newcomers = [pharmacy(ROWS + number) for number in range(1, 6)]
write("original.csv", [HEADER] + originals, ",")
for language in SPREADSHEETS:
    expected, edits = edit(originals, language)
    run(0, "--out", language)
    check(language, expected, edits)

# Accepting every suggestion mends the typed phones, and the new rows. Their GLNs and latitudes
# get none, and a house gets one if just one original came back as the same text.
header, *lines = read("it/repairs.csv", ";")
write("repairs.csv", [header] + [[line[0], line[2], *line[2:]] for line in lines], ";")
run(0, "--repairs", "repairs.csv", "--out", "repaired")
mended = [[*row[:6], row[6].zfill(10), *row[7:]] for row in expected[1:-5]]
houses = {row[4] for row in expected[1:-5]}
for typed, back in zip(newcomers, expected[-5:]):
    row = [(back if at in (1, 4, 7) else typed)[at] for at in range(len(HEADER))]
    stood_for = [house for house in houses if damage(house, "it") == back[4]]
    if len(stood_for) == 1:
        row[4] = stood_for[0]
    mended.append(row)
check("repaired", [HEADER] + mended, edits)

# By GLN, every row is held. Accepting the suggestions then gives the same result.
run(1, "--key", "gln", "--out", "held")
check("held", [HEADER] + originals, 0)
header, *held = read("held/held.csv", ";")
write("decisions.csv", [header] + [[row[0], row[2] or "new", *row[2:]] for row in held], ";")
run(0, "--key", "gln", "--decisions", "decisions.csv", "--out", "decided")
check("decided", expected, edits)

# With a longer key, each row has two long lists of candidates. It's still listed just once.
run(1, "--key", "gln", "--key", "city", "--out", "long")
check("long", [HEADER] + originals, 0)
assert [row[:3] for row in read("long/held.csv", ";")[1:]] == [row[:3] for row in held]

# Each pharmacy gets the next one's id. All are held, and the suggestions give each its own GLN.
ids = [row[0] for row in originals]
renumbered = [[new_id, *row[1:]] for new_id, row in zip(ids[1:] + ids[:1], originals)]
returned = [[row[0], *(damage(cell, "de") for cell in row[1:])] for row in renumbered]
write("returned.csv", [HEADER] + returned, ";")
run(1, "--out", "renumbered")
check("renumbered", [HEADER] + originals, 0)
header, *held = read("renumbered/held.csv", ";")
write("decisions.csv", [header] + [[row[0], row[2], *row[2:]] for row in held], ";")
run(0, "--decisions", "decisions.csv", "--out", "settled")
check("settled", [HEADER] + renumbered, ROWS)

# The phones are renamed and moved, and one GLN shows fewer digits than the rest of its column.
sent = [[row[0], f"7601009{at:06}", row[2], row[6]] for at, row in enumerate(originals)]
back = [[damage(row[at], "de") for at in (3, 0, 1, 2)] for row in sent]
back[0][2] = "7.601E+12"
write("original.csv", [["id", "gln", "name", "phone"]] + sent, ",")
write("returned.csv", [["Telefon", "id", "gln", "name"]] + back, ";")
run(0, "--out", "moved")
sent[0][1] = "7.601E+12"
assert read("moved/restored.csv", ",") == [["id", "gln", "name", "Telefon"]] + sent

# Every other column of a full-width sheet is renamed, and each is a rival of all the others.
names = [f"{'cn'[at % 2]}{at}" for at in range(16_384)]
write("original.csv", [[f"c{at}" for at in range(len(names))], ["ja"] * len(names)], ",")
write("returned.csv", [names, ["ja"] * len(names)], ";")
run(0, "--out", "wide")
assert [line[0] for line in read("wide/edits.csv", ";")[1:]] == ["column renamed"] * 8192

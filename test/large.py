#!/usr/bin/env python3
# Runs the built program on 75 years of monthly figures for 300 industries, in 8 editions with a
# classification each, and 96 releases. Every edition is a multiple of one true history, so the
# splice has to give that history back.
import csv
import json
import os

from file_server import cut_short, files, run, unsized

INDUSTRIES, EDITIONS, MONTHS = 300, 8, 75 * 12


def label(month):
    return f"{1950 + month // 12}-{month % 12 + 1:02}"


def truth(industry, month):
    return 1000 + industry * 7 + month * 3 + (industry * month) % 11


catalog = {"releases": [], "mappings": []}
for edition in range(EDITIONS):
    scale = 10 if edition == EDITIONS - 1 else edition + 2  # In tenths.
    end = MONTHS - (EDITIONS - 1 - edition) * 100
    for revision in range(12):
        id = f"{edition}-{revision:02}"
        catalog["releases"].append({
            "id": id, "published": f"{2000 + edition}-{revision + 1:02}-01", "edition": f"e{edition}",
            "base_year": 1960 + edition * 8, "classification": f"c{edition}", "frequency": "monthly"})
        files[f"/tables/{id}.csv"] = "industry,period,value\n" + "".join(
            f"{edition}.{industry},{label(month)},{truth(industry, month) * scale / 10:.1f}\n"
            for industry in range(INDUSTRIES) for month in range(end - (24 if revision else 200), end))
    if edition > 0:
        catalog["mappings"].append(
            {"id": f"m{edition}", "published": "2000-01-01", "from": f"c{edition - 1}", "to": f"c{edition}"})
        files[f"/mappings/m{edition}.csv"] = "from,to\n" + "".join(
            f"{edition - 1}.{industry},{edition}.{industry}\n" for industry in range(INDUSTRIES))
files["/catalog.json"] = json.dumps(catalog)

result = run("--as-of", "2025-01-01", "--frequency", "monthly", "--out", "result.csv")
assert result.returncode == 0, result.stderr
with open("result.csv") as file:
    got = [(row["series"], row["period"], row["value"], row["break"]) for row in csv.DictReader(file)]
assert got == [
    (f"{EDITIONS - 1}.{industry}", label(month), str(truth(industry, month)), "")
    for industry in sorted(range(INDUSTRIES), key=str) for month in range(MONTHS)]

# A table that breaks off between two lines would still be valid CSV.
cut_short.add("/tables/0-01.csv")
for has_length in [True, False]:
    if not has_length:
        unsized.add("/tables/0-01.csv")
    result = run("--as-of", "2025-01-01", "--frequency", "monthly", "--out", "cut.csv")
    assert result.returncode == 3 and "release 0-01" in result.stderr, result.stderr
    assert not os.path.exists("cut.csv")

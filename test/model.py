#!/usr/bin/env python3
# Compares the built program's whole output with a slow model's, on random archives.
#
# Here an industry is a set of activities, which the program never sees. It only gets the mappings
# that follow from them.
import collections
import csv
import decimal
import itertools
import json
import random
from fractions import Fraction

from file_server import files, run

ACTIVITIES = "abcde"
CLASSIFICATIONS = 3  # Each has mappings to the next.


def random_archive(rng):
    industries = []
    for _ in range(CLASSIFICATIONS):
        homes = {activity: rng.choice("PQRSTUV") for activity in ACTIVITIES}
        industries.append({code: {a for a in homes if homes[a] == code} for code in sorted(homes.values())})

    def date():
        return f"2020-01-0{rng.randint(1, 9)}"

    def value():
        odd = ["", "suppressed", "0", "-2.5"]
        return rng.choice(odd) if rng.random() < 0.2 else f"{rng.uniform(1, 99):.{rng.randint(0, 3)}f}"

    releases = []
    for edition in range(rng.randint(1, 5)):
        base_year, classification = rng.randint(2000, 2004), rng.randrange(CLASSIFICATIONS)
        for _ in range(rng.randint(1, 3)):
            first = rng.randint(1990, 2002)
            years = range(first, first + rng.randint(1, 7))
            codes = [code for code in industries[classification] if rng.random() < 0.95]
            table = {(code, year): value() for code in codes for year in years}
            if table:
                releases.append(dict(
                    id=f"r{len(releases)}", published=date(), edition=f"e{edition}", base_year=base_year,
                    classification=classification, table=table))
    rng.shuffle(releases)
    return industries, releases, [date() for _ in range(CLASSIFICATIONS - 1)]


def publish(rng, industries, releases, mapping_dates):
    catalog = {"releases": [], "mappings": []}
    for release in releases:
        entry = dict(release, classification=f"c{release['classification']}", frequency="annual")
        rows = "".join(f"{code},{year},{value}\n" for (code, year), value in entry.pop("table").items())
        files[f"/tables/{entry['id']}.csv"] = "industry,period,value\n" + rows
        catalog["releases"].append(entry)
    for index, published in enumerate(mapping_dates):
        a, b = rng.sample([index, index + 1], 2)
        pairs = [(x, y) for x in industries[a] for y in industries[b] if industries[a][x] & industries[b][y]]
        files[f"/mappings/m{index}.csv"] = "from,to\n" + "".join(f"{x},{y}\n" for x, y in pairs)
        catalog["mappings"].append({"id": f"m{index}", "published": published, "from": f"c{a}", "to": f"c{b}"})
    files["/catalog.json"] = json.dumps(catalog)


def add_wrong_mappings(rng, as_of, industries, mapping_dates):
    """Adds mappings that mustn't count: some come too late, and some were replaced by the true one."""
    catalog = json.loads(files["/catalog.json"])
    for index, published in enumerate(mapping_dates):
        wrong = {f"z{index}": f"2020-01-{int(as_of[-2:]) + 1:02}"}
        if published <= as_of:
            wrong |= {f"y{index}": "2019-12-31", f"a{index}": published}
        for id, date in wrong.items():
            a, b = rng.sample([index, index + 1], 2)
            pairs = zip(industries[a], reversed(industries[b]))
            files[f"/mappings/{id}.csv"] = "from,to\n" + "".join(f"{x},{y}\n" for x, y in pairs)
            catalog["mappings"].append({"id": id, "published": date, "from": f"c{a}", "to": f"c{b}"})
    rng.shuffle(catalog["mappings"])
    rng.shuffle(catalog["releases"])
    files["/catalog.json"] = json.dumps(catalog)


def turn_back_to(as_of):
    """Leaves the server with just what it had on the day."""
    catalog = json.loads(files["/catalog.json"])
    for kind, folder in [("releases", "tables"), ("mappings", "mappings")]:
        for entry in [entry for entry in catalog[kind] if entry["published"] > as_of]:
            catalog[kind].remove(entry)
            del files[f"/{folder}/{entry['id']}.csv"]
    files["/catalog.json"] = json.dumps(catalog)


def assert_unchanged(seed, as_of, before):
    after = run("--as-of", as_of)
    assert (after.returncode, after.stdout, after.stderr) == (before.returncode, before.stdout, before.stderr), seed


def shown(number):
    if not isinstance(number, Fraction):
        return ""
    return f"{decimal.Context(prec=15).divide(number.numerator, number.denominator).normalize():f}"


def editions_on(as_of, releases):
    editions = {}
    for release in sorted(releases, key=lambda release: (release["published"], release["id"])):
        if release["published"] <= as_of:
            edition = editions.setdefault(release["edition"], dict(release, cells={}))
            for key, value in release["table"].items():
                edition["cells"][key] = (value, (release["published"], release["id"]))
    return sorted(editions.values(), key=lambda e: (e["base_year"], e["published"], e["id"]), reverse=True)


def years_of(editions):
    years = [year for edition in editions for _, year in edition["cells"]]
    return range(min(years), max(years) + 1)


def has_figures(edition, year):
    return any(value != "" for (_, listed), (value, _) in edition["cells"].items() if listed == year)


def figure(edition, codes, year):
    values = [edition["cells"].get((code, year), [""])[0] for code in codes]
    return "suppressed" if "suppressed" in values else None if "" in values else sum(map(Fraction, values))


def series_rows(series, editions, counterparts):
    placed = {}
    for edition, codes in zip(editions, counterparts):
        if isinstance(codes, str):
            continue
        factors = {}
        for year, newer in placed.items():
            older = figure(edition, codes, year)
            if isinstance(older, Fraction) and newer["value"] is not None and older * newer["value"] > 0:
                factors[year] = newer["value"] / older
        for year in years_of(editions):
            own = figure(edition, codes, year)
            if year not in placed and own is not None:
                at = min((y for y in factors if y > year), default=max(factors, default=None))
                factor = factors[at] if at else Fraction(1)
                placed[year] = dict(
                    edition=edition, codes=codes, own=own, at=at, factor=factor,
                    value=None if own == "suppressed" else own * factor,
                    basis=placed[at]["basis"] if at else edition)

    bases = []
    for year in years_of(editions):
        start = [" & ".join(series), str(year)]
        if year not in placed:
            obstacles = (c for e, c in zip(editions, counterparts) if isinstance(c, str) and has_figures(e, year))
            yield start + ["", next(obstacles, "not_published")] + [""] * 9
            continue
        point = placed[year]
        has_value, cells = point["value"] is not None, point["edition"]["cells"]
        is_break = has_value and len(bases) > 0 and bases[-1] is not point["basis"]
        bases += [point["basis"]] * has_value
        sources = sorted({cells[code, year][1] for code in point["codes"] if (code, year) in cells})
        yield start + [
            shown(point["value"]), "ok" if has_value else "suppressed", "break" if is_break else "",
            point["edition"]["edition"], " & ".join(id for _, id in sources), " & ".join(point["codes"]),
            shown(point["own"]), shown(point["factor"]), str(point["at"] or ""),
            point["basis"]["edition"], str(point["basis"]["base_year"])]


def expected_rows(as_of, industries, releases, mapping_dates):
    editions = editions_on(as_of, releases)
    if not editions:
        return []
    newest = editions[0]["classification"]

    # The edition's industries that have just the group's activities, or the reason that none do.
    def counterpart(group, edition):
        low, high = sorted([newest, edition["classification"]])
        if any(published > as_of for published in mapping_dates[low:high]):
            return "no_mapping"
        wanted = set().union(*(industries[newest][code] for code in group))
        if any(part & wanted and part - wanted for c in industries[low : high + 1] for part in c.values()):
            return "no_counterpart"
        return [code for code, part in industries[edition["classification"]].items() if part <= wanted]

    groups = [g for size in range(1, 6) for g in itertools.combinations(industries[newest], size)]
    all_series = {
        next((g for g in groups if code in g and isinstance(counterpart(g, edition), list)), (code,))
        for code, _ in editions[0]["cells"] for edition in editions}
    return [
        row for series in sorted(all_series)
        for row in series_rows(series, editions, [counterpart(series, edition) for edition in editions])]


seen = collections.Counter()
for seed in range(500):
    rng = random.Random(seed)
    archive = random_archive(rng)
    publish(rng, *archive)
    as_of = f"2020-01-0{rng.randint(3, 9)}"
    expected = expected_rows(as_of, *archive)
    result = run("--as-of", as_of)
    assert result.returncode == (0 if expected else 1), (seed, result.stderr)
    for got, wanted in itertools.zip_longest(list(csv.reader(result.stdout.splitlines()))[1:], expected):
        assert got == wanted, (seed, got, wanted)
        seen.update([got[3], got[4], "linked" * bool(got[10]), "summed" * ("&" in got[7])])

    add_wrong_mappings(rng, as_of, archive[0], archive[2])
    assert_unchanged(seed, as_of, result)
    turn_back_to(as_of)
    assert_unchanged(seed, as_of, result)

# The archives have to reach every kind of row.
for kind in ["ok", "suppressed", "not_published", "no_mapping", "no_counterpart", "break", "linked", "summed"]:
    assert seen[kind] >= 100, (kind, seen)

#!/usr/bin/env python3
# However the mappings tangle the industries, a run takes about as long as with one-to-one mappings.
import json
import random
import resource

from file_server import files, run

INDUSTRIES, EDITIONS = 600, 4
MAX_SLOWDOWN = 15


def cpu_seconds(mappings):
    """Publishes an archive with these mappings between its editions, and times a run on it."""
    catalog = {"releases": [], "mappings": []}
    for edition in range(EDITIONS):
        catalog["releases"].append({
            "id": f"r{edition}", "published": "2020-01-01", "edition": f"e{edition}",
            "base_year": 2000 + edition, "classification": f"c{edition}", "frequency": "annual"})
        files[f"/tables/r{edition}.csv"] = "industry,period,value\n" + "".join(
            f"{industry},{2000 + edition + year},1\n" for industry in range(INDUSTRIES) for year in [0, 1])
    for older, pairs in enumerate(mappings):
        catalog["mappings"].append(
            {"id": f"m{older}", "published": "2020-01-01", "from": f"c{older}", "to": f"c{older + 1}"})
        files[f"/mappings/m{older}.csv"] = "from,to\n" + "".join(f"{a},{b % INDUSTRIES}\n" for a, b in pairs)
    files["/catalog.json"] = json.dumps(catalog)

    before = resource.getrusage(resource.RUSAGE_CHILDREN)
    result = run("--as-of", "2020-01-01")
    after = resource.getrusage(resource.RUSAGE_CHILDREN)
    assert result.returncode == 0, result.stderr
    return after.ru_utime + after.ru_stime - before.ru_utime - before.ru_stime


one_to_one = [(industry, industry) for industry in range(INDUSTRIES)]
chain = one_to_one + [(industry, industry + 1) for industry in range(INDUSTRIES - 1)]
shapes = {
    "each trades with the next": [chain] + [one_to_one] * (EDITIONS - 2),
    "one is split into all": [[(0, industry) for industry in range(INDUSTRIES)]] + [one_to_one] * (EDITIONS - 2),
    "the tangle has no counterpart": [one_to_one[1:]] * (EDITIONS - 2) + [chain],
}
rng = random.Random(0)
for reach in [2, 10, INDUSTRIES]:
    for share in [0.1, 0.3, 0.9]:
        shapes[f"{share:.0%} trade within {reach}"] = [
            one_to_one + [(a, a + rng.randint(-reach, reach)) for a in range(INDUSTRIES) if rng.random() < share]
            for _ in range(EDITIONS - 1)]

plain = cpu_seconds([one_to_one] * (EDITIONS - 1))
slowdowns = {name: round(cpu_seconds(mappings) / plain, 1) for name, mappings in shapes.items()}
assert max(slowdowns.values()) <= MAX_SLOWDOWN, slowdowns

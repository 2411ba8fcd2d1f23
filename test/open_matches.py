#!/usr/bin/env python3
# Adds matches that aren't filled in to drawn contests, and checks the built program's report.
# `open_matches.py COUNT` tries that many.
import random
import sys
from dataclasses import replace

from comparison import check
from drawing import MATCHES, ROBOTS, drawn_contest
from program import printed_report


def with_open_matches(rng, inputs, robots):
    """Adds new matches with no score. Each has up to three groups, with up to three of `robots` in all."""
    listings = list(inputs.listings)
    unused = sorted({*MATCHES, 500} - {r["match"] for r in listings})
    for number in rng.sample(unused, rng.randint(1, min(len(unused), 3))):
        groups = [{"robots": []} for _ in range(rng.randint(0, 3))]
        for robot in rng.sample(robots, rng.randint(0, min(len(robots), 3))) if groups else ():
            rng.choice(groups)["robots"].append(robot)
        listing = {"match": number, "play": rng.choice([1, 1, 2]), "revision": rng.choice([0, 1]), "groups": groups}
        listings.insert(rng.randint(0, len(listings)), listing)
    return replace(inputs, listings=listings)


def open_matches_are_only_scheduled(count):
    for seed in range(count):
        rng = random.Random(seed)
        inputs = drawn_contest(rng)
        check(f"seed {seed}, open matches", with_open_matches(rng, inputs, ROBOTS))

        # With no robots, all that can change is why a note on such a match isn't used.
        first = printed_report(inputs).splitlines()
        second = printed_report(with_open_matches(rng, inputs, [])).splitlines()
        for before, after in zip(first, second, strict=True):
            assert before == after or "there's no such match" in before, f"seed {seed}:\n{before}\nbecame\n{after}"


open_matches_are_only_scheduled(int(sys.argv[1]) if len(sys.argv) > 1 else 250)

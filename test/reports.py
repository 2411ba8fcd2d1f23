#!/usr/bin/env python3
# Compares every line that the built program prints with model.py's, on drawn contests.
# `reports.py COUNT` tries that many.
import random
import re
import sys
from collections import Counter
from dataclasses import replace

from comparison import check, expect_each_met, sections_of
from drawing import ROBOTS, drawn_contest
from model import Contest, has_score
from program import printed_report

# What the drawn contests have to show.
PHRASES = [
    " fair ", " thin ", " close call  ", "partial fit", "±?", "ours is unknown", "No other robot's", "hasn't played",
    "inseparable in", "played only", "watched in only", "no usable notes", "no notes on", "its notes conflict",
    "next in match", "between them", "no such match", "no such play", "isn't in that match", "which play it saw",
    "whole group scored", "no points for any", "isn't an official task", "Was it match", "Was it robot",
    "range from", "add up to", "another play", "(match ", "; match ", "no match scheduled",
]
CASES = [*PHRASES, "tie", "tie at the cut"]

# What the drawn picking days have to show.
GROUP_TABLE_PHRASES = ["partial", "inseparable", " - ", "±?"]
PICKING_PHRASES = ["No free robot's", "ours is unknown", " close call  "]
PICKING_CASES = [
    *GROUP_TABLE_PHRASES, *PICKING_PHRASES,
    "full shortlist", "settled though inseparable", "above the best", "zero or less",
]

# Rounding in floats once decided a tie or a close call in these contests.
ROUNDED_TIES = [433, 571, 2215, 3613]


def with_picks(rng, inputs):
    """Adds partners, rivals and skipped robots. Groups that have played together are the likeliest to be settled."""
    contest, ours = Contest(inputs), inputs.team
    left, groups = set(contest.robots) - {ours}, []
    for first in [ours, *rng.sample(sorted(left), min(len(left), rng.randint(0, 2)))]:
        if first == ours or first in left:
            teammates = rng.choice([g["robots"] for _, g in contest.groups if first in g["robots"]])
            wanted = rng.choice([teammates, rng.sample(contest.robots, min(len(contest.robots), rng.randint(0, 3)))])
            groups.append([first, *(r for r in wanted if r in left and r != first)])
            left -= set(groups[-1])
    skipped = rng.choices(contest.robots, k=rng.choice([0, 0, 1, 3]))
    return replace(inputs, partners=groups[0][1:], rivals=groups[1:], skipped=skipped)


def with_schedules(rng, inputs):
    """Adds unscored listings beside scored ones, anywhere in the list. They needn't agree or make sense."""
    listings = list(inputs.listings)
    for scored in filter(has_score, inputs.listings):
        for _ in range(rng.choice([0, 1, 1, 2])):
            as_played = [group["robots"] for group in scored["groups"]]
            any_robots = [rng.choices(ROBOTS, k=rng.randint(0, 4)) for _ in range(rng.randint(0, 3))]
            groups = [{"robots": side} for side in rng.choice([as_played, any_robots])]
            listings.insert(rng.randint(0, len(listings)), {**scored, "groups": groups})
    return replace(inputs, listings=listings)


def reordered(rng, inputs):
    """The same results, with the listings, groups, robots and each score's tasks in another order."""
    def shuffled(items):
        return rng.sample(list(items), len(items))

    def regrouped(group):
        changed = {**group, "robots": shuffled(group["robots"])}
        if score := group.get("score"):
            changed["score"] = {**score, "tasks": dict(shuffled(score["tasks"].items()))}
        return changed

    listings = [{**r, "groups": [regrouped(g) for g in shuffled(r["groups"])]} for r in shuffled(inputs.listings)]
    return replace(inputs, listings=listings)


def drawn_contests_match_the_model(count):
    met = Counter()
    for seed in sorted({*range(count), *ROUNDED_TIES}):
        rng = random.Random(seed)
        contest, report = check(f"seed {seed}", with_schedules(rng, drawn_contest(rng)))
        met.update(phrase for phrase in PHRASES if phrase in report)
        fits = [contest.fits[robot][0] for robot in contest.ranked]
        met["tie"] += len(set(fits)) < len(fits)
        met["tie at the cut"] += bool(contest.passed_over) and contest.gap_to_cut(contest.chosen[-1])[0] == 0
    expect_each_met(CASES, met)


def fits_in(report):
    """Returns the fit that's printed for each robot on the shortlist."""
    return dict(re.findall(r"(?m)^ +\d+ +(\d+) +((?:partial )?\S+ ±\S+) +(?:thin|fair|close call)", report))


def picking_days_match_the_model(count):
    met = Counter()
    for seed in range(count):
        rng = random.Random(seed)
        inputs = drawn_contest(rng)
        picking = with_picks(rng, inputs)
        contest, report = check(f"seed {seed}, picking", picking)

        # These compare the program with itself, and owe nothing to the model.
        plain = printed_report(inputs)
        all_ranked = printed_report(replace(inputs, top=len(ROBOTS), partners=picking.partners))
        assert report.split("Each robot's")[1] == plain.split("Each robot's")[1], f"seed {seed}: a share changed"
        taken = {str(robot) for robots in (*picking.rivals, picking.skipped) for robot in robots}
        best_free = [(robot, fit) for robot, fit in fits_in(all_ranked).items() if robot not in taken][:inputs.top]
        assert list(fits_in(report).items()) == best_free, f"seed {seed}: expected {best_free} in\n{report}"

        table = " ".join(sections_of(report).get("Groups so far", []))
        met.update(phrase for phrase in GROUP_TABLE_PHRASES if phrase in table)
        met.update(phrase for phrase in PICKING_PHRASES if phrase in report)
        met["full shortlist"] += bool(taken) and len(best_free) == inputs.top
        for task, (share, _) in contest.our_shares.items() if picking.partners else ():
            met["settled though inseparable"] += any(r not in contest.shares[task] for r in contest.our_group)
            met["above the best"] += share > contest.best(task)
            met["zero or less"] += share <= 0
    expect_each_met(PICKING_CASES, met)


def order_and_kept_schedules_change_nothing(count):
    for seed in range(count):
        rng = random.Random(seed)
        inputs = drawn_contest(rng)
        first = printed_report(inputs)
        for sent in reordered(rng, inputs), reordered(rng, with_schedules(rng, inputs)):
            second = printed_report(sent)
            assert first == second, f"seed {seed}: the same results gave\n{first}\nand\n{second}"


count = int(sys.argv[1]) if len(sys.argv) > 1 else 500
drawn_contests_match_the_model(count)
picking_days_match_the_model(count // 2)
order_and_kept_schedules_change_nothing(count)

#!/usr/bin/env python3
# Compares every line that the built program prints with model.py's, on drawn contests.
# `reports.py COUNT` tries that many.
import random
import re
import sys
from collections import Counter

from comparison import check, sections_of
from drawing import ROBOTS, drawn_contest
from model import Contest, has_score
from program import printed_report


def drawn_picks(rng, contest):
    """Returns partners, rivals and skipped robots. Groups that have played together are the likeliest to be settled."""
    ours = contest.our_group[0]
    left, groups = set(contest.robots) - {ours}, []
    for first in [ours, *rng.sample(sorted(left), min(len(left), rng.randint(0, 2)))]:
        if first == ours or first in left:
            teammates = rng.choice([g["robots"] for _, g in contest.groups if first in g["robots"]])
            wanted = rng.choice([teammates, rng.sample(contest.robots, min(len(contest.robots), rng.randint(0, 3)))])
            groups.append([first, *(r for r in wanted if r in left and r != first)])
            left -= set(groups[-1])
    return groups[0][1:], groups[1:], rng.choices(contest.robots, k=rng.choice([0, 0, 1, 3]))


def with_schedules(rng, results):
    """Adds unscored listings beside scored ones, anywhere in the list. They needn't agree or make sense."""
    listings = list(results)
    for result in filter(has_score, results):
        for _ in range(rng.choice([0, 1, 1, 2])):
            as_played = [group["robots"] for group in result["groups"]]
            any_robots = [rng.choices(ROBOTS, k=rng.randint(0, 4)) for _ in range(rng.randint(0, 3))]
            groups = [{"robots": side} for side in rng.choice([as_played, any_robots])]
            listings.insert(rng.randint(0, len(listings)), {**result, "groups": groups})
    return listings


def reordered(rng, results):
    """The same results, with the versions, groups, robots and each score's tasks in another order."""
    def shuffled(items):
        return rng.sample(list(items), len(items))

    def regrouped(group):
        changed = {**group, "robots": shuffled(group["robots"])}
        if score := group.get("score"):
            changed["score"] = {**score, "tasks": dict(shuffled(score["tasks"].items()))}
        return changed

    return [{**r, "groups": [regrouped(g) for g in shuffled(r["groups"])]} for r in shuffled(results)]


# Each of these has to turn up, or the drawn contests wouldn't be testing it.
PHRASES = [
    " fair ", " thin ", " close call  ", "partial fit", "±?", "ours is unknown", "No other robot's", "hasn't played",
    "inseparable in", "played only", "watched in only", "no usable notes", "no notes on", "its notes conflict",
    "next in match", "between them", "no such match", "no such play", "isn't in that match", "which play it saw",
    "whole group scored", "no points for any", "isn't an official task", "Was it match", "Was it robot",
    "range from", "add up to", "another play", "(match ", "; match ", "no match scheduled",
]

# Rounding in floats once decided a tie or a close call in these contests.
ROUNDED_TIES = [433, 571, 2215, 3613]


def drawn_contests_match_the_model(count):
    met = Counter()
    for seed in sorted({*range(count), *ROUNDED_TIES}):
        rng = random.Random(seed)
        tasks, results, *rest = drawn_contest(rng)
        contest, report = check(f"seed {seed}", (tasks, with_schedules(rng, results), *rest))
        met.update(phrase for phrase in PHRASES if phrase in report)
        fits = [contest.fits[robot][0] for robot in contest.ranked]
        met["tie"] += len(set(fits)) < len(fits)
        met["tie at the cut"] += bool(contest.passed_over) and contest.gap_to_cut(contest.chosen[-1])[0] == 0
    rare = {case: met[case] for case in [*PHRASES, "tie", "tie at the cut"] if met[case] < 3}
    assert not rare, rare


def fits_in(report):
    """Returns the fit that's printed for each robot on the shortlist."""
    return dict(re.findall(r"(?m)^ +\d+ +(\d+) +((?:partial )?\S+ ±\S+) +(?:thin|fair|close call)", report))


def picking_days_match_the_model(count):
    met = Counter()
    for seed in range(count):
        rng = random.Random(seed)
        *event, top = drawn_contest(rng)
        partners, rivals, skipped = drawn_picks(rng, Contest(*event, top))
        contest, report = check(f"seed {seed}, picking", (*event, top, partners, rivals, skipped))

        # These compare the program with itself, and owe nothing to the model.
        plain, all_ranked = printed_report(*event, top), printed_report(*event, len(ROBOTS), partners)
        assert report.split("Each robot's")[1] == plain.split("Each robot's")[1], f"seed {seed}: a share changed"
        taken = {str(robot) for robots in (*rivals, skipped) for robot in robots}
        best_free = [(robot, fit) for robot, fit in fits_in(all_ranked).items() if robot not in taken][:top]
        assert list(fits_in(report).items()) == best_free, f"seed {seed}: expected {best_free} in\n{report}"

        table = " ".join(sections_of(report).get("Groups so far", []))
        met.update(phrase for phrase in ["partial", "inseparable", " - ", "±?"] if phrase in table)
        met.update(phrase for phrase in ["No free robot's", "ours is unknown", " close call  "] if phrase in report)
        met["full shortlist"] += bool(taken) and len(best_free) == top
        for task, (share, _) in contest.our_shares.items() if partners else ():
            met["settled though inseparable"] += any(r not in contest.shares[task] for r in contest.our_group)
            met["above the best"] += share > contest.best(task)
            met["zero or less"] += share <= 0
    assert len(met) == 11 and min(met.values()) >= 3, met


def order_and_kept_schedules_change_nothing(count):
    for seed in range(count):
        rng = random.Random(seed)
        tasks, results, *rest = drawn_contest(rng)
        first = printed_report(tasks, results, *rest)
        for sent in reordered(rng, results), reordered(rng, with_schedules(rng, results)):
            second = printed_report(tasks, sent, *rest)
            assert first == second, f"seed {seed}: the same results gave\n{first}\nand\n{second}"


count = int(sys.argv[1]) if len(sys.argv) > 1 else 500
drawn_contests_match_the_model(count)
picking_days_match_the_model(count // 2)
order_and_kept_schedules_change_nothing(count)

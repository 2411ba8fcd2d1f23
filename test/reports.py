#!/usr/bin/env python3
# Compares every line that the built program prints with model.py's, on drawn contests.
# `reports.py COUNT` tries that many.
import random
import re
import sys
from collections import Counter

from model import Contest, has_score
from program import printed_report

# Many of these numbers are one slip apart.
ROBOTS = [1, 2, 11, 12, 21, 25, 112, 121, 245, 254, 2540, 971]
MATCHES = [*range(1, 15), 21, 31, 41, 120]
SCOUTS = ["Işık", "işik ", " IŞİK", "Isik", "Cy", "Di"]

# The order of these sections' lines isn't specified.
UNORDERED = ["Can't be separated", "Notes to check, which were used"]


def drawn_contest(rng):
    """Small scores and little noise make ties, and few matches or notes make thin evidence."""
    tasks = ["cargo", "auto", "climb"][:rng.randint(1, 3)]
    robots = rng.sample(ROBOTS, rng.randint(4, 9))
    ceiling, noise = rng.choice([(3, 0), (4, 0), (3, 1), (3, 2), (12, 3), (40, 9)])
    skill = {robot: {task: rng.randrange(ceiling) for task in tasks} for robot in robots}
    size, watched, sloppy = rng.randint(1, 3), rng.choice([0, 0.2, 0.9]), rng.choice([0, 0.1, 0.4])
    noted_tasks = rng.choice([tasks, tasks, tasks[:1], tasks[:2]])
    results, notes = [], []

    def note(number, play, robot, did):
        figures = {task: max(0, did[task] + rng.randint(-noise, noise) // 2) for task in noted_tasks}
        right = {"scout": rng.choice(SCOUTS), "match": number, "robot": robot, "tasks": figures}
        if play > 1 or rng.random() < 0.5:
            right["play"] = play
        slips = [
            {"match": rng.choice(MATCHES)},
            {"match": int(str(number)[::-1])},
            {"robot": rng.choice(ROBOTS)},
            {"play": rng.choice([None, 1, 2, 3])},
            {"tasks": {task: rng.choice([None, 0, points, 2 * points]) for task, points in figures.items()}},
            {"tasks": {rng.choice([*tasks, "defense"]): rng.randrange(ceiling)}},
        ]
        return {**right, **rng.choice(slips)} if rng.random() < sloppy else right

    for number in rng.sample(MATCHES, rng.randint(1, rng.choice([5, len(MATCHES)]))):
        for play in range(1, rng.choice([1, 1, 1, 1, 2, 3]) + 1):
            playing = rng.sample(robots, min(2 * size, len(robots)))
            sides = playing[::2], playing[1::2]
            for revision in range(rng.choice([1, 1, 1, 2, 3])):
                did = {r: {task: skill[r][task] + rng.randint(0, noise) for task in tasks} for r in playing}
                groups = [{"robots": side} for side in sides]
                if rng.random() < 0.9:
                    for group in groups:
                        totals = {task: sum(did[r][task] for r in group["robots"]) for task in tasks}
                        group["score"] = {"tasks": totals, "penalty_points": rng.choice([0, 1, 50])}
                results += [{"match": number, "play": play, "revision": revision, "groups": groups}] * rng.randint(1, 2)
            for robot in playing:
                if rng.random() < watched:
                    notes += [note(number, play, robot, did[robot]) for _ in range(rng.randint(1, 4))]
    rng.shuffle(results)
    rng.shuffle(notes)
    latest = max(results, key=lambda r: (r["match"], r["play"], r["revision"]))
    return tasks, results, notes, latest["groups"][0]["robots"][0], rng.choice([1, 2, 3, 4, 8])


def drawn_picks(rng, contest):
    """Returns partners, rivals and skipped robots. Groups that have played together are the likeliest to be settled."""
    ours = contest.our_group[0]
    left, groups = set(contest.robots) - {ours}, []
    for first in [ours, *rng.sample(sorted(left), min(len(left), rng.randint(0, 2)))]:
        if first == ours or first in left:
            teammates = rng.choice([g["robots"] for _, g in contest.groups if first in g["robots"]])
            wanted = rng.choice([teammates, rng.sample(contest.robots, min(len(contest.robots), rng.randint(0, 3)))])
            groups.append([first, *(r for r in wanted if r in left and r != first)])
            left -= set(groups[-1])
    return groups[0][1:], groups[1:], rng.choices(contest.robots, k=rng.choice([0, 0, 1, 3]))


def with_schedules(rng, results):
    """Adds unscored listings beside scored ones, anywhere in the list. They needn't agree or make sense."""
    listings = list(results)
    for result in filter(has_score, results):
        for _ in range(rng.choice([0, 1, 1, 2])):
            as_played = [group["robots"] for group in result["groups"]]
            any_robots = [rng.choices(ROBOTS, k=rng.randint(0, 4)) for _ in range(rng.randint(0, 3))]
            groups = [{"robots": side} for side in rng.choice([as_played, any_robots])]
            listings.insert(rng.randint(0, len(listings)), {**result, "groups": groups})
    return listings


def reordered(rng, results):
    """The same results, with the versions, groups, robots and each score's tasks in another order."""
    def shuffled(items):
        return rng.sample(list(items), len(items))

    def regrouped(group):
        changed = {**group, "robots": shuffled(group["robots"])}
        if score := group.get("score"):
            changed["score"] = {**score, "tasks": dict(shuffled(score["tasks"].items()))}
        return changed

    return [{**r, "groups": [regrouped(g) for g in shuffled(r["groups"])]} for r in shuffled(results)]


def sections_of(report):
    summary, *rest = (part.splitlines() for part in report.split("\n\n"))
    return {"": summary, **{title: lines for title, *lines in rest}}


def is_printed_as(expected, line):
    """Spacing aside, the line has to be the model's, with each <number> rounded to a tenth or a percent."""
    parts = re.split(r"<(.*?)>", " ".join(expected.split()))
    words, numbers = parts[::2], parts[1::2]
    shapes = [r"(\d+)" if after.startswith("%") else r"((?!-0\.0)-?\d+\.\d)" for after in words[1:]]
    found = re.fullmatch("".join(re.escape(w) + shape for w, shape in zip(words, shapes + [""])), " ".join(line.split()))
    return found and all(
        abs(float(text) - float(number)) <= (0.05 if "." in text else 0.5) + 1e-9
        for text, number in zip(found.groups(), numbers)
    )


def check(name, inputs):
    contest, report = Contest(*inputs), printed_report(*inputs)
    expected, printed = contest.report(), sections_of(report)
    assert list(printed) == list(expected), f"{name}: expected the sections {list(expected)} in\n{report}"
    for title in expected:
        arrange = sorted if title in UNORDERED else list
        for wanted, line in zip(arrange(expected[title]), arrange(printed[title]), strict=True):
            assert is_printed_as(wanted, line), f"{name}: expected\n  {wanted}\nfor\n{line}\nin\n{report}"
    return contest, report


# Each of these has to turn up, or the drawn contests wouldn't be testing it.
PHRASES = [
    " fair ", " thin ", " close call  ", "partial fit", "±?", "ours is unknown", "No other robot's", "hasn't played",
    "inseparable in", "played only", "watched in only", "no usable notes", "no notes on", "its notes conflict",
    "next in match", "between them", "no such match", "no such play", "isn't in that match", "which play it saw",
    "whole group scored", "no points for any", "isn't an official task", "Was it match", "Was it robot",
    "range from", "add up to", "another play", "(match ", "; match ", "no match scheduled",
]

# Rounding in floats once decided a tie or a close call in these contests.
ROUNDED_TIES = [433, 571, 2215, 3613]


def drawn_contests_match_the_model(count):
    met = Counter()
    for seed in sorted({*range(count), *ROUNDED_TIES}):
        rng = random.Random(seed)
        tasks, results, *rest = drawn_contest(rng)
        contest, report = check(f"seed {seed}", (tasks, with_schedules(rng, results), *rest))
        met.update(phrase for phrase in PHRASES if phrase in report)
        fits = [contest.fits[robot][0] for robot in contest.ranked]
        met["tie"] += len(set(fits)) < len(fits)
        met["tie at the cut"] += bool(contest.passed_over) and contest.gap_to_cut(contest.chosen[-1])[0] == 0
    rare = {case: met[case] for case in [*PHRASES, "tie", "tie at the cut"] if met[case] < 3}
    assert not rare, rare


def fits_in(report):
    """Returns the fit that's printed for each robot on the shortlist."""
    return dict(re.findall(r"(?m)^ +\d+ +(\d+) +((?:partial )?\S+ ±\S+) +(?:thin|fair|close call)", report))


def picking_days_match_the_model(count):
    met = Counter()
    for seed in range(count):
        rng = random.Random(seed)
        *event, top = drawn_contest(rng)
        partners, rivals, skipped = drawn_picks(rng, Contest(*event, top))
        contest, report = check(f"seed {seed}, picking", (*event, top, partners, rivals, skipped))

        # These compare the program with itself, and owe nothing to the model.
        plain, all_ranked = printed_report(*event, top), printed_report(*event, len(ROBOTS), partners)
        assert report.split("Each robot's")[1] == plain.split("Each robot's")[1], f"seed {seed}: a share changed"
        taken = {str(robot) for robots in (*rivals, skipped) for robot in robots}
        best_free = [(robot, fit) for robot, fit in fits_in(all_ranked).items() if robot not in taken][:top]
        assert list(fits_in(report).items()) == best_free, f"seed {seed}: expected {best_free} in\n{report}"

        table = " ".join(sections_of(report).get("Groups so far", []))
        met.update(phrase for phrase in ["partial", "inseparable", " - ", "±?"] if phrase in table)
        met.update(phrase for phrase in ["No free robot's", "ours is unknown", " close call  "] if phrase in report)
        met["full shortlist"] += bool(taken) and len(best_free) == top
        for task, (share, _) in contest.our_shares.items() if partners else ():
            met["settled though inseparable"] += any(r not in contest.shares[task] for r in contest.our_group)
            met["above the best"] += share > contest.best(task)
            met["zero or less"] += share <= 0
    assert len(met) == 11 and min(met.values()) >= 3, met


def order_and_kept_schedules_change_nothing(count):
    for seed in range(count):
        rng = random.Random(seed)
        tasks, results, *rest = drawn_contest(rng)
        first = printed_report(tasks, results, *rest)
        for sent in reordered(rng, results), reordered(rng, with_schedules(rng, results)):
            second = printed_report(tasks, sent, *rest)
            assert first == second, f"seed {seed}: the same results gave\n{first}\nand\n{second}"


if __name__ == "__main__":
    count = int(sys.argv[1]) if len(sys.argv) > 1 else 500
    drawn_contests_match_the_model(count)
    picking_days_match_the_model(count // 2)
    order_and_kept_schedules_change_nothing(count)

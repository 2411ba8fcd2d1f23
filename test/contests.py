#!/usr/bin/env python3
# Runs the built program over real sockets on made-up contests, and compares its table of shares
# with a plain model in exact fractions. `contests.py ROBOTS` times one event of that size.
import math
import random
import re
import statistics
import sys
import time
from fractions import Fraction

from model import least_squares
from program import Inputs, printed_report

TASKS = ["auto", "cargo", "panels", "climb", "park"]


def printed_shares(results, notes, moves=()):
    """Returns each robot's cells: matches played, matches watched, and a share for each task."""
    team = next(r for r in results if r["play"] == 2)["groups"][0]["robots"][0]
    report = printed_report(Inputs(TASKS, results, notes, team, moves=moves))
    table = report.split("Each robot's")[1].split("\n\n")[0].splitlines()[2:]
    rows = [re.split(r"\s{2,}", line.strip()) for line in table]
    return {int(row[0]): row[1:] for row in rows}


def contest(rng, skill, matches, group_size, noise, watched):
    """Returns what the servers send, and for each task the equations that ought to count."""
    results, notes, equations = [], [], {task: [] for task in TASKS}
    played, seen = dict.fromkeys(skill, 0), dict.fromkeys(skill, 0)
    for number in range(1, matches + 1):
        robots = rng.sample(sorted(skill), 2 * group_size)
        play, revision = 2 if number % 7 == 1 else 1, rng.randrange(2)
        about = {"match": number, "play": play}
        groups = []
        for members in robots[:group_size], robots[group_size:]:
            did = {r: {t: skill[r][t] + rng.randint(0, noise) for t in TASKS} for r in members}
            totals = {task: sum(did[r][task] for r in members) for task in TASKS}
            groups.append({"robots": members, "score": {"tasks": totals, "penalty_points": rng.randrange(40)}})
            for task in TASKS:
                equations[task].append((members, totals[task]))
            for robot in members:
                played[robot] += 1
                if rng.random() >= watched:
                    continue
                seen[robot] += 1
                counts = [
                    {t: max(0, did[robot][t] - rng.randint(0, noise)) for t in rng.sample(TASKS, 3)}
                    for _ in range(rng.randint(1, 4))
                ]
                notes += [{**about, "scout": f"S{i}", "robot": robot, "tasks": c} for i, c in enumerate(counts)]
                for task in TASKS:
                    if votes := [Fraction(c[task]) for c in counts if task in c]:
                        equations[task].append(([robot], statistics.median(votes)))
        results.append({**about, "revision": revision, "groups": groups})

        # None of these may count.
        wrong = [{"robots": robots, "score": {"tasks": dict.fromkeys(TASKS, 999)}}]
        if revision:
            results.append({**about, "groups": wrong})
        stray = {**about, "scout": "Stray", "robot": robots[0], "tasks": {"auto": 0}}
        if play == 2:
            results.append({"match": number, "play": 1, "revision": 3, "groups": wrong})
            notes += [{**stray, "play": 1}, {**stray, "play": None}]
        notes.append({**stray, "robot": rng.choice([r for r in skill if r not in robots])})
        notes.append({**stray, "tasks": {"auto": 0, "climb": 5000}})
    rng.shuffle(results)
    rng.shuffle(notes)
    return results, notes, equations, {r: [str(played[r]), str(seen[r])] for r in skill if played[r]}


def made_up_skill(rng, count):
    return {robot: {task: rng.randrange(30) for task in TASKS} for robot in rng.sample(range(1, 9999), count)}


def is_rounded(text, value):
    return text == "?" if value is None else abs(float(text) - value) <= 0.05 + 1e-9


def small_contests_match_the_model():
    separable = inseparable = 0
    for seed in range(40):
        rng = random.Random(seed)
        results, notes, equations, counts = contest(
            rng, made_up_skill(rng, 12), rng.randint(2, 12), rng.randint(1, 3), 6, rng.choice([0, 0.1, 0.5])
        )
        shares = printed_shares(results, notes)
        assert {robot: cells[:2] for robot, cells in shares.items()} == counts, seed
        for index, task in enumerate(TASKS):
            expected = least_squares(sorted(counts), equations[task])
            for robot, cells in shares.items():
                cell = cells[2 + index]
                if robot in expected:
                    separable += 1
                    share, variance = expected[robot]
                    figures = share, None if variance is None else math.sqrt(variance)
                    assert all(map(is_rounded, cell.split(" ±"), figures)), (seed, robot, task, cell)
                else:
                    inseparable += 1
                    assert cell == "inseparable", (seed, robot, task, cell)
    assert separable > 200 and inseparable > 200, (separable, inseparable)


def a_large_contest_gives_back_the_true_skills(count):
    rng = random.Random(0)
    skill = made_up_skill(rng, count)
    results, notes, _, counts = contest(rng, skill, 2 * count, 3, 0, 0.7)
    start = time.monotonic()
    shares = printed_shares(results, notes)
    print(f"{count} robots, {2 * count} matches and {len(notes)} notes: {time.monotonic() - start:.1f} s")
    assert shares == {r: counts[r] + [f"{skill[r][task]}.0 ±0.0" for task in TASKS] for r in counts}


def moves_put_a_large_contest_right(count):
    """Every note names a match and a robot that don't exist, until it's moved back."""
    rng = random.Random(0)
    skill = made_up_skill(rng, count)
    results, notes, _, counts = contest(rng, skill, 2 * count, 3, 0, 0.7)
    slip = 10_000
    wrong = [{**note, "match": note["match"] + slip, "robot": note["robot"] + slip} for note in notes]
    moves = {(n["match"] + slip, n["robot"] + slip): (n["match"], n["robot"]) for n in notes}
    start = time.monotonic()
    shares = printed_shares(results, wrong, moves.items())
    print(f"{count} robots, with {len(moves)} moves: {time.monotonic() - start:.1f} s")
    assert shares == {r: counts[r] + [f"{skill[r][task]}.0 ±0.0" for task in TASKS] for r in counts}


def large_groups_get_their_true_totals(count):
    """Half of the robots are in our group, and the others but ten are in rival groups of four."""
    rng = random.Random(0)
    skill = made_up_skill(rng, count)
    results, notes, _, _ = contest(rng, skill, 2 * count, 3, 0, 0.7)
    robots = list(skill)[10:]
    ours, others = robots[:count // 2], robots[count // 2:]
    rivals = [others[i:i + 4] for i in range(0, len(others), 4)]
    start = time.monotonic()
    report = printed_report(Inputs(TASKS, results, notes, ours[0], partners=ours[1:], rivals=rivals))
    print(f"{count} robots, with {len(ours)} in our group: {time.monotonic() - start:.1f} s")
    table = report.split("Groups so far")[1].split("\n\n")[0].splitlines()[2:]
    for group, line in zip([ours, *rivals], table, strict=True):
        shares = [sum(skill[robot][task] for robot in group) for task in TASKS]
        cells = [f"{points}.0 ±0.0" for points in (sum(shares), *shares)]
        assert re.split(r"\s{2,}", line.strip()) == [",".join(map(str, group)), *cells], line


if len(sys.argv) > 1:
    a_large_contest_gives_back_the_true_skills(int(sys.argv[1]))
    moves_put_a_large_contest_right(int(sys.argv[1]))
    large_groups_get_their_true_totals(int(sys.argv[1]))
else:
    small_contests_match_the_model()
    a_large_contest_gives_back_the_true_skills(100)
    moves_put_a_large_contest_right(100)
    large_groups_get_their_true_totals(100)

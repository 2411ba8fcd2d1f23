#!/usr/bin/env python3
# Runs the built program over real sockets on made-up contests, and compares its table of shares
# with a plain model in exact fractions. `contests.py ROBOTS` times one event of that size.
import math
import random
import re
import statistics
import sys
import time
from dataclasses import dataclass, replace
from fractions import Fraction

from model import least_squares
from program import Inputs, printed_report

TASKS = ["auto", "cargo", "panels", "climb", "park"]


@dataclass(frozen=True)
class MadeUpContest:
    skill: dict  # each robot's true points in each task
    inputs: Inputs
    equations: dict  # for each task, those that ought to count
    counts: dict  # each robot's Played and Watched cells


def table_under(title, report):
    return [re.split(r"\s{2,}", line.strip()) for line in report.split(title)[1].split("\n\n")[0].splitlines()[2:]]


def shares_in(report):
    """Returns each robot's cells: matches played, matches watched, and a share for each task."""
    return {int(robot): cells for robot, *cells in table_under("Each robot's", report)}


def made_up_contest(rng, skill, matches, group_size, noise, watched):
    listings, notes, equations = [], [], {task: [] for task in TASKS}
    played, seen = dict.fromkeys(skill, 0), dict.fromkeys(skill, 0)
    for number in range(1, matches + 1):
        robots = rng.sample(sorted(skill), 2 * group_size)
        play, revision = 2 if number % 7 == 1 else 1, rng.randrange(2)
        about = {"match": number, "play": play}
        groups = []
        for members in robots[:group_size], robots[group_size:]:
            did = {r: {t: skill[r][t] + rng.randint(0, noise) for t in TASKS} for r in members}
            totals = {task: sum(did[r][task] for r in members) for task in TASKS}
            groups.append({"robots": members, "score": {"tasks": totals, "penalty_points": rng.randrange(40)}})
            for task in TASKS:
                equations[task].append((members, totals[task]))
            for robot in members:
                played[robot] += 1
                if rng.random() >= watched:
                    continue
                seen[robot] += 1
                figures = [
                    {t: max(0, did[robot][t] - rng.randint(0, noise)) for t in rng.sample(TASKS, 3)}
                    for _ in range(rng.randint(1, 4))
                ]
                notes += [{**about, "scout": f"S{i}", "robot": robot, "tasks": c} for i, c in enumerate(figures)]
                for task in TASKS:
                    if votes := [Fraction(c[task]) for c in figures if task in c]:
                        equations[task].append(([robot], statistics.median(votes)))
        listings.append({**about, "revision": revision, "groups": groups})

        # None of these may count.
        wrong = [{"robots": robots, "score": {"tasks": dict.fromkeys(TASKS, 999)}}]
        if revision:
            listings.append({**about, "groups": wrong})
        stray = {**about, "scout": "Stray", "robot": robots[0], "tasks": {"auto": 0}}
        if play == 2:
            listings.append({"match": number, "play": 1, "revision": 3, "groups": wrong})
            notes += [{**stray, "play": 1}, {**stray, "play": None}]
        notes.append({**stray, "robot": rng.choice([r for r in skill if r not in robots])})
        notes.append({**stray, "tasks": {"auto": 0, "climb": 5000}})
    rng.shuffle(listings)
    rng.shuffle(notes)
    team = next(r for r in listings if r["play"] == 2)["groups"][0]["robots"][0]
    counts = {r: [str(played[r]), str(seen[r])] for r in skill if played[r]}
    return MadeUpContest(skill, Inputs(TASKS, listings, notes, team), equations, counts)


def made_up_skill(rng, count):
    return {robot: {task: rng.randrange(30) for task in TASKS} for robot in rng.sample(range(1, 9999), count)}


def is_rounded(text, value):
    return text == "?" if value is None else abs(float(text) - value) <= 0.05 + 1e-9


def small_contests_match_the_model():
    separable = inseparable = 0
    for seed in range(40):
        rng = random.Random(seed)
        contest = made_up_contest(
            rng, made_up_skill(rng, 12), rng.randint(2, 12), rng.randint(1, 3), 6, rng.choice([0, 0.1, 0.5])
        )
        shares = shares_in(printed_report(contest.inputs))
        assert {robot: cells[:2] for robot, cells in shares.items()} == contest.counts, seed
        for index, task in enumerate(TASKS):
            expected = least_squares(sorted(contest.counts), contest.equations[task])
            for robot, cells in shares.items():
                cell = cells[2 + index]
                if robot in expected:
                    separable += 1
                    share, variance = expected[robot]
                    figures = share, None if variance is None else math.sqrt(variance)
                    assert all(map(is_rounded, cell.split(" ±"), figures)), (seed, robot, task, cell)
                else:
                    inseparable += 1
                    assert cell == "inseparable", (seed, robot, task, cell)
    assert separable > 200 and inseparable > 200, (separable, inseparable)


def large_contest(count):
    """It has no noise, so every share ought to be the robot's true skill."""
    rng = random.Random(0)
    return made_up_contest(rng, made_up_skill(rng, count), matches=2 * count, group_size=3, noise=0, watched=0.7)


def timed_report(about, inputs):
    start = time.monotonic()
    report = printed_report(inputs)
    print(f"{about}: {time.monotonic() - start:.1f} s")
    return report


def expect_true_skills(contest, report):
    assert shares_in(report) == {
        robot: counts + [f"{contest.skill[robot][task]}.0 ±0.0" for task in TASKS]
        for robot, counts in contest.counts.items()
    }


def a_large_contest_gives_back_the_true_skills(contest):
    about = f"{len(contest.skill)} robots, with {len(contest.inputs.notes)} notes"
    expect_true_skills(contest, timed_report(about, contest.inputs))


def moves_put_a_large_contest_right(contest):
    """Every note names a match and a robot that don't exist, until it's moved back."""
    notes, slip = contest.inputs.notes, 10_000
    wrong = [{**note, "match": note["match"] + slip, "robot": note["robot"] + slip} for note in notes]
    moves = {(n["match"] + slip, n["robot"] + slip): (n["match"], n["robot"]) for n in notes}
    moving = replace(contest.inputs, notes=wrong, moves=list(moves.items()))
    expect_true_skills(contest, timed_report(f"{len(contest.skill)} robots, with {len(moves)} moves", moving))


def large_groups_get_their_true_totals(contest):
    """Half of the robots are in our group, and the others but ten are in rival groups of four."""
    count, robots = len(contest.skill), list(contest.skill)[10:]
    ours, others = robots[:count // 2], robots[count // 2:]
    rivals = [others[i:i + 4] for i in range(0, len(others), 4)]
    picking = replace(contest.inputs, team=ours[0], partners=ours[1:], rivals=rivals)
    report = timed_report(f"{count} robots, with {len(ours)} in our group", picking)
    for group, row in zip([ours, *rivals], table_under("Groups so far", report), strict=True):
        shares = [sum(contest.skill[robot][task] for robot in group) for task in TASKS]
        cells = [f"{points}.0 ±0.0" for points in (sum(shares), *shares)]
        assert row == [",".join(map(str, group)), *cells], row


if len(sys.argv) == 1:
    small_contests_match_the_model()
large = large_contest(int(sys.argv[1]) if len(sys.argv) > 1 else 100)
a_large_contest_gives_back_the_true_skills(large)
moves_put_a_large_contest_right(large)
large_groups_get_their_true_totals(large)

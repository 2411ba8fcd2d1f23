#!/usr/bin/env python3
# Compares the built program's report with model.py's, on drawn contests with drawn moves, and
# with the report that mending those notes on the server gives.
# `moves.py COUNT` tries that many.
import random
import re
import sys
from collections import Counter
from dataclasses import replace

from comparison import check, expect_each_met
from drawing import MATCHES, ROBOTS, drawn_contest
from model import Contest
from program import printed_report

# What can become of a moved note.
CASES = [
    "used",
    "replaced",
    "waiting",
    "there's no such match",
    "there's no such play of that match",
    "that robot isn't in that match",
    "that robot is only in another play of that match",
    "the match was replayed, and the note doesn't say which play it saw",
    "that's more than its whole group scored",
    "it has no points for any official task",
    "moved to another FROM",
]


def drawn_moves(rng, contest):
    """Most go from a note to a robot in a match. Some make chains or swaps, and some make no sense."""
    noted = [(note["match"], note["robot"]) for note in contest.notes]
    listed = [(number, robot) for number, g in contest.groups for robot in g["robots"]]
    anywhere = [(number, robot) for number in MATCHES for robot in ROBOTS]
    moves = {}
    while not moves or rng.random() < 0.8:
        source = rng.choice(rng.choice([noted, noted, noted, list(moves.values()), anywhere]) or anywhere)
        target = rng.choice(rng.choice([listed, listed, listed, list(moves), anywhere]) or listed)
        if source != target:
            moves[source] = target
            if rng.random() < 0.2:
                moves[target] = source
    return list(moves.items())


def moves_match_the_model(count):
    met = Counter()
    for seed in range(count):
        rng = random.Random(seed)
        inputs = drawn_contest(rng)
        moves = drawn_moves(rng, Contest(inputs))
        contest, report = check(f"seed {seed}, moving", replace(inputs, moves=moves))
        shuffled = printed_report(replace(inputs, moves=rng.sample(moves, len(moves))))
        assert shuffled == report, f"seed {seed}: the same moves gave\n{report}\nand\n{shuffled}"

        # This compares the program with itself, and owes the model only the mended notes.
        on_the_server = printed_report(replace(inputs, notes=contest.notes))
        but_for_the_count = re.sub(r"(?m)^[\d,]+ notes? moved\.\n", "", report)
        assert but_for_the_count == on_the_server, f"seed {seed}: moves gave\n{report}\nand mending\n{on_the_server}"

        for note in contest.moved:
            met[re.sub(r"more \w+ than", "more than", contest.flaw(note) or "used")] += 1
            met["moved to another FROM"] += (note["match"], note["robot"]) in dict(moves)
    expect_each_met(CASES, met)


moves_match_the_model(int(sys.argv[1]) if len(sys.argv) > 1 else 250)

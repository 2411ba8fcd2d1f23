#!/usr/bin/env python3
# Compares the built program's report with model.py's, on drawn contests with drawn moves, and
# with the report that mending those notes on the server gives.
# `moves.py COUNT` tries that many.
import random
import re
import sys
from collections import Counter

from comparison import check
from drawing import MATCHES, ROBOTS, drawn_contest
from model import Contest
from program import printed_report


def drawn_moves(rng, contest):
    """Most go from a note to a robot in a match. Some make chains or swaps, and some make no sense."""
    noted = [(note["match"], note["robot"]) for note in contest.notes]
    listed = [(number, robot) for number, g in contest.groups for robot in g["robots"]]
    anywhere = [(number, robot) for number in MATCHES for robot in ROBOTS]
    moves = {}
    while not moves or rng.random() < 0.8:
        source = rng.choice(rng.choice([noted, noted, noted, list(moves.values()), anywhere]) or anywhere)
        target = rng.choice(rng.choice([listed, listed, listed, list(moves), anywhere]) or listed)
        if source != target:
            moves[source] = target
            if rng.random() < 0.2:
                moves[target] = source
    return list(moves.items())


def moves_match_the_model(count):
    met = Counter()
    for seed in range(count):
        rng = random.Random(seed)
        inputs = drawn_contest(rng)
        moves = drawn_moves(rng, Contest(*inputs))
        contest, report = check(f"seed {seed}, moving", (*inputs, (), (), (), moves))
        shuffled = printed_report(*inputs, moves=rng.sample(moves, len(moves)))
        assert shuffled == report, f"seed {seed}: the same moves gave\n{report}\nand\n{shuffled}"

        # This compares the program with itself, and owes the model only the mended notes.
        tasks, results, _, *options = inputs
        mended = [{field: value for field, value in note.items() if field != "moved"} for note in contest.notes]
        on_the_server = printed_report(tasks, results, mended, *options)
        but_for_the_count = re.sub(r"(?m)^[\d,]+ notes? moved\.\n", "", report)
        assert but_for_the_count == on_the_server, f"seed {seed}: moves gave\n{report}\nand mending\n{on_the_server}"

        for note in (note for note in contest.notes if "moved" in note):
            met[re.sub("more .*", "more", contest.flaw(note) or "used")] += 1
            met["moved to another FROM"] += (note["match"], note["robot"]) in dict(moves)
    assert len(met) == 11 and min(met.values()) >= 3, met


moves_match_the_model(int(sys.argv[1]) if len(sys.argv) > 1 else 250)

# A plain model of the whole report, in exact fractions, written from SPEC.md, README.md and
# NOTES.md. It starts from what the servers send, and shares no code with the program.
import math
import re
import statistics
from collections import Counter
from fractions import Fraction


def least_squares(robots, equations, factor=lambda robot, members: robot in members):
    """Gauss-Jordan on the normal equations. Returns (share, variance) for separable robots."""
    n = len(robots)
    rows = [
        [Fraction(sum(factor(a, members) * factor(b, members) for members, _ in equations)) for b in robots]
        + [Fraction(sum(factor(a, members) * total for members, total in equations))]
        + [Fraction(a == b) for b in robots]
        for a in robots
    ]
    pivots = []
    for column in range(n):
        top = len(pivots)
        found = next((i for i in range(top, n) if rows[i][column]), None)
        if found is None:
            continue
        rows[top], rows[found] = rows[found], rows[top]
        pivot = [x / rows[top][column] for x in rows[top]]
        rows = [pivot if i == top else [x - row[column] * p for x, p in zip(row, pivot)] for i, row in enumerate(rows)]
        pivots.append(column)
    fit = {robots[column]: row[n] for column, row in zip(pivots, rows)}
    squares = sum((total - sum(factor(r, members) * fit[r] for r in fit)) ** 2 for members, total in equations)
    spare = len(equations) - len(pivots)
    return {
        robots[column]: (row[n], squares / spare * row[n + 1 + column] if spare else None)
        for column, row in zip(pivots, rows)
        if sum(x != 0 for x in row[:n]) == 1
    }


def group_share(robots, equations, group):
    """Makes the group's total an unknown, in place of its first robot, which is then that less the others."""
    first, *others = group

    def factor(robot, members):
        return (robot in members) - (robot in others and first in members)

    return least_squares(robots, equations, factor).get(first) if set(group) <= set(robots) else None


def rank(rows):
    rows, found = [list(map(Fraction, row)) for row in rows], 0
    while rows:
        row = rows.pop()
        column = next((i for i, x in enumerate(row) if x), None)
        if column is not None:
            found += 1
            rows = [[x - other[column] / row[column] * p for x, p in zip(other, row)] for other in rows]
    return found


def tangles(robots, equations):
    """Returns the sets of robots that trade against each other, each with its total if that's fixed."""
    def rank_of(some):
        return rank([[r in members for members, _ in equations] for r in some])

    # A robot trades with those of the basis that it could stand in for.
    basis, sets = [], []
    for robot in robots:
        if rank_of(basis + [robot]) > len(basis):
            basis.append(robot)
            continue
        circuit = {robot} | {b for b in basis if rank_of(set(basis) - {b} | {robot}) == len(basis)}
        sets = [s for s in sets if not s & circuit] + [circuit.union(*(s for s in sets if s & circuit))]
    fit = least_squares(basis, [([r for r in members if r in basis], total) for members, total in equations])
    rows = [[r in members for r in robots] for members, _ in equations]
    return [
        (sorted(s), sum(fit[r][0] for r in s if r in basis))
        if rank(rows + [[r in s for r in robots]]) == len(basis) else (sorted(s), None)
        for s in sets
    ]


def tenths(value):
    """Marks a number that the report rounds to a tenth."""
    return f"<{float(value)!r}>"


def estimate_text(points, variance):
    return f"{tenths(points)} ±{'?' if variance is None else tenths(math.sqrt(variance))}"


def total_of(terms):
    """Adds up (weight, share, variance) terms."""
    has_margin = all(variance is not None for _, _, variance in terms)
    return sum(w * share for w, share, _ in terms), sum(w * w * v for w, _, v in terms) if has_margin else None


def listed(words, conjunction="and"):
    *rest, last = map(str, words)
    return f"{', '.join(rest)} {conjunction} {last}" if rest else last


def counted(count, one, many):
    return f"{count:,} {one if count == 1 else many}"


def swaps(number):
    s = str(number)
    return {s[:i] + s[i + 1] + s[i] + s[i + 2:] for i in range(len(s) - 1)} - {s}


def slips(number):
    s, digits = str(number), [""] + list("0123456789")
    edits = {s[:i] + d + s[i + dropped:] for i in range(len(s) + 1) for d in digits for dropped in (0, 1)}
    return (edits | swaps(number)) - {s}


def conflict(a, b):
    return abs(a - b) > max(3, Fraction(max(a, b)) / 3)


def play_and_revision(listing):
    return listing["match"], listing["play"], listing["revision"]


def has_score(listing):
    return any("score" in group for group in listing["groups"])


def scout_of(note):
    """This is enough for the names that are drawn, whose letters are each one character."""
    return re.sub("[İı]", "i", note["scout"]).strip().casefold()


def after_moves(note, moves):
    for source, (number, robot) in moves:
        if source == (note["match"], note["robot"]):
            return {**note, "match": number, "robot": robot}
    return note


class Contest:
    def __init__(self, inputs):
        tasks, listings, top = inputs.tasks, inputs.listings, inputs.top
        notes = [after_moves(note, inputs.moves) for note in inputs.notes]
        self.moved = [note for note, written in zip(notes, inputs.notes) if note != written]
        with_a_score = {play_and_revision(r) for r in listings if has_score(r)}
        kept = [r for r in listings if has_score(r) or play_and_revision(r) not in with_a_score]
        self.tasks, self.listings, self.notes, self.moves = tasks, kept, notes, inputs.moves
        self.our_group, self.rivals, self.skipped = [inputs.team, *inputs.partners], inputs.rivals, inputs.skipped
        self.matches = {
            number: max((r for r in kept if r["match"] == number), key=lambda r: (r["play"], r["revision"]))
            for number in (r["match"] for r in kept)
        }
        self.groups = [(number, g) for number, m in self.matches.items() for g in m["groups"]]
        self.scored = [(number, g) for number, g in self.groups if "score" in g]
        self.robots = sorted({r for _, g in self.groups for r in g["robots"]})
        self.played = Counter(r for _, g in self.scored for r in g["robots"])
        self.seen = {}
        for note in notes:
            if not self.flaw(note):
                self.seen.setdefault((note["match"], note["robot"]), []).append(note)
        self.watched = Counter(robot for _, robot in self.seen)
        self.equations = {
            task: [(g["robots"], g["score"]["tasks"][task]) for _, g in self.scored]
            + [([key[1]], self.median(key, task)) for key in self.seen if self.figures(key, task)]
            for task in tasks
        }
        self.shares = {task: least_squares(sorted(self.played), self.equations[task]) for task in tasks}
        self.free = set(self.robots).difference(self.our_group, *self.rivals, self.skipped)
        self.our_shares = self.shares_of(self.our_group)
        self.weights = {task: self.weight(task) for task in tasks}
        self.fits = {r: self.fit(r) for r in self.robots if r in self.free and self.known(r)}
        self.ranked = sorted(self.fits, key=lambda r: (-self.fits[r][0], r))
        self.chosen, self.passed_over = self.ranked[:top], self.ranked[top:]
        self.doubts = list(self.find_doubts())

    def lineup(self, number, play):
        of_the_play = [r for r in self.listings if (r["match"], r["play"]) == (number, play)]
        last = max(of_the_play, key=lambda r: r["revision"], default=self.matches[number])
        return [robot for group in last["groups"] for robot in group["robots"]]

    def flaw(self, note):
        match = self.matches.get(note["match"])
        if not match:
            return "there's no such match"
        play = note.get("play") or 1
        if play > match["play"]:
            return "there's no such play of that match"
        its_plays = [p for p in range(1, match["play"] + 1) if note["robot"] in self.lineup(note["match"], p)]
        if not its_plays:
            return "that robot isn't in that match"
        if match["play"] > 1 and not note.get("play"):
            return "the match was replayed, and the note doesn't say which play it saw"
        if play not in its_plays:
            return "that robot is only in another play of that match"
        if play < match["play"]:
            return "replaced"
        group = next(g for g in match["groups"] if note["robot"] in g["robots"])
        if "score" not in group:
            return "waiting"
        recorded = [task for task in self.tasks if note["tasks"].get(task) is not None]
        for task in recorded:
            if note["tasks"][task] > group["score"]["tasks"][task]:
                return f"that's more {task} than its whole group scored"
        return None if recorded else "it has no points for any official task"

    def guesses(self, note):
        if not self.flaw(note).startswith(("there's no such", "that robot", "that's more")):
            return []

        def fits(number, robot):
            play = note.get("play") or self.matches[number]["play"]
            return not self.flaw({**note, "match": number, "robot": robot, "play": play})

        number, robot = note["match"], note["robot"]
        nearby = [n for n in sorted(self.matches) if 0 < abs(n - number) <= 2 or str(n) in swaps(number)]
        alike = sorted(r for n, g in self.groups if n == number for r in g["robots"] if str(r) in slips(robot))
        return [f"match {n}" for n in nearby if fits(n, robot)] + [f"robot {r}" for r in alike if fits(number, r)]

    def figures(self, key, task):
        notes = self.seen.get(key, [])
        return [(scout_of(n), n["tasks"][task]) for n in notes if n["tasks"].get(task) is not None]

    def median(self, key, task):
        return statistics.median(map(Fraction, dict(self.figures(key, task)).values()))

    def find_doubts(self):
        for task in self.tasks:
            for number, robot in self.seen:
                figures = [points for _, points in self.figures((number, robot), task)]
                if any(conflict(a, b) for a in figures for b in figures):
                    yield number, [robot], f"the notes on {task} range from {min(figures)} to {max(figures)}"
            for number, group in self.scored:
                watched = sorted(r for r in group["robots"] if self.figures((number, r), task))
                noted, scored = sum(self.median((number, r), task) for r in watched), group["score"]["tasks"][task]
                if conflict(noted, scored) and (noted > scored or len(watched) == len(group["robots"])):
                    yield number, watched, f"the notes add up to {float(noted):g} {task}, but the group scored {scored}"

    def known(self, robot):
        return [task for task in self.tasks if robot in self.shares[task]]

    def shares_of(self, group):
        """Returns the group's known shares, by task."""
        shares = {task: group_share(sorted(self.played), self.equations[task], group) for task in self.tasks}
        return {task: share for task, share in shares.items() if share}

    def best(self, task):
        return sum(sorted((max(share, 0) for share, _ in self.shares[task].values()), reverse=True)[:len(self.our_group)])

    def weight(self, task):
        if task not in self.our_shares:
            return Fraction(3, 4)
        own, best = self.our_shares[task][0], self.best(task)
        return Fraction(1) if own <= 0 else Fraction(1, 2) if own >= best else 1 - own / (2 * best)

    def fit(self, robot):
        return total_of([(self.weights[task], *self.shares[task][robot]) for task in self.known(robot)])

    def gap_to_cut(self, robot):
        """Returns the squared gap to the nearest robot across the cut, and its variance."""
        other = self.passed_over[0] if robot in self.chosen else self.chosen[-1]
        (a, first), (b, second) = self.fits[robot], self.fits[other]
        return (a - b) ** 2, None if None in (first, second) else first + second

    def is_near_cut(self, robot, errors):
        if robot not in self.fits or not self.passed_over:
            return False
        squared_gap, variance = self.gap_to_cut(robot)
        return variance is None or squared_gap <= errors**2 * variance

    def thin_evidence(self, robot):
        played, watched = self.played[robot], self.watched[robot]
        if not played:
            yield "hasn't played"
            return
        if unknown := [task for task in self.tasks if task not in self.known(robot)]:
            yield f"inseparable in {listed(unknown)}"
        if played < 3:
            yield f"played only {counted(played, 'match', 'matches')}"
        if watched < 2:
            yield "watched in only 1 match" if watched else "no usable notes"
        unrecorded = [task for task in self.tasks if not any(self.figures((n, robot), task) for n in self.matches)]
        if watched and unrecorded:
            yield f"no notes on {listed(unrecorded, 'or')}"
        if any(robot in robots for _, robots, _ in self.doubts):
            yield "its notes conflict"

    def share_cells(self, robot):
        unknown = "inseparable" if self.played[robot] else "-"
        return " ".join(estimate_text(*self.shares[t][robot]) if t in self.known(robot) else unknown for t in self.tasks)

    def summary(self):
        scored = [self.matches[number] for number in {number for number, _ in self.scored}]
        penalties = sum(g["score"]["penalty_points"] for _, g in self.scored)
        flaws = Counter(map(self.flaw, self.notes))
        used, replaced, waiting = (flaws.pop(flaw, 0) for flaw in (None, "replaced", "waiting"))
        yield (
            f"{counted(len(scored), 'match', 'matches')} scored ({sum(m['play'] > 1 for m in scored)} replayed, "
            f"{sum(m['revision'] > 0 for m in scored)} corrected), "
            f"with {counted(penalties, 'penalty point', 'penalty points')} credited to no robot."
        )
        yield (
            f"{counted(used, 'note', 'notes')} used, of {counted(len(self.seen), 'appearance', 'appearances')}. "
            f"Not used: {flaws.total()} to check, {replaced} on replaced plays, {waiting} awaiting a score."
        )
        if self.moves:
            yield f"{counted(len(self.moved), 'note', 'notes')} moved."

    def partners(self):
        if not self.chosen:
            has_options = self.our_group[1:] or self.rivals or self.skipped
            yield "No free robot's share is known." if has_options else "No other robot's share is known yet."
            return
        yield f"Rank Robot Fit Evidence {' '.join(self.tasks)}"
        for place, robot in enumerate(self.chosen, 1):
            fit = ("" if self.known(robot) == self.tasks else "partial ") + estimate_text(*self.fits[robot])
            evidence = "thin" if any(self.thin_evidence(robot)) else "close call" if self.is_near_cut(robot, 1) else "fair"
            yield f"{place} {robot} {fit} {evidence} {self.share_cells(robot)}"
        yield "Fit counts " + listed(
            f"{task} at <{float(100 * weight)!r}>%" + ("" if task in self.our_shares else " (ours is unknown)")
            for task, weight in self.weights.items()
        ) + "."
        # Some best fit gives an inseparable share any value at all, so such a fit has no bound.
        if any(self.known(robot) != self.tasks for robot in self.chosen):
            yield "A partial fit leaves out the inseparable tasks, which could raise or lower it."

    def group_table(self):
        if not self.our_group[1:] and not self.rivals:
            return
        yield f"Group Total {' '.join(self.tasks)}"
        for group in self.our_group, *self.rivals:
            known = self.shares_of(group)
            total = estimate_text(*total_of([(1, *share) for share in known.values()]))
            total = total if len(known) == len(self.tasks) else f"partial {total}" if known else "-"
            unknown = "inseparable" if all(self.played[robot] for robot in group) else "-"
            cells = [estimate_text(*known[task]) if task in known else unknown for task in self.tasks]
            yield f"{','.join(map(str, group))} {total} {' '.join(cells)}"

    def watch_list(self):
        for robot in self.ranked + [r for r in self.robots if r not in self.ranked]:
            if robot not in self.free and robot not in self.our_group:
                continue
            matters = robot in (*self.our_group, *self.chosen) or self.known(robot) != self.tasks or self.is_near_cut(robot, 2)
            reasons = list(self.thin_evidence(robot)) if matters else []
            if self.is_near_cut(robot, 1):
                reasons.append("a close call for the shortlist")
            if reasons:
                yield f"{robot} ({'; '.join(self.matches_due(robot)) or 'no match scheduled'}): {'; '.join(reasons)}"

    def matches_due(self, robot):
        unscored = {number for number, g in self.groups if "score" not in g and robot in g["robots"]}
        overdue = {number for number in unscored if any(later > number for later, _ in self.scored)}
        if unscored - overdue:
            yield f"next in match {min(unscored - overdue)}"
        if overdue:
            yield f"match {min(overdue)} has no score"

    def share_table(self):
        yield f"Robot Played Watched {' '.join(self.tasks)}"
        for robot in self.robots:
            yield f"{robot} {self.played[robot]} {self.watched[robot]} {self.share_cells(robot)}"

    def inseparable(self):
        for task in self.tasks:
            for robots, total in tangles(sorted(self.played), self.equations[task]):
                yield f"{task}: {listed(robots)}" + ("" if total is None else f" ({tenths(total)} between them)")

    def unused_notes(self):
        for note in self.notes:
            if self.flaw(note) not in (None, "replaced", "waiting"):
                question = f" Was it {listed(self.guesses(note), 'or')}?" if self.guesses(note) else ""
                yield f"Match {note['match']}, robot {note['robot']}, by {note['scout']}: {self.flaw(note)}.{question}"
        recorded = {task for note in self.notes for task, points in note["tasks"].items() if points is not None}
        for task in sorted(recorded - set(self.tasks)):
            yield f"Points for \"{task}\": that isn't an official task."

    def doubtful_notes(self):
        for number, robots, text in self.doubts:
            yield f"Match {number}, {'robot' if len(robots) == 1 else 'robots'} {listed(robots)}: {text}."

    def report(self):
        """Returns the lines under each title. The summary has no title."""
        sections = {
            "": self.summary(),
            f"Partners for {listed(self.our_group)}": self.partners(),
            "Groups so far": self.group_table(),
            "Worth watching again": self.watch_list(),
            "Each robot's points per match (± one standard error)": self.share_table(),
            "Can't be separated": self.inseparable(),
            "Notes to check, which weren't used": self.unused_notes(),
            "Notes to check, which were used": self.doubtful_notes(),
        }
        return {title: lines for title, section in sections.items() if (lines := list(section))}

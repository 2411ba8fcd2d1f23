# Draws small contests with replays, corrections, ties and faulty notes.
from program import Inputs

# Many of these numbers are one slip apart.
ROBOTS = [1, 2, 11, 12, 21, 25, 112, 121, 245, 254, 2540, 971]
MATCHES = [*range(1, 15), 21, 31, 41, 120]
SCOUTS = ["Işık", "işik ", " IŞİK", "Isik", "Cy", "Di"]


def drawn_contest(rng):
    """Small scores and little noise make ties, and few matches or notes make thin evidence."""
    tasks = ["cargo", "auto", "climb"][:rng.randint(1, 3)]
    robots = rng.sample(ROBOTS, rng.randint(4, 9))
    ceiling, noise = rng.choice([(3, 0), (4, 0), (3, 1), (3, 2), (12, 3), (40, 9)])
    skill = {robot: {task: rng.randrange(ceiling) for task in tasks} for robot in robots}
    size, watched, sloppy = rng.randint(1, 3), rng.choice([0, 0.2, 0.9]), rng.choice([0, 0.1, 0.4])
    noted_tasks = rng.choice([tasks, tasks, tasks[:1], tasks[:2]])
    listings, notes = [], []

    def note(number, play, robot, did):
        figures = {task: max(0, did[task] + rng.randint(-noise, noise) // 2) for task in noted_tasks}
        right = {"scout": rng.choice(SCOUTS), "match": number, "robot": robot, "tasks": figures}
        if play > 1 or rng.random() < 0.5:
            right["play"] = play
        slips = [
            {"match": rng.choice(MATCHES)},
            {"match": int(str(number)[::-1])},
            {"robot": rng.choice(ROBOTS)},
            {"play": rng.choice([None, 1, 2, 3])},
            {"tasks": {task: rng.choice([None, 0, points, 2 * points]) for task, points in figures.items()}},
            {"tasks": {rng.choice([*tasks, "defense"]): rng.randrange(ceiling)}},
        ]
        return {**right, **rng.choice(slips)} if rng.random() < sloppy else right

    for number in rng.sample(MATCHES, rng.randint(1, rng.choice([5, len(MATCHES)]))):
        for play in range(1, rng.choice([1, 1, 1, 1, 2, 3]) + 1):
            playing = rng.sample(robots, min(2 * size, len(robots)))
            sides = playing[::2], playing[1::2]
            for revision in range(rng.choice([1, 1, 1, 2, 3])):
                did = {r: {task: skill[r][task] + rng.randint(0, noise) for task in tasks} for r in playing}
                groups = [{"robots": side} for side in sides]
                if rng.random() < 0.9:
                    for group in groups:
                        totals = {task: sum(did[r][task] for r in group["robots"]) for task in tasks}
                        group["score"] = {"tasks": totals, "penalty_points": rng.choice([0, 1, 50])}
                listings += [{"match": number, "play": play, "revision": revision, "groups": groups}] * rng.randint(1, 2)
            for robot in playing:
                if rng.random() < watched:
                    notes += [note(number, play, robot, did[robot]) for _ in range(rng.randint(1, 4))]
    rng.shuffle(listings)
    rng.shuffle(notes)
    latest = max(listings, key=lambda r: (r["match"], r["play"], r["revision"]))
    return Inputs(tasks, listings, notes, team=latest["groups"][0]["robots"][0], top=rng.choice([1, 2, 3, 4, 8]))

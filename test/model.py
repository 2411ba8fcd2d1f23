# A plain model of the program, in exact fractions.
from fractions import Fraction


def least_squares(robots, equations):
    """Gauss-Jordan on the normal equations. Returns (share, variance) for separable robots."""
    n = len(robots)
    rows = [
        [Fraction(sum(a in members and b in members for members, _ in equations)) for b in robots]
        + [Fraction(sum(total for members, total in equations if a in members))]
        + [Fraction(a == b) for b in robots]
        for a in robots
    ]
    pivots = []
    for column in range(n):
        top = len(pivots)
        found = next((i for i in range(top, n) if rows[i][column]), None)
        if found is None:
            continue
        rows[top], rows[found] = rows[found], rows[top]
        pivot = [x / rows[top][column] for x in rows[top]]
        rows = [pivot if i == top else [x - row[column] * p for x, p in zip(row, pivot)] for i, row in enumerate(rows)]
        pivots.append(column)
    fit = {robots[column]: row[n] for column, row in zip(pivots, rows)}
    squares = sum((total - sum(fit.get(r, 0) for r in members)) ** 2 for members, total in equations)
    spare = len(equations) - len(pivots)
    return {
        robots[column]: (row[n], squares / spare * row[n + 1 + column] if spare else None)
        for column, row in zip(pivots, rows)
        if sum(x != 0 for x in row[:n]) == 1
    }

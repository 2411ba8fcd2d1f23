# Compares every line that the built program prints with model.py's.
import re

from model import Contest
from program import printed_report

# The order of these sections' lines isn't specified.
UNORDERED = ["Can't be separated", "Notes to check, which were used"]


def sections_of(report):
    summary, *rest = (part.splitlines() for part in report.split("\n\n"))
    return {"": summary, **{title: lines for title, *lines in rest}}


def is_printed_as(expected, line):
    """Spacing aside, the line has to be the model's, with each <number> rounded to a tenth or a percent."""
    parts = re.split(r"<(.*?)>", " ".join(expected.split()))
    words, numbers = parts[::2], parts[1::2]
    shapes = [r"(\d+)" if after.startswith("%") else r"((?!-0\.0)-?\d+\.\d)" for after in words[1:]]
    found = re.fullmatch("".join(re.escape(w) + shape for w, shape in zip(words, shapes + [""])), " ".join(line.split()))
    return found and all(
        abs(float(text) - float(number)) <= (0.05 if "." in text else 0.5) + 1e-9
        for text, number in zip(found.groups(), numbers)
    )


def check(name, inputs):
    contest, report = Contest(inputs), printed_report(inputs)
    expected, printed = contest.report(), sections_of(report)
    assert list(printed) == list(expected), f"{name}: expected the sections {list(expected)} in\n{report}"
    for title in expected:
        arrange = sorted if title in UNORDERED else list
        for wanted, line in zip(arrange(expected[title]), arrange(printed[title]), strict=True):
            assert is_printed_as(wanted, line), f"{name}: expected\n  {wanted}\nfor\n{line}\nin\n{report}"
    return contest, report


def expect_each_met(cases, met):
    """Each case has to turn up a few times, or the drawn contests wouldn't be testing it. No other may."""
    rare = {case: met[case] for case in cases if met[case] < 3}
    unnamed = set(met) - set(cases)
    assert not rare and not unnamed, (rare, unnamed)

#!/usr/bin/env python3
"""Checks what the built program prints against Python's own fractions, on random equations."""
import os
import random
import re
import subprocess
from fractions import Fraction
from xml.etree import ElementTree

SVG = "{http://www.w3.org/2000/svg}"
rng = random.Random(1)


def run(*arguments):
    return subprocess.run([os.environ["PROGRAM"], *arguments], capture_output=True, text=True)


def random_sum(depth, has_letter):
    terms = [random_term(depth, has_letter) for _ in range(rng.randint(1, 3))]
    return rng.choice(["", "", "-"]) + terms[0] + "".join(rng.choice("+-") + t for t in terms[1:])


def random_term(depth, has_letter):
    number = rng.choice(["0", "1", "1", "2", "2", "3", "4", "6", "0.5", "2/3", "4/6"])
    simple = [number, "x", number + "x", "x/" + number] if has_letter else [number]
    if depth == 0 or rng.random() < 0.6:
        return rng.choice(simple)
    inner, plain = random_sum(depth - 1, has_letter), random_sum(depth - 1, False)
    return rng.choice(
        [f"({inner})", f"{number}({inner})", f"({inner})/({plain})", f"({plain})({inner})"]
    )


def value(side, x):
    code = side.replace("−", "-").replace("·", "*").replace(" ", "")
    code = re.sub(r"(?<=[\dx)])(?=[x(])", "*", code)
    code = re.sub(r"[\d.]+", lambda number: f"Fraction('{number[0]}')", code)
    return eval(code, {"Fraction": Fraction, "x": Fraction(x)})


def sides(line, x):
    return [value(side, x) for side in re.split("[=≟≠]", line)]


def solutions(line):
    at_zero, at_one = (left - right for left, right in (sides(line, 0), sides(line, 1)))
    if at_zero != at_one:
        return at_zero / (at_zero - at_one)
    return "every" if at_zero == 0 else "none"


def check_text(typed, text, expected):
    solving, *checks, verdict = text.split("\n\n")
    for line in re.findall(r"^      (.*)", solving, re.M):
        assert solutions(line) == expected, line

    for before, after in re.findall(r"(?:: |; )([^;:\n]*) makes ([^;\n]*?)(?=;|\.$)", text, re.M):
        assert all(value(before, x) == value(after, x) for x in (0, 1)), (before, after)

    tried = [value(chapter.split("\n")[0].split("=")[1], 0) for chapter in checks]
    assert tried == ([] if "x" not in typed else [1, 2] if type(expected) is str else [expected])
    for x, chapter in zip(tried, checks):
        lines = re.findall(r"^      (.*)", chapter, re.M)
        assert all(sides(line, x) == sides(typed, x) for line in lines), chapter
        assert (" ≠ " if expected == "none" else " = ") in lines[-1], chapter

    assert verdict.replace("−", "-") == {
        "none": "There is no solution.\n",
        "every": "Every number is a solution.\n",
    }.get(expected, f"The only solution is x = {expected}.\n")


def check(typed):
    """Returns which kind of equation it was."""
    printed = run(typed)
    try:
        expected = solutions(typed)
    except ZeroDivisionError:
        assert printed.returncode == 1 and "divides by zero" in printed.stderr
        return "refused"

    assert printed.returncode == 0, printed.stderr
    text = run("--text", typed).stdout
    check_text(typed, text, expected)
    assert ElementTree.fromstring(printed.stdout).find(SVG + "desc").text == text
    return expected if type(expected) is str else "one"


kinds = set()
for _ in range(int(os.environ.get("EQUATIONS", 400))):
    left = random_sum(2, True)
    equation = f"{left}={left if rng.random() < 0.05 else random_sum(2, True)}"
    try:
        kinds.add(check(equation))
    except AssertionError as error:
        raise SystemExit(f"wrong output for {equation}: {error}")

assert kinds == {"one", "none", "every", "refused"}, kinds

#!/usr/bin/env python3
"""Checks what the built program prints against Python's own fractions, on random equations.

Each is then run again as an inequality, and its lesson is compared with the equation's. Both are
also run with --decimal.
"""
import decimal
import math
import operator
import os
import random
import re
import subprocess
from collections import Counter
from fractions import Fraction
from xml.etree import ElementTree

SVG = "{http://www.w3.org/2000/svg}"
rng = random.Random(1)
spelling = random.Random(2)
signs = random.Random(3)
headlines = set()
turning_headlines = set()

SIGN = "[<>≤≥]\\??|[=≟≠]"
TESTS = {"<": operator.lt, ">": operator.gt, "≤": operator.le, "≥": operator.ge}
TURNED = {"<": ">", ">": "<", "≤": "≥", "≥": "≤"}


def run(*arguments):
    return subprocess.run([os.environ["PROGRAM"], *arguments], capture_output=True, text=True)


def random_sum(depth, has_letter):
    terms = [random_term(depth, has_letter) for _ in range(rng.randint(1, 3))]
    return rng.choice(["", "", "-"]) + terms[0] + "".join(rng.choice("+-") + t for t in terms[1:])


def random_term(depth, has_letter):
    number = rng.choice(["0", "1", "1", "2", "2", "3", "4", "6", "0.5", "2/3", "4/6"])
    simple = [number, "x", number + "x", "x/" + number] if has_letter else [number]
    simple.append(f"{rng.choice(simple)}÷{rng.choice(['2', '0.5', '1/2', '3/4'])}")
    if depth == 0 or rng.random() < 0.6:
        return rng.choice(simple)
    inner, plain = random_sum(depth - 1, has_letter), random_sum(depth - 1, False)
    return rng.choice(
        [f"({inner})", f"{number}({inner})", f"({inner})/({plain})", f"({plain})({inner})"]
    )


def respelled(typed):
    """Returns the same equation with another letter, and the signs that a word processor uses."""
    # The two division signs differ only where they're mixed.
    slash = "/" if "÷" in typed else spelling.choice("/÷")
    others = {"x": "Q", "-": "-−–", "/": slash, "(": "[", ")": "]"}
    spaces = ["", "", " ", "\t", "\u00a0", "\u2009", "\u202f"]
    tokens = re.findall(r"[\d.]+|.", typed)
    return "".join(spelling.choice(others.get(t, [t])) + spelling.choice(spaces) for t in tokens)


def value(side, x):
    code = side.replace("−", "-").replace("·", "*").replace(" ", "")
    code = re.sub(r"÷([\d./]+)", r"/(\1)", code)
    code = re.sub(r"(?<=[\dx)])(?=[x(])", "*", code)
    code = re.sub(r"[\d.]+", lambda number: f"Fraction('{number[0]}')", code)
    return eval(code, {"Fraction": Fraction, "x": Fraction(x)})


def sides(line, x):
    return [value(side, x) for side in re.split(SIGN, line)]


def solutions(line):
    at_zero, at_one = (left - right for left, right in (sides(line, 0), sides(line, 1)))
    if at_zero != at_one:
        return at_zero / (at_zero - at_one)
    return "every" if at_zero == 0 else "none"


def mentions(line, *terms):
    return all(term.lstrip("−").replace(" ", "") in line.replace(" ", "") for term in terms)


def phrase_holds(headline, phrase, before, after, x):
    """True if these words are true of the step between two lines, when the letter is x."""
    old, new = sides(before, x), sides(after, x)

    def says(pattern, *headlines):
        return headline in headlines and re.fullmatch(pattern, phrase)

    def adds_up(terms, total):
        is_there = mentions(before, *terms) and new == old
        return is_there and sum(value(term, x) for term in terms) == value(total, x)

    working_out = ["Work out the insides first", "Work out each term", "Add up each side"]
    if m := (
        says("(.*) is (.*)", "Write the decimals as fractions")
        or says("(.*) makes (.*)", "Multiply and divide", *working_out)
    ):
        return adds_up([m[1]], m[2]) and mentions(after, m[2])
    if m := says("(.*) make (.*)", "Combine like terms"):
        return adds_up(re.split(", | and ", m[1]), m[2]) and mentions(after, m[2])
    if m := says("(.*) and (.*) are opposites", "Cancel what adds up to zero"):
        return adds_up([m[1], m[2]], "0")
    if says("adding 0 changes nothing", "Cancel what adds up to zero"):
        return adds_up(["0"], "0")

    distributing = "Multiply out the parentheses"
    if m := says("(.*) multiplies each term of (.*)", distributing):
        return new == old and f"{m[1]}({m[2]})".replace(" ", "") in before.replace(" ", "")
    if m := says("the minus sign changes each sign in (.*)", distributing):
        return new == old and f"−({m[1]})".replace(" ", "") in before.replace(" ", "")
    if m := says("(.*) doesn't need its parentheses", distributing):
        return new == old and f"({m[1]})" in before

    scaling = r"multiply (?:every term on )?both sides by (.*?)(, the least common denominator)?"
    if m := says(scaling, "Clear the fractions", "Change the signs"):
        return new == [side * value(m[1], x) for side in old]
    if m := says("divide both sides by (.*)", "Divide to leave the unknown alone"):
        return new == [side / value(m[1], x) for side in old]

    crossing = "Collect the unknown on one side", "Move the number to the other side"
    adding = r"add (.*) to both sides, so −\1 crosses over as (\+\1)(, leaving 0)?"
    subtracting = r"subtract (.*) from both sides, so it crosses over as (−\1)(, leaving 0)?"
    if m := says(adding, *crossing) or says(subtracting, *crossing):
        is_right_kind = ("x" in m[1]) == (headline == crossing[0])
        return is_right_kind and new == [side + value(m[2], x) for side in old]
    if says("an equation means the same when it's read backward", "Swap the sides"):
        return new == old[::-1]
    if m := says("write (.*) in place of x", "Put the number in"):
        return "x" not in after and new == sides(before, value(m[1], 0))
    return False


def sums_in(line):
    """Returns the terms of each sum, however deep. A sum inside a term is written there as ?."""
    sums = []

    def take_out(inside):
        terms = re.split(" (?=[+−] )", inside[1].strip())
        if len(terms) == 1:
            return f"[{inside[1]}]"
        sums.append([term.replace("[", "(").replace("]", ")") for term in terms])
        return "?"

    text = "".join(f"({side})" for side in re.split(SIGN, line))
    while "(" in text:
        text = re.sub(r"\(([^()]*)\)", take_out, text)
    return sums


def count_zeros_and_pairs(terms):
    counts = Counter((value(term, 0), value(term, 1)) for term in terms if "?" not in term)
    zeros = counts.pop((0, 0), 0)
    return zeros + sum(min(n, counts[-a, -b]) for (a, b), n in counts.items()) // 2


def skips_nothing(headline, phrases, before, after):
    """True unless this kind of step has to act everywhere in its line, and leaves a place out."""
    if headline == "Write the decimals as fractions":
        listed = [phrase.split(" is ")[0] for phrase in phrases]
        return listed == re.findall(r"\d+\.\d+", before) and "." not in after
    if headline == "Cancel what adds up to zero":
        return len(phrases) == sum(map(count_zeros_and_pairs, sums_in(before)))
    return True


def check_captions(chapter):
    _, *rows, closing = chapter.split("\n")
    for before, caption, after in zip(rows[::2], rows[1::2], rows[2::2]):
        headline, phrases = caption.strip().removesuffix(".").split(": ")
        headlines.add(headline)
        assert re.split(SIGN, before) != re.split(SIGN, after), f"{after} is repeated"
        for phrase in phrases.split("; "):
            assert all(phrase_holds(headline, phrase, before, after, x) for x in (0, 1)), phrase
        assert skips_nothing(headline, phrases.split("; "), before, after), f"{caption} skips some"

    return rows[-1].strip(), closing.strip()


def written(number):
    return str(number).replace("-", "−")


def closing_of_check(x, left, right, expected):
    outcome = f"both sides come to {written(left)}"
    if left != right:
        outcome = f"the sides differ by {abs(left - right)}"
    if type(expected) is not str:
        return f"It checks out: {outcome}."
    if x == 1:
        return ("1 works" if left == right else "1 doesn't work") + f": {outcome}."
    reason = "and in a linear equation, a gap that's the same twice never changes"
    return ("2 works too" if left == right else "2 doesn't work either") + f": {outcome}, {reason}."


def check_text(typed, text, expected):
    solving, *checks, verdict = text.split("\n\n")
    for line in re.findall(r"^      (.*)", solving, re.M):
        assert solutions(line) == expected, line

    last, closing = check_captions(solving)
    assert closing == {
        "none": f"No solution: {last} is false, whatever x is.",
        "every": f"Every number works: {last} is true, whatever x is.",
    }.get(expected, f"Solved: x has to be {written(expected)}."), closing

    tried = [value(chapter.split("\n")[0].split("=")[1], 0) for chapter in checks]
    assert tried == ([] if "x" not in typed else [1, 2] if type(expected) is str else [expected])
    for x, chapter in zip(tried, checks):
        lines = re.findall(r"^      (.*)", chapter, re.M)
        assert all(sides(line, x) == sides(typed, x) for line in lines), chapter
        assert (" ≠ " if expected == "none" else " = ") in lines[-1], chapter
        _, closing = check_captions(chapter)
        assert closing == closing_of_check(x, *sides(typed, x), expected), closing

    assert verdict.replace("−", "-") == {
        "none": "There is no solution.\n",
        "every": "Every number is a solution.\n",
    }.get(expected, f"The only solution is x = {expected}.\n")


def sign_in(line):
    return re.search(SIGN, line)[0]


def holds(line, x):
    return TESTS[sign_in(line)](*sides(line, x))


def ray(line):
    """Returns an inequality's solutions as a sign and a boundary, by trying numbers in it."""
    boundary = solutions(line)
    if type(boundary) is str:
        return "every" if holds(line, 0) else "none"
    around = [holds(line, boundary + step) for step in (-1, 0, 1)]
    [sign] = [sign for sign, test in TESTS.items() if around == [test(n, 0) for n in (-1, 0, 1)]]
    return sign, boundary


def check_turns(rows, plain_rows):
    """Compares the lines and captions of the solving with those for the equation."""
    assert [re.sub(SIGN, "=", line) for line in rows[::2]] == plain_rows[::2]
    for before, caption, plain, after in zip(rows[::2], rows[1::2], plain_rows[1::2], rows[2::2]):
        sign = sign_in(before)
        turning = f"{sign} turns into {TURNED[sign]}."
        if plain.startswith("  Swap the sides"):
            assert caption == f"  Swap the sides: read backward, {turning}", caption
        elif re.search("(divide|multiply) both sides by −", plain):
            assert caption == f"{plain[:-1]}, which is negative, so {turning}", caption
        else:
            assert caption == plain and sign_in(after) == sign, caption
            continue
        assert sign_in(after) == TURNED[sign], after
        turning_headlines.add(caption.split(":")[0])


def check_trial(typed, chapter, x, ending):
    assert chapter.startswith(f"Check x = {written(x)}\n"), chapter
    sign, (left, right) = sign_in(typed), sides(typed, x)
    lines = re.findall(r"^      (.*)", chapter, re.M)
    assert all(sides(line, x) == [left, right] for line in lines), chapter
    assert [sign_in(line) for line in lines[:-1]] == [sign] + [sign + "?"] * (len(lines) - 2)

    last, closing = check_captions(chapter)
    found = "<" if left < right else ">" if left > right else "="
    assert last == written(f"{left} {found} {right}"), last
    verb, truth = ("works", "true") if holds(typed, x) else ("doesn't work", "false")
    assert closing == written(f"{x} {verb}: {left} {sign} {right} is {truth}{ending}."), closing


def check_inequality(typed, text, equation_text):
    expected = ray(typed)
    solving, *checks, verdict = text.split("\n\n")
    _, *rows, closing = solving.split("\n")
    assert all(ray(line) == expected for line in rows[::2]), solving
    check_turns(rows, equation_text.split("\n\n")[0].split("\n")[1:-1])

    if type(expected) is str:
        headline, truth, answer = {
            "none": ("No solution", "false", "There is no solution"),
            "every": ("Every number works", "true", "Every number is a solution"),
        }[expected]
        assert closing == f"  {headline}: {rows[-1].strip()} is {truth}, whatever x is.", closing
        trials = [(1, ""), (2, ", and the gap between the sides never changes")] * ("x" in typed)
    else:
        sign, boundary = expected
        words, interval, beyond = {
            "<": ("less than", f"(−∞, {boundary})", math.ceil(boundary) - 1),
            "≤": ("at most", f"(−∞, {boundary}]", math.ceil(boundary) - 1),
            ">": ("greater than", f"({boundary}, ∞)", math.floor(boundary) + 1),
            "≥": ("at least", f"[{boundary}, ∞)", math.floor(boundary) + 1),
        }[sign]
        assert closing == f"  Solved: x has to be {words} {written(boundary)}.", closing
        answer = written(f"The solutions are x {sign} {boundary}, the interval {interval}")
        trials = [(boundary, ""), (beyond, "")]

    assert verdict == f"{answer}.\n" and len(checks) == len(trials), verdict
    for chapter, (x, ending) in zip(checks, trials):
        check_trial(typed, chapter, x, ending)
    return expected if type(expected) is str else expected[0]


def check_as_inequality(equation, sign):
    """Returns which kind of inequality it was."""
    typed = equation.replace("=", sign)
    plain, printed = run("--text", equation), run("--text", typed)
    assert printed.returncode == plain.returncode, printed.stderr
    assert printed.stderr == plain.stderr.replace("=", sign)
    if plain.returncode != 0:
        return "refused"

    picture = run(typed.replace("≤", "<=").replace("≥", ">=")).stdout
    assert ElementTree.fromstring(picture).find(SVG + "desc").text == printed.stdout
    return check_inequality(typed, printed.stdout, plain.stdout)


def check_as_decimal(typed):
    """Compares the lessons with and without --decimal. Returns which kind of answer they have."""
    plain, printed = run("--text", typed), run("--text", "--decimal", typed)
    assert (printed.returncode, printed.stderr) == (plain.returncode, plain.stderr), printed.stderr
    answer = "refused" if plain.returncode != 0 else solutions(typed)
    if type(answer) is str or answer.denominator == 1:
        assert printed.stdout == plain.stdout
        return "no fraction"

    exactly = decimal.Context(prec=1000, traps=[decimal.Inexact])
    try:
        digits = written(f"{exactly.divide(answer.numerator, answer.denominator):f}")
    except decimal.Inexact:
        assert printed.stdout == plain.stdout
        return "endless"

    solving, *checks, verdict = plain.stdout.split("\n\n")
    *rows, closing = solving.split("\n")
    fraction = written(answer)
    step = f"  Write the answer as a decimal: {fraction} is {digits}."
    line, closing, verdict = (t.replace(fraction, digits) for t in (rows[-1], closing, verdict))
    solving = "\n".join([*rows, step, line, closing])
    assert printed.stdout == "\n\n".join([solving, *checks, verdict]), printed.stdout

    picture = ElementTree.fromstring(run("--decimal", typed).stdout)
    assert picture.find(SVG + "desc").text == printed.stdout
    return "decimal"


def check(typed):
    """Returns which kind of equation it was."""
    printed = run(typed)
    try:
        expected = solutions(typed)
    except ZeroDivisionError:
        assert printed.returncode == 1 and "divides by zero" in printed.stderr
        return "refused"

    assert printed.returncode == 0, printed.stderr
    text = run("--text", typed).stdout
    check_text(typed, text, expected)
    assert run("--text", "--", respelled(typed)).stdout.replace("Q", "x") == text
    assert ElementTree.fromstring(printed.stdout).find(SVG + "desc").text == text
    return expected if type(expected) is str else "one"


kinds, inequality_kinds, decimal_kinds = set(), set(), set()
for _ in range(int(os.environ.get("EQUATIONS", 400))):
    left = random_sum(2, True)
    equation = f"{left}={left if rng.random() < 0.05 else random_sum(2, True)}"
    sign = signs.choice("<>≤≥")
    try:
        kinds.add(check(equation))
        inequality_kinds.add(check_as_inequality(equation, sign))
        decimal_kinds.update(map(check_as_decimal, [equation, equation.replace("=", sign)]))
    except AssertionError as error:
        raise SystemExit(f"wrong output for {equation}, or for it with {sign}: {error}")

assert kinds == {"one", "none", "every", "refused"}, kinds
assert inequality_kinds == {*"<>≤≥", "none", "every", "refused"}, inequality_kinds
assert decimal_kinds == {"no fraction", "endless", "decimal"}, decimal_kinds
assert len(turning_headlines) == 3, turning_headlines
assert len(headlines) == 15, f"some kind of step was never taken: {headlines}"

#!/usr/bin/env python3
"""Plays the built program's SVG in Chromium, which the viewer in src/viewer.tests only imitates."""
import html
import json
import os
import re
import shutil
import subprocess
import sys

EQUATIONS = [
    "2(x + 1)/3 - x/4 = 0.5 - (x - 2)",
    "4 + x - 4 = x + 1",
    "1/2 <= 1 - x/3",
    "4 - n < 6",
]
RUNS = [[typed] for typed in EQUATIONS] + [["--decimal", "8x + 3 <= 0"]]
OPTIONS = [
    "--headless",
    "--no-sandbox",  # It only opens our own page, and can't otherwise run as root.
    "--disable-background-networking",
    "--user-data-dir=profile",
    "--virtual-time-budget=5000",
    "--dump-dom",
]

HELPERS = """
function opacityOf(shape) {
  let opacity = 1;
  for (let at = shape; !at.matches("svg"); at = at.parentNode) {
    opacity *= getComputedStyle(at).opacity;
  }
  return opacity;
}
"""

# Lists the symbols that are painted on the lower line when each step comes to rest, for two loops.
# A step takes 5 seconds.
WATCH = """
const svg = document.querySelector("svg");
const seconds = (element, name) => element.getAttribute(name).match(/(\\d+)ms/)[1] / 1000;

function isPainted(shape) {
  const style = getComputedStyle(shape);
  const paint = shape.matches(".stroke") ? style.stroke : style.fill;
  return paint == "rgb(31, 41, 55)" && opacityOf(shape) > 0.99 && style.visibility == "visible";
}

function symbol(shape) {
  if (shape.matches("text")) return shape.textContent;
  if (shape.matches("circle")) return "dot";
  const { width, height } = shape.getBBox();

  // A wedge starts at its open end, and is longer if it has a bar under it.
  const length = shape.getTotalLength();
  const [opensLeft, opensRight] = length > 150 ? "≥≤" : "><";
  if (height > 30 && length > 110) return shape.getPointAtLength(0).x < 0 ? opensLeft : opensRight;
  return height == 0 ? "dash" : width == height ? "plus" : height < width ? "equals" : "slash";
}

function lowerLine(time) {
  svg.setCurrentTime(time);
  const shapes = [...svg.querySelectorAll(".math :is(text, circle, .stroke)")];
  return shapes.filter(shape => {
    const { top, bottom } = shape.getBoundingClientRect();
    return top > 340 && bottom < 564 && isPainted(shape);
  }).map(symbol);
}

svg.pauseAnimations();
const steps = [...svg.querySelectorAll(":scope > g > [attributeName=display]")]
  .filter(display => /Step \\d+ of/.test(display.parentNode.textContent));
const seen = [0, seconds(steps[0], "dur")].flatMap(loop =>
  steps.map(display => lowerLine(loop + seconds(display, "begin") + 0.85 * 5)));
return seen;
"""

# Lists the words that each film shows at each of `times`, with their places and opacities. The
# films play together, or else each in turn while the others stand still.
SNAPSHOTS = """
function snapshot(svg) {
  const corner = svg.getBoundingClientRect();
  return [...svg.querySelectorAll("text")].filter(t => t.getClientRects().length).map(text => {
    const { left, top } = text.getBoundingClientRect();
    return [text.textContent, left - corner.left, top - corner.top, 100 * opacityOf(text)];
  });
}

const films = [...document.querySelectorAll("svg")];
films.forEach(svg => svg.pauseAnimations());
if (!together) {
  return films.map(svg => times.map(time => {
    svg.setCurrentTime(time);
    return snapshot(svg);
  }));
}

const seen = times.map(time => {
  films.forEach(svg => svg.setCurrentTime(time));
  return films.map(snapshot);
});
return films.map((_, film) => seen.map(snapshots => snapshots[film]));
"""

# Lists the moments at which a bar is moving, can be seen, and is on a letter that can be seen. The
# program works out where each one flies, so this checks that a browser agrees.
CROSSINGS = """
const svg = document.querySelector("svg");

// A letter is taken to reach from its baseline to the top of an x.
function ink(shape) {
  const { x, y, width } = shape.getBBox();
  const baseline = +shape.getAttribute("y");
  const [top, bottom] = shape.matches("text") ? [baseline - 45, baseline] : [y, y];
  const [a, b] = [[x + 3, top], [x + width - 3, bottom]].map(
    point => new DOMPoint(...point).matrixTransform(shape.getCTM()));
  return { left: a.x, top: a.y, right: b.x, bottom: b.y };
}

svg.pauseAnimations();
const crossings = [];
let flying = 0;
for (const display of svg.querySelectorAll(":scope > g > [attributeName=display]")) {
  const [scene, start] = [display.parentNode, parseInt(display.getAttribute("begin")) / 1000];
  if (!/Step \\d+ of/.test(scene.textContent)) continue;
  const bars = [...scene.querySelectorAll(".stroke")].filter(
    path => /^M\\S+ [-\\d]+h\\d+$/.test(path.getAttribute("d")) && path.getTotalLength() > 50);
  const heights = new Map();
  for (let time = start + 0.5; time < start + 3.5; time += 0.02) {
    svg.setCurrentTime(time);
    const letters = [...scene.querySelectorAll(".letter")].filter(opacityOf).map(ink);
    for (const bar of bars) {
      const { left, right, top } = ink(bar);
      const isFlying = top != (heights.get(bar) ?? top) && opacityOf(bar) > 0;
      heights.set(bar, top);
      flying += isFlying;
      const isOn = box => box.left < right && left < box.right && box.top < top && top < box.bottom;
      if (isFlying && letters.some(isOn)) crossings.push(time);
    }
  }
}
return [flying, crossings];
"""

# Parentheses are left out, since a stacked fraction needs fewer than a typed one.
NAMES = {
    "+": ["plus"],
    "−": ["dash"],
    "/": ["dash"],
    "·": ["dot"],
    "=": ["equals"],
    "≟": ["equals", "?"],
    "≠": ["equals", "slash"],
}


def output(*command):
    return subprocess.run(command, capture_output=True, text=True, check=True, timeout=120).stdout


def film(*arguments):
    return output(os.environ["PROGRAM"], *arguments)


def play(svgs, script):
    """Pastes the films into one page, and returns what the script does."""
    report = f"document.body.textContent = JSON.stringify((() => {{{script}}})())"
    with open("page.html", "w", encoding="utf-8") as page:
        page.write('<!doctype html><meta charset="utf-8"><body style="margin: 0; width: 1280px">')
        page.write("".join(svgs))
        # An SVG's clock doesn't start until just after the page has loaded.
        page.write(f"<script>{HELPERS} onload = () => setTimeout(() => {report}, 100)</script>")

    dom = output(chromium, *OPTIONS, "page.html")
    return json.loads(html.unescape(re.search("<body.*?>(.*)</body>", dom, re.S)[1]))


def symbols(line):
    return [name for t in re.findall(r"[\d.]+|[^ ()]", line) for name in NAMES.get(t, [t])]


def snapshots(svgs, times, together=True):
    return play(svgs, f"const [times, together] = {json.dumps([times, together])}; {SNAPSHOTS}")


def expect_alike(seen, expected, what):
    for index, (words, others) in enumerate(zip(seen, expected, strict=True)):
        assert words and [word[0] for word in words] == [word[0] for word in others], (what, index)
        for word, other in zip(words, others):
            assert all(abs(a - b) < 0.1 for a, b in zip(word[1:], other[1:])), (what, word, other)


chromium = shutil.which("chromium")
if not chromium:
    with open(os.environ["SKIP_FILE"], "w") as reason:
        reason.write("Chromium isn't installed")
    sys.exit()

for arguments in RUNS:
    text = output(os.environ["PROGRAM"], "--text", *arguments)
    lines = re.findall(r"^  \S.*\n      (.*)", text, re.M)
    seen = play([film(*arguments)], WATCH)
    assert lines and len(seen) == 2 * len(lines), (arguments, seen)
    for line, painted in zip(2 * lines, seen):
        assert sorted(painted) == sorted(symbols(line)), f"{line} is shown as {painted}"

for typed in [
    "(x + 1)/2 = x/4",
    "2(x + 1)/3 - x/4 = 1/2 - (x - 2)",
    "7 = 2(x - 0.2x)",
    "(x + 1 + 2 + 3 + 4 + 5)/2 = (2/3)x * 2",
]:
    flying, crossings = play([film(typed)], CROSSINGS)
    assert flying and not crossings, f"a bar crosses out x in {typed}, at {crossings}"

# The first film starts again at 52 seconds, while the second is still at its check.
first, second = film("2x+1=7"), film("5-2x>=11")
expect_alike(snapshots([first, second], [54])[1], snapshots([second], [54])[0], "the second film")

# Whatever else is in the page, and however far that has got, a film shows what it does alone.
times = [0.7 * tick for tick in range(300)]
films = [first, second, first, film("2x+1=7", "--seconds", "2"), film("2x+1=9"), second]
alone = {svg: snapshots([svg], times)[0] for svg in set(films)}
for together in [True, False]:
    for place, seen in enumerate(snapshots(films, times, together)):
        expect_alike(seen, alone[films[place]], f"film {place}")

# Every loop is like the first, even at the very moment when one scene gives way to the next.
times = [0.5 * tick for tick in range(104)]
[seen] = snapshots([first], [52 * loop + time for loop in (0, 1, 1000) for time in times])
expect_alike(seen[len(times):], 2 * seen[: len(times)], "a later loop")
for words in seen:
    titles = [text for text, left, top, _ in words if text and left < 50 and top < 50]
    assert len(titles) == 1, titles

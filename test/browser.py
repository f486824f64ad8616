#!/usr/bin/env python3
"""Plays the built program's SVG in Chromium, which the viewer in src/viewer.tests only imitates."""
import html
import json
import os
import re
import shutil
import subprocess
import sys

EQUATIONS = [
    "2(x + 1)/3 - x/4 = 0.5 - (x - 2)",
    "4 + x - 4 = x + 1",
    "1/2 <= 1 - x/3",
    "4 - n < 6",
]
RUNS = [[typed] for typed in EQUATIONS] + [["--decimal", "8x + 3 <= 0"]]
OPTIONS = [
    "--headless",
    "--no-sandbox",  # It only opens our own page, and can't otherwise run as root.
    "--disable-background-networking",
    "--user-data-dir=profile",
    "--virtual-time-budget=5000",
    "--dump-dom",
]

# Lists the symbols that are painted on the lower line when each step comes to rest, for two loops.
WATCH = """
const svg = document.querySelector("svg");
const seconds = (element, name) => element.getAttribute(name).match(/(\\d+)ms/)[1] / 1000;

function isPainted(shape) {
  const style = getComputedStyle(shape);
  const paint = shape.matches(".stroke") ? style.stroke : style.fill;
  let opacity = 1;
  for (let at = shape; at != svg; at = at.parentNode) opacity *= getComputedStyle(at).opacity;
  return paint == "rgb(31, 41, 55)" && opacity > 0.99 && style.visibility == "visible";
}

function symbol(shape) {
  if (shape.matches("text")) return shape.textContent;
  if (shape.matches("circle")) return "dot";
  const { width, height } = shape.getBBox();

  // A wedge starts at its open end, and is longer if it has a bar under it.
  const length = shape.getTotalLength();
  const [opensLeft, opensRight] = length > 150 ? "≥≤" : "><";
  if (height > 30 && length > 110) return shape.getPointAtLength(0).x < 0 ? opensLeft : opensRight;
  return height == 0 ? "dash" : width == height ? "plus" : height < width ? "equals" : "slash";
}

function lowerLine(time) {
  svg.setCurrentTime(time);
  const shapes = [...svg.querySelectorAll(".math :is(text, circle, .stroke)")];
  return shapes.filter(shape => {
    const { top, bottom } = shape.getBoundingClientRect();
    return top > 340 && bottom < 564 && isPainted(shape);
  }).map(symbol);
}

svg.pauseAnimations();
const steps = [...svg.querySelectorAll(":scope > g > set")]
  .filter(set => /Step \\d+ of/.test(set.parentNode.textContent));
const seen = [0, seconds(svg.getElementById("clock"), "dur")].flatMap(loop =>
  steps.map(set => lowerLine(loop + seconds(set, "begin") + 0.85 * seconds(set, "dur"))));
document.body.textContent = JSON.stringify(seen);
"""

# Parentheses are left out, since a stacked fraction needs fewer than a typed one.
NAMES = {
    "+": ["plus"],
    "−": ["dash"],
    "/": ["dash"],
    "·": ["dot"],
    "=": ["equals"],
    "≟": ["equals", "?"],
    "≠": ["equals", "slash"],
}


def output(*command):
    return subprocess.run(command, capture_output=True, text=True, check=True, timeout=120).stdout


def watch(svg):
    with open("page.html", "w", encoding="utf-8") as page:
        page.write('<!doctype html><meta charset="utf-8"><body style="margin: 0; width: 1280px">')
        # An SVG's clock doesn't start until just after the page has loaded.
        page.write(f"{svg}<script>onload = () => setTimeout(() => {{{WATCH}}}, 100)</script>")

    dom = output(chromium, *OPTIONS, "page.html")
    return json.loads(html.unescape(re.search("<body.*?>(.*)</body>", dom, re.S)[1]))


def symbols(line):
    return [name for t in re.findall(r"[\d.]+|[^ ()]", line) for name in NAMES.get(t, [t])]


chromium = shutil.which("chromium")
if not chromium:
    with open(os.environ["SKIP_FILE"], "w") as reason:
        reason.write("Chromium isn't installed")
    sys.exit()

for arguments in RUNS:
    text = output(os.environ["PROGRAM"], "--text", *arguments)
    lines = re.findall(r"^  \S.*\n      (.*)", text, re.M)
    seen = watch(output(os.environ["PROGRAM"], *arguments))
    assert lines and len(seen) == 2 * len(lines), (arguments, seen)
    for line, painted in zip(2 * lines, seen):
        assert sorted(painted) == sorted(symbols(line)), f"{line} is shown as {painted}"

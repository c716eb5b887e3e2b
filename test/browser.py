#!/usr/bin/env python3
"""Plays animations in a real browser, and checks what's on the screen at many moments."""
import os
import re
import shutil
import subprocess
import sys
from pathlib import Path
from xml.etree import ElementTree

EXAMPLES = Path(__file__).resolve().parent.parent / "examples"

# The lines meet so far from their points that the ruler has to slide, both on and back.
SLIDING = """
A = point(0, 0)
B = point(1, 0)
C = point(0, 1)
D = point(1, 0.9)
l = line(A, B)
m = line(D, C)
P = intersect(l, m)
"""

CHECK_MOTION = """
const svg = document.querySelector('svg'), problems = [];
const all = selector => [...svg.querySelectorAll(selector)];
const opacity = element => Number(getComputedStyle(element).opacity);
const onScreen = (element, point) => new DOMPoint(point.x, point.y).matrixTransform(element.getScreenCTM());
const length = parseFloat(svg.querySelector('animate').getAttribute('dur'));
const watched = new Set();
svg.pauseAnimations();
for (let time = 0; time < length; time += 0.1) {
  svg.setCurrentTime(time);
  if (all('.card').filter(card => opacity(card) > 0.01).length > 1) problems.push(`two captions at ${time}`);
  for (const path of all('.ink')) {
    const left = parseFloat(getComputedStyle(path).strokeDashoffset);
    if (left < 0.01 || left > 0.99) continue;
    watched.add(path);
    const [tool, tip] = path.getAttribute('d').includes('A') ? ['#compass', '#compass-tip'] : ['#ruler', '#pencil-tip'];
    const end = onScreen(path, path.getPointAtLength((1 - left) * path.getTotalLength()));
    const pencil = onScreen(svg.querySelector(tip), {x: 0, y: 0});
    const gap = Math.hypot(end.x - pencil.x, end.y - pencil.y);
    if (!(gap < 1.5)) problems.push(`the pencil is ${gap} from its ink at ${time}`);
    if (opacity(svg.querySelector(tool)) < 0.999) problems.push(`${tool} is hidden at ${time}`);
  }
}
if (watched.size != all('.ink').length) problems.push('a stroke was never seen being drawn');
svg.setCurrentTime(length - 0.5);
if (all('.helper, #compass, #ruler').some(it => opacity(it) != 0)) problems.push('a helper or a tool stays');
if (all('.kept').some(it => opacity(it) != 1)) problems.push('a kept mark is missing');
"""

CAPITALS = """
title "CONSTRUCTION NUMBER ONE: HOW TO DRAW A RHOMBUS FROM TWO GIVEN POINTS"
A = point(0, 0) "WARNING: DO NOT CHANGE THE COMPASS WIDTH BETWEEN NOW AND WHEN YOU DRAW THE SECOND ARC."
"""

CHECK_TEXT = """
const svg = document.querySelector('svg'), problems = [], page = svg.getBoundingClientRect();
for (const text of svg.querySelectorAll('text')) {
  const box = text.getBoundingClientRect();
  if (box.left < page.left || box.right > page.right) problems.push(`${text.textContent} is cut off`);
}
"""

browser = shutil.which("chromium")
if not browser:
    Path(os.environ["SKIP_FILE"]).write_text("chromium isn't installed")
    sys.exit(0)


def animation_of(script):
    command = [os.environ["PROGRAM"], "-", "--methods", EXAMPLES / "methods.geo"]
    svg = subprocess.run(command, input=script.encode(), stdout=subprocess.PIPE, check=True).stdout
    ElementTree.fromstring(svg)
    return svg


def look_at(svg, check):
    """Runs a check in the browser, and exits if it lists any problems."""
    page = Path("page.html").resolve()
    report = "document.body.innerText = 'verdict: ' + (problems.slice(0, 5).join(', ') || 'good');"
    # An SVG's clock only starts once the page has loaded.
    code = f"<script>onload = () => setTimeout(() => {{ {check}{report} }})</script>"
    page.write_bytes(b"<meta charset=utf-8><body>" + svg + code.encode())
    options = ["--headless", "--no-sandbox", "--user-data-dir=profile", "--virtual-time-budget=1000", "--dump-dom"]
    shown = subprocess.run([browser, *options, page.as_uri()], capture_output=True, timeout=120)
    verdict = re.search(rb"<body>verdict: ([^<]*)", shown.stdout)
    if not verdict or verdict[1] != b"good":
        sys.exit(verdict[1].decode() if verdict else shown.stderr.decode())


for script in [(EXAMPLES / "pentagon.geo").read_text(), SLIDING]:
    look_at(animation_of(script), CHECK_MOTION)

look_at(animation_of(CAPITALS), CHECK_TEXT)

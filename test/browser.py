#!/usr/bin/env python3
"""Plays animations in a real browser, and checks what's on the screen at many moments, and that the
text can be read."""
import os
import random
import re
import shutil
import subprocess
import sys
from pathlib import Path
from xml.etree import ElementTree

EXAMPLES = Path(__file__).resolve().parent.parent / "examples"

# The lines meet so far from their points that the ruler has to slide, both on and back.
SLIDING = """
A = point(0, 0)
B = point(1, 0)
C = point(0, 1)
D = point(1, 0.9)
l = line(A, B)
m = line(D, C)
P = intersect(l, m)
"""

CHECK_MOTION = """
const svg = document.querySelector('svg'), problems = [];
const all = selector => [...svg.querySelectorAll(selector)];
const opacity = element => Number(getComputedStyle(element).opacity);
const onScreen = (element, point) => new DOMPoint(point.x, point.y).matrixTransform(element.getScreenCTM());
const length = parseFloat(svg.querySelector('animate').getAttribute('dur'));
const watched = new Set();
svg.pauseAnimations();
for (let time = 0; time < length; time += 0.1) {
  svg.setCurrentTime(time);
  if (all('.card').filter(card => opacity(card) > 0.01).length > 1) problems.push(`two captions at ${time}`);
  for (const path of all('.ink')) {
    if (getComputedStyle(path).strokeDasharray != '1px, 2px') problems.push(`a stroke isn't one dash at ${time}`);
    const left = parseFloat(getComputedStyle(path).strokeDashoffset);
    if (left < 0.01 || left > 0.99) continue;
    watched.add(path);
    const [tool, tip] = path.getAttribute('d').includes('A') ? ['#compass', '#compass-tip'] : ['#ruler', '#pencil-tip'];
    const end = onScreen(path, path.getPointAtLength((1 - left) * path.getTotalLength()));
    const pencil = onScreen(svg.querySelector(tip), {x: 0, y: 0});
    const gap = Math.hypot(end.x - pencil.x, end.y - pencil.y);
    if (!(gap < 1.5)) problems.push(`the pencil is ${gap} from its ink at ${time}`);
    if (opacity(svg.querySelector(tool)) < 0.999) problems.push(`${tool} is hidden at ${time}`);
  }
}
if (watched.size != all('.ink').length) problems.push('a stroke was never seen being drawn');
svg.setCurrentTime(length - 0.5);
if (all('.helper, #compass, #ruler').some(it => opacity(it) != 0)) problems.push('a helper or a tool stays');
if (all('.kept').some(it => opacity(it) != 1)) problems.push('a kept mark is missing');
"""

# Steps 13 to 20 of the pentagon. They use the helpers h and X and the arcs of step 12, and leave the
# helper G for step 21.
CHECK_CLIP = """
const svg = document.querySelector('svg'), problems = [];
const all = selector => [...svg.querySelectorAll(selector)];
const isShown = element => element == svg || (getComputedStyle(element).opacity == 1 && isShown(element.parentNode));
const isDrawn = path => !parseFloat(getComputedStyle(path).strokeDashoffset);
const look = (when, expected) => {
  const words = all('.label, .caption').filter(isShown).map(it => it.textContent);
  const ink = all('.ink').filter(it => isShown(it) && isDrawn(it)).map(it => it.classList[1]);
  const seen = [...words, ...new Set(ink), ...all('#compass, #ruler').filter(isShown).map(it => it.id)].join(' ');
  if (seen != expected) problems.push(`${when} shows ${seen}`);
};
const opening = 'O A k h X step-3 step-10 step-12';
const ending = 'O A k G To be continued at step 21. step-3';
const length = parseFloat(svg.querySelector('animate').getAttribute('dur'));
svg.pauseAnimations();
for (const [time, expected] of [[0, opening], [length - 0.5, ending], [length + 0.01, opening]]) {
  svg.setCurrentTime(time);
  look(`the clip at ${time}`, expected);
}
for (const animation of all('animate, animateTransform, set')) animation.remove();
look('the still picture', ending);
"""

CAPITALS = """
title "CONSTRUCTION NUMBER ONE: HOW TO DRAW A RHOMBUS FROM TWO GIVEN POINTS"
A = point(0, 0) "WARNING: DO NOT CHANGE THE COMPASS WIDTH BETWEEN NOW AND WHEN YOU DRAW THE SECOND ARC."
"""

ALPHABETS = [
    "abcdefghijklmnopqrstuvwxyzéñßæœ",
    "αβγδεζηθικλμνξοπρστυφχψωώ",
    "абвгдежзийклмнопрстуфхцчшщъыьэюяљњ",
]
SIGNS = "0123456789!$%&'()*+,-./:;<=>?@[]^_|~°±×—…“”₁′→⇒√∠∥≅≈⊥△✅"

# DejaVu Serif is the widest of the fonts that a viewer is likely to fall back on.
CHECK_TEXT = """
const problems = [], boxOf = element => element.getBoundingClientRect();
const overlap = (a, b) => a.left < b.right && b.left < a.right && a.top < b.bottom && b.top < a.bottom;
for (const font of ['', 'DejaVu Serif']) {
  for (const text of document.querySelectorAll('text')) text.style.fontFamily = font;
  for (const text of document.querySelectorAll('text')) {
    const box = boxOf(text), page = boxOf(text.ownerSVGElement);
    if (box.left < page.left || box.right > page.right || box.top < page.top || box.bottom > page.bottom) {
      problems.push(`${text.textContent} is cut off`);
    }

    const dot = text.parentNode.querySelector(':scope > .dot'), next = text.nextElementSibling;
    const middle = dot && new DOMPoint(dot.cx.baseVal.value, dot.cy.baseVal.value).matrixTransform(dot.getScreenCTM());
    if (dot && overlap(box, new DOMRect(middle.x, middle.y))) problems.push(`${text.textContent} hides its dot`);
    if (text.matches('.heading, .caption') && next && overlap(box, boxOf(next))) {
      problems.push(`${text.textContent} runs into the next line`);
    }
  }
}
"""

browser = shutil.which("chromium")
if not browser:
    Path(os.environ["SKIP_FILE"]).write_text("chromium isn't installed")
    sys.exit(0)


def animation_of(script, methods="methods.geo", options=()):
    command = [os.environ["PROGRAM"], "-", "--methods", EXAMPLES / methods, *options]
    svg = subprocess.run(command, input=script.encode(), stdout=subprocess.PIPE, check=True).stdout
    ElementTree.fromstring(svg)
    return svg


def look_at(svg, check):
    """Runs a check in the browser, and exits if it lists any problems."""
    page = Path("page.html").resolve()
    report = "document.body.innerText = 'verdict: ' + (problems.slice(0, 5).join(', ') || 'good');"
    # An SVG's clock only starts once the page has loaded.
    code = f"<script>onload = () => setTimeout(() => {{ {check}{report} }})</script>"
    page.write_bytes(b"<meta charset=utf-8><body>" + svg + code.encode())
    options = ["--headless", "--no-sandbox", "--user-data-dir=profile", "--virtual-time-budget=1000", "--dump-dom"]
    shown = subprocess.run([browser, *options, page.as_uri()], capture_output=True, timeout=120)
    verdict = re.search(rb"<body>verdict: ([^<]*)", shown.stdout)
    if not verdict or verdict[1] != b"good":
        sys.exit(verdict[1].decode() if verdict else shown.stderr.decode())


def lettered(rng, letters):
    """Returns an animation whose title, headings, caption and labels are drawn from some letters."""
    def word(longest):
        return "".join(rng.choices(letters, k=rng.randint(1, longest)))

    texts = [" ".join(word(rng.choice([9, 9, 90])) for _ in range(8)) for _ in range(4)]
    a, b = (word(8) + end if letters.isalpha() else end for end in "AB")
    svg = animation_of(f"""
        title "{texts[0]}"
        method outer(A, B) "{texts[1]}" {{
          inner(A, B) "{texts[2]}"
        }}
        method inner(A, B) {{
          segment(A, B) "{texts[3]}"
        }}
        {a} = point(0, 0)
        {b} = point(4, 0)
        outer({a}, {b})
    """)

    shown = "".join(it.text for it in ElementTree.fromstring(svg).findall(".//{*}text")).replace(" ", "")
    for text in texts:
        if text.replace(" ", "") not in shown:
            sys.exit(f"{text} isn't all there")

    return svg


for script in [(EXAMPLES / "pentagon.geo").read_text(), SLIDING]:
    look_at(animation_of(script), CHECK_MOTION)

look_at(animation_of((EXAMPLES / "pentagon.geo").read_text(), "textbook-methods.geo"), CHECK_MOTION)
look_at(animation_of((EXAMPLES / "pentagon.geo").read_text(), options=["--from", "13", "--to", "20"]), CHECK_CLIP)

# Each character is also tried by itself, since narrow neighbors would make up for a wide one.
rng = random.Random(1)
sets = [*ALPHABETS, *map(str.upper, ALPHABETS), SIGNS]
pages = [lettered(rng, letters) for letters in sets * 5 + list("".join(sets))]
look_at(b"".join([animation_of(CAPITALS), *pages]), CHECK_TEXT)

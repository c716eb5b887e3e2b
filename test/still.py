#!/usr/bin/env python3
"""Draws animations with librsvg, which can't animate, and looks at the ink in the picture."""
import ctypes
import os
import subprocess
import sys
from pathlib import Path
from xml.etree import ElementTree

EXAMPLES = Path(__file__).resolve().parent.parent / "examples"

# The label O has no room beside its point.
HEMMED_IN = """
A = point(0, 0)
B = point(100, 0)
N = point(50, 1)
S = point(50, -1)
W = point(49, 0)
E = point(51, 0)
O = point(50, 0)
"""

try:
    rsvg, cairo = ctypes.CDLL("librsvg-2.so.2"), ctypes.CDLL("libcairo.so.2")
except OSError:
    Path(os.environ["SKIP_FILE"]).write_text("librsvg isn't installed")
    sys.exit(0)


def call(function, *arguments):
    """Calls a C function that returns a pointer."""
    function.restype = ctypes.c_void_p
    return ctypes.c_void_p(function(*arguments))


def pixels_of(svg):
    page = ElementTree.fromstring(svg)
    width, height = int(page.get("width")), int(page.get("height"))
    surface = call(cairo.cairo_image_surface_create, 0, width, height)
    picture = call(rsvg.rsvg_handle_new_from_data, svg, ctypes.c_size_t(len(svg)), None)
    if not picture or not rsvg.rsvg_handle_render_cairo(picture, call(cairo.cairo_create, surface)):
        sys.exit("librsvg can't draw the picture")

    cairo.cairo_surface_flush(surface)
    return ctypes.string_at(call(cairo.cairo_image_surface_get_data, surface), 4 * width * height)


def looks_the_same_with(svg, style):
    return pixels_of(svg) == pixels_of(svg.replace(b"</style>", style + b"</style>"))


def animation_of(script, options):
    command = [os.environ["PROGRAM"], "-", "--methods", EXAMPLES / "methods.geo", *options]
    return subprocess.run(command, input=script.encode(), capture_output=True).stdout


# no-triangle.geo stops at step 8.
for name, *options in [
    ["pentagon.geo"],
    ["pentagon.geo", "--to", "16"],
    ["pentagon.geo", "--from", "13", "--to", "20", "--once"],
    ["bisect-angle.geo"],
    ["circumcircle.geo", "--once"],
    ["no-triangle.geo"],
    ["no-triangle.geo", "--from", "8"],
]:
    svg = animation_of((EXAMPLES / name).read_text(), options)
    if looks_the_same_with(svg, b".ink { display: none }"):
        sys.exit(f"{name} has no ink with {options}")
    if not looks_the_same_with(svg, b".ink, .glow { stroke-dasharray: none }"):
        sys.exit(f"{name} has dotted ink with {options}")

if looks_the_same_with(animation_of(HEMMED_IN, []), b".pointer { stroke-dasharray: none }"):
    sys.exit("a label's pointer isn't dotted")

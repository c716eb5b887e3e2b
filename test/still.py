#!/usr/bin/env python3
"""Draws animations with librsvg, which can't animate, and looks at the ink in the picture."""
import ctypes
import os
import subprocess
import sys
from pathlib import Path
from xml.etree import ElementTree

EXAMPLES = Path(__file__).resolve().parent.parent / "examples"

try:
    rsvg, cairo = ctypes.CDLL("librsvg-2.so.2"), ctypes.CDLL("libcairo.so.2")
except OSError:
    Path(os.environ["SKIP_FILE"]).write_text("librsvg isn't installed")
    sys.exit(0)


def call(function, *arguments):
    """Calls a C function that returns a pointer."""
    function.restype = ctypes.c_void_p
    return ctypes.c_void_p(function(*arguments))


def pixels_of(svg):
    page = ElementTree.fromstring(svg)
    width, height = int(page.get("width")), int(page.get("height"))
    surface = call(cairo.cairo_image_surface_create, 0, width, height)
    picture = call(rsvg.rsvg_handle_new_from_data, svg, ctypes.c_size_t(len(svg)), None)
    if not picture or not rsvg.rsvg_handle_render_cairo(picture, call(cairo.cairo_create, surface)):
        sys.exit("librsvg can't draw the picture")

    cairo.cairo_surface_flush(surface)
    return ctypes.string_at(call(cairo.cairo_image_surface_get_data, surface), 4 * width * height)


def looks_the_same_with(svg, style):
    return pixels_of(svg) == pixels_of(svg.replace(b"</style>", style + b"</style>"))


def animation_of(name, *options):
    command = [os.environ["PROGRAM"], EXAMPLES / name, "--methods", EXAMPLES / "methods.geo", *options]
    return subprocess.run(command, capture_output=True).stdout


for lesson in [["pentagon.geo", "--to", "16"]]:
    svg = animation_of(*lesson)
    if looks_the_same_with(svg, b".ink { display: none }"):
        sys.exit(f"{lesson} has no ink")
    if not looks_the_same_with(svg, b".ink { stroke-dasharray: none }"):
        sys.exit(f"{lesson} has dotted ink")

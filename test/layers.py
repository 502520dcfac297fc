"""Runs the built program on generated outlines, for the scripts beside this file."""
import csv
import json
import os
import subprocess
from fractions import Fraction

CATEGORIES = [
    "first_clearing", "repeat_clearing", "regrowth",
    "still_cleared", "still_regrowing", "never_cleared",
]
ROTATION_COLUMNS = [
    "carried_over", "from_never_cleared", "from_regrowing", "from_cleared",
    "in_use", "left_fallow",
]


class MultiPolygon(list):
    """Stands in for an outline's rings, and lists those of each of its polygons."""


def geometry(rings):
    if isinstance(rings, MultiPolygon):
        polygons = [geometry(polygon)["coordinates"] for polygon in rings]
        return {"type": "MultiPolygon", "coordinates": polygons}
    return {"type": "Polygon", "coordinates": [ring + ring[:1] for ring in rings]}


def run(layers, *options, exit_code=0):
    """Runs the program on `layers`, which maps an option to [(properties, rings)]."""
    command = [os.environ["PROGRAM"], *options]
    for layer, outlines in layers.items():
        features = [
            {"type": "Feature", "properties": properties, "geometry": geometry(rings)}
            for properties, rings in outlines
        ]
        with open(f"{layer}.geojson", "w") as file:
            file.write(json.dumps({"type": "FeatureCollection", "features": features}))
        command += [f"--{layer}", f"{layer}.geojson"]
    output = subprocess.run(command, capture_output=True, encoding="utf-8-sig")
    assert output.returncode == exit_code, (output.returncode, output.stderr)
    return output


def csv_rows(output):
    return list(csv.DictReader(output.stdout.splitlines()))


def mixed_number(text):
    """Reads "12 1/3", or "'-12 1/3", whose apostrophe stops a spreadsheet from running it."""
    size = sum(map(Fraction, text.lstrip("'-").split()))
    return -size if "-" in text else size

#!/usr/bin/env python3
"""Runs the Python export in Python, and compares it with the JSON export.

site/src/report/reading_back.tests checks that the JSON is right.
"""
import json
import subprocess

NAMES = """Names { all: ["ω²", "𝟙", "</#", "a'", "None", "0"] }"""
TABLES = {
    # This one's identity comes last.
    "Symmetric group S₃": "5 - (((5 - a) % 3 + (5 - b) % 3 * (2 - a / 3)) % 3 + (a / 3 + b / 3) % 2 * 3)",
    "Quasigroup of order 6": "(a + 6 - b) % 6",
}


def export(file_format, product):
    line = f"write(:{file_format}, Report(Operation.from(6, (a, b) => {product})), {NAMES})"
    printed = subprocess.check_output(["stet", "eval", "--json", "site/src/report/formats.stet", line])
    literal = json.loads(printed)["lines"][0]["cases"][0]["results"][0]
    return json.loads(literal.replace("\\{", "{").replace("\\}", "}"))


for name, product in TABLES.items():
    variables = {}
    exec(export("python", product), variables)
    structure = variables["structure"]
    assert structure["name"] == name, structure
    assert structure == json.loads(export("json", product)), structure

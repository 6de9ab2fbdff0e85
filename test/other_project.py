#!/usr/bin/env python3
"""Adds the library to a new project, and runs README.md's example there on the pond."""
import pathlib
import shutil
import subprocess

library = pathlib.Path(__file__).resolve().parent.parent
example = (library / "README.md").read_text().split("```stet\n")[1].split("```")[0]
main = """
const pond: [u8] = embed "pond.json"

fn main() { print_arrears(pond) }
"""

subprocess.run(["stet", "new", "office", "tool", "empty"], check=True)
subprocess.run(["stet", "add", library, "village/remeasure"], cwd="office", check=True)
pathlib.Path("office/src/main.stet").write_text(example + main)
shutil.copy(library / "examples/pond.json", "office/src")

run = subprocess.run(["stet", "run"], cwd="office", stdout=subprocess.PIPE, text=True, check=True)
assert run.stdout == "W1 900.00\nW2 900.00\nW3 600.00\nW3 0.00\nW4 0.00\nW5 0.00\n", run.stdout

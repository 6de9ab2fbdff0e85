#!/usr/bin/env python3
"""Adds the library to a new project, and runs README.md's examples there on the pond."""
import pathlib
import shutil
import subprocess

library = pathlib.Path(__file__).resolve().parent.parent
blocks = (library / "README.md").read_text().split("```stet\n")[1:]
example = "\n".join(block.split("```")[0] for block in blocks)
main = """
const pond: [u8] = embed "pond.json"

fn main() {
  print_arrears(pond)
  settle_up(Statement(Case.from_json(pond)), "W9")
  if Statement(Case.from_json(pond)) != Statement(Case.from_json(pond)) { panic("they're equal") }
}
"""

subprocess.run(["stet", "new", "office", "tool", "empty"], check=True)
subprocess.run(["stet", "add", library, "village/remeasure"], cwd="office", check=True)
pathlib.Path("office/src/main.stet").write_text(example + main)
shutil.copy(library / "examples/pond.json", "office/src")

settling = (
    "Asha 945.00\nBhanu 945.00\nChandra 630.00\nDevi 0.00\nEshwar 0.00\n"
    "Wages as corrected on 2026-06-27\n\nWORKER W9 Gopal\nNone\n\n"
)
run = subprocess.run(["stet", "run"], cwd="office", stdout=subprocess.PIPE, text=True, check=True)
assert run.stdout == "W1 900.00\nW2 900.00\nW3 600.00\nW3 0.00\nW4 0.00\nW5 0.00\n" + settling, run.stdout

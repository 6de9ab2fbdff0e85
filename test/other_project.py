#!/usr/bin/env python3
"""Adds the library to a new project, and runs README.md's example there on the pond."""
import pathlib
import subprocess

library = pathlib.Path(__file__).resolve().parent.parent
example = (library / "README.md").read_text().split("```stet\n")[1].split("```")[0]
main = "\nfn main() { print_arrears(io.reader_or_stdin(none).read_all()) }\n"

subprocess.run(["stet", "new", "office", "tool", "empty"], check=True)
subprocess.run(["stet", "add", library, "village/remeasure"], cwd="office", check=True)
pathlib.Path("office/src/main.stet").write_text("import io\n" + example + main)

with open(library / "examples/pond.json") as pond:
    run = subprocess.run(
        ["stet", "run"], cwd="office", stdin=pond, stdout=subprocess.PIPE, text=True, check=True
    )

assert run.stdout == "W1 900.00\nW2 900.00\nW3 600.00\nW3 0.00\nW4 0.00\nW5 0.00\n", run.stdout

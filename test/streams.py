#!/usr/bin/env python3
"""Checks that $PROGRAM reads real files and pipes, and says so if its input or its output fails."""
import os

import program

CART = ["opening 4 1", "piece cart", "at 0 0 1", "slide 3", "|#", "scene one", "scene two", "set cart 3"]

sheet = program.run(CART, "plan").text
assert "20-26    A  cart     slides right from 0 to 3" in sheet.splitlines()

piped = program.attempt_path("/dev/stdin", "plan", input="\n".join(CART))
assert piped.exit_code == 0 and piped.text == sheet

missing = program.attempt_path("missing", "plan")
assert missing.exit_code == 2 and "no such file or folder" in missing.errors

if os.path.exists("/dev/full"):
    for command in "plan", "show", "play --tick 0s":
        with open("/dev/full", "w") as full:
            lost = program.run(CART, *command.split(), exit_code=3, stdout=full)
        assert "the output is incomplete" in lost.errors

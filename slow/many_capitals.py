#!/usr/bin/env python3
"""Checks the built program, $PROGRAM, on more countries like those of test/capitals.py.

It writes its files in the current folder.
"""
import pathlib
import sys

sys.path.append(str(pathlib.Path(__file__).resolve().parent.parent / "test"))
from capitals import check_capital

for seed in range(4, 61):
    check_capital(seed)

#!/usr/bin/env python3
# Runs every stage on one database, which takes a few minutes. It needs a built PROGRAM, a PORT and
# an empty database in DATABASE_URL. A copy in test/ gets those from `stet test --scripts`.
import pathlib, sys

sys.path.insert(0, str(pathlib.Path(__file__).resolve().parent.parent / "test"))
import stages

stages.run(
    stages.send_largest,
    stages.bill_and_recover_parts,
    stages.price_long_history,
    stages.confirm_late_and_bill_stays,
    stages.claim_deducted_and_strike)

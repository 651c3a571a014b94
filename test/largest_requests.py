#!/usr/bin/env python3
import stages

stages.run(stages.send_largest, stages.claim_deducted_and_strike)

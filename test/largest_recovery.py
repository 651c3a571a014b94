#!/usr/bin/env python3
import stages

stages.run(stages.bill_and_recover_parts)

#!/usr/bin/env python3
import stages

stages.run(stages.confirm_late_and_bill_stays)

#!/usr/bin/env python3
import stages

stages.run(stages.price_long_history)

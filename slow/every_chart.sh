#!/bin/sh
# Sets all 15 problems on each of the 9,999 charts, and checks that every one can be passed.
# This takes a few minutes. Run it from the project's top after changing how either is invented.
exec stet eval site/src/rules/setter.stet --for 30m 'expect unsound_problems(each(1..=9999)) == []'

#!/bin/sh
# Sets all 20 problems on each of the 9,999 charts, and checks that each is as it was published,
# and can be passed. This takes some minutes. Run it from the project's top after changing anything
# in chart/ or rules/, or moving to another version of Stet.
set -e
stet eval site/src/rules/published.tests --for 30m 'expect is_as_published(each(0..100))'
stet eval site/src/rules/setter.stet --for 30m 'expect unsound_problems(each(1..=9999)) == []'

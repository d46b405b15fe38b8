#!/bin/sh
# Tests run as native code, but a learner's chart is invented by the page's JavaScript. This holds
# that to the same fingerprints.
exec stet test --js site/src/rules/published.tests

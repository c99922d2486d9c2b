#!/bin/sh
# The proofs are about the source, and the rules' tests run as native code, but the organizer gets
# JavaScript. Stet 56 has built that wrongly (see Day.is_settled), so this runs the same tests
# on it.
exec stet test --js site/src/rules

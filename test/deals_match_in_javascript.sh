#!/bin/sh
# The tests of the rules run as native code, but the players' games are dealt in JavaScript. This
# checks the digest of every deal there too.
exec stet test --js site/src/game.tests

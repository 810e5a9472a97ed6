#!/bin/sh
# Checks that a separate program can be released with the claim that its calls of the package never
# panic. That has it prove much of the package again, which takes over a minute.
exec "$(dirname "$0")/../test/importer.sh" "must only panic explicitly" "claim never panics"

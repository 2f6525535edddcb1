#!/bin/sh
# Each input that goes through step_within or cost_within is proved to be within the limits that
# they're given. A claim can't ask about calls of a trait's member, so this checks the source for
# the two ways around that proof.

# Prints the lines that match, other than comments and comparisons in proof code.
lines_with() {
  grep -nE "$1" ilqr.stet solver/*.stet | grep -vE '^[^ ]* *//|identical\('
}

if lines_with '\.(step|cost)\(' | grep -v '^solver/systems.stet:'; then
  echo "These lines call a system directly. Use step_within or cost_within."
  exit 1
fi

if lines_with 'Limits(<[^>]*>)?(\.[a-z]|\()' | grep -v '^solver/bounds.stet:'; then
  echo "These lines make limits of their own. Use the ones that the user gave."
  exit 1
fi

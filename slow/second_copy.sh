#!/bin/sh
# README.md's ban has to hold in a project with two programs and two copies of the package. Adding
# each copy proves it again, which takes too long for test/. Run this from the package's top.
set -e
. test/audit_program.inc
work_in_a_new_project audit/traploss other/traploss
ban src 'other opt-outs'

for main in src/report/main.stet src/main.stet; do
  for package in audit/traploss other/traploss; do
    program "$assume"
    is_rejected "over-limits.*$package.*assume_nominal_orifice"

    program "$measure"
    prints "$loss"
  done
done

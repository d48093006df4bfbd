#!/bin/sh
# README.md's example has to print just what README.md says.
set -e
. test/audit_program.inc
readme=$PWD/README.md
work_in_a_subfolder

block() { sed -n "/^\`\`\`$1\$/,/^\`\`\`\$/p" "$readme" | sed '1d;$d'; }

mkdir src
block stet | sed "s|^import audit/traploss|import $package|" > "$main"
prints "$(block text)"

#!/bin/sh
# Each of README.md's examples runs as shown, and prints what's shown below it.
set -e
. test/helpers/release.sh

for example in $readme_examples; do
  readme_block stet "$example" | (
    enter_new_app
    stet run src/main.stet > ../printed
    readme_block text "$example" | diff - ../printed
  )
done

#!/bin/sh
# Releases the quicker programs of slow/release.sh.
exec sh slow/release.sh readme_1 readme_2 readme_3 readme_4 texts records

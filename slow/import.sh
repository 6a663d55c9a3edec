#!/bin/sh
# A program that imports the package proves some of its claims again, which can fail even if they
# pass here. With nothing cached, that takes over a minute. Run this from the project's top.
exec sh test/import.sh --prove

#!/bin/sh
# In a page, Stet 56 takes `ruling == some(:asked)` to be true of any ruling. This refuses that
# spelling anywhere in the page, even on a line that no test reaches. Write `is some(:asked)`.
comparison='[=!]= *some\(|some\([^()]*\) *[=!]='

files=$(find site/src -name '*.stet')
[ -n "$files" ] || { echo "The page's source wasn't found."; exit 1; }

if grep -nE "^([^/]|/[^/])*($comparison)" $files; then
  echo "Use a pattern here, since a built page can get this comparison wrong."
  exit 1
fi

#!/bin/sh
# Tries the built program, $PROGRAM, in an empty folder.
set -eu

"$PROGRAM" --help | grep -q replay
echo '{"at":"2027-01-08T06:00:00Z","type":"van_departing","van":"V","liters":1,"stops":[]}' > day
"$PROGRAM" replay day | grep -q loading_list

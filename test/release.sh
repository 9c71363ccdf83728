#!/bin/sh
# Releases README.md's example, and a program that uses every call, each from a new project.
set -e
. test/helpers/project.sh

awk '/^```/ { inside = ($0 == "```stet"); next } inside' README.md >"$folder/example.stet"
sed 's|^import mender|import radio/mender|' demo/every_call.stet >"$folder/every_call.stet"

enter_new_project example <"$folder/example.stet"
release_and_run
diff - "$folder/printed" <<'END'
bay 17: taken
1: 1 wrong
2: 1 wrong
END

enter_new_project every_call <"$folder/every_call.stet"
quietly stet prove
release_and_run
diff - "$folder/printed" <<'END'
passes: true false
repair: true, 6 disputed
vote: true, 15 voted
4 is lost: its gateway is muted, and it matched no packet
bay 17: taken, 15 voted
2 pending
bay 18: free, 0 voted
4 is surplus
4: 2 wrong, rate 0.018, 1 lost
1: 5 wrong, rate 0.022, 0 lost
2: 5 wrong, rate 0.042, 0 lost
3: 5 wrong, rate 0.042, 0 lost
END

#!/bin/sh
# Tries the built program, $PROGRAM, on real files. It runs in an empty folder.
set -eu

cat > in.geojson <<'END'
{"features": [{
  "properties": {"name": "Ashby", "population": 40000},
  "geometry": {"type": "Polygon", "coordinates": [[[0, 0], [1, 0], [1, 1], [0, 1], [0, 0]]]}
}]}
END

"$PROGRAM" in.geojson map.png > areas.csv
grep -q '^Ashby,40000,400,400,0,0,' areas.csv
head -c 4 map.png | grep -aq PNG

code=0
"$PROGRAM" missing.geojson map.png 2> err || code=$?
[ "$code" = 2 ]
grep -q 'no such file or folder' err

"$PROGRAM" --help | grep -q usage

#!/bin/sh
# Runs the built program, $PROGRAM, on a very tall shaft and on the largest lengths that it accepts.
set -eu

expect_exit() {
  expected=$1
  shift
  code=0
  "$PROGRAM" "$@" > out 2> err || code=$?
  [ "$code" = "$expected" ] || { echo "expected exit $expected, got $code: $(cat err)"; exit 1; }
}

expect_line() {
  grep -qxF -- "$1" out || { echo "expected '$1' in: $(head -n 20 out)"; exit 1; }
}

floors=50000
cat > job.json <<JOB
{
  "floors": [$(seq -s , -f '"%.0f"' "$floors")],
  "wires": [
    { "name": "A", "x": 0, "y": 0, "walls": ["left", "front", "back"] },
    { "name": "B", "x": 1500, "y": 0, "walls": ["right", "front", "back"] }
  ],
  "car": { "width": 1400, "depth": 1500 },
  "gaps": { "left": 180, "right": 180, "front": 30, "back": 250 },
  "rails": { "standoff": 25, "height": 62, "from_car_front": 750 },
  "brackets": { "depth": 100, "left_wire": "A", "right_wire": "B" },
  "shims": { "min": 2, "max": 25 }
}
JOB
{
  echo 'floor,A left,A front,A back,B right,B front,B back'
  seq -f '%.0f,150,100,1700,150,100,1700' "$floors"
} > plumb.csv
expect_exit 0 job.json plumb.csv

# One floor fails the survey, however good the rest are.
sed 's/^31416,.*/31416,150,100,1700,150,100,1679.9/' plumb.csv > tight.csv
expect_exit 1 job.json tight.csv
expect_line '  by 0.1 mm between floor 1, front (wire A) and floor 31416, back (wire B)'

sed '/^27183,/d' plumb.csv > lost.csv
expect_exit 3 job.json lost.csv
expect_line '  floor 27183, left (wire A)'

sed 's/^49999,.*/49999,150,100,1700,150,100,2000.1/' plumb.csv > stray.csv
expect_exit 2 job.json stray.csv
[ ! -s out ] || { echo "a refused file got a report"; exit 1; }
grep -qF 'B back is 1700.0 at floor 1 and 2000.1 at floor 49999' err || { cat err; exit 1; }

km=1000000
cat > extreme.json <<JOB
{
  "floors": ["G"],
  "wires": [
    { "name": "A", "x": $km, "y": $km, "walls": ["left", "front"] },
    { "name": "B", "x": -$km, "y": -$km, "walls": ["right", "back"] }
  ],
  "car": { "width": $km, "depth": $km },
  "gaps": { "left": $km, "right": $km, "front": $km, "back": $km },
  "rails": { "standoff": $km, "height": $km, "from_car_front": $km },
  "brackets": { "depth": $km, "left_wire": "A", "right_wire": "B" },
  "shims": { "min": $km, "max": $km }
}
JOB
printf 'floor,A left,A front,B right,B back\nG,%s,%s,%s,%s\n' $km $km $km $km > extreme.csv
expect_exit 1 extreme.json extreme.csv
expect_line '  floor G, back (wire B): short by 1500000.0 mm'

# The same extremes, with the least and the greatest size.
sed "s/\"depth\": $km, \"left_wire\"/\"depths\": [$km, 0], \"left_wire\"/" extreme.json > sizes.json
expect_exit 1 sizes.json extreme.csv
expect_line '  the left bracket at floor G has -2500000.0 mm to fill'

# The tall shaft, with 20 sizes and side walls that wander by 200 mm.
sizes=$(seq -s , 20 20 400)
sed "s/\"depth\": 100,/\"depths\": [$sizes],/" job.json > sizes.json
awk -F , -v OFS=, 'NR > 1 { $2 += NR * 37 % 2000 / 10; $5 += NR * 91 % 2000 / 10 } 1' \
  plumb.csv > wavy.csv
expect_exit 0 sizes.json wavy.csv
ordered=$(awk '$2 == "mm:" { total += $3 } END { print total }' out)
[ "$ordered" = $((2 * floors)) ] || { echo "$ordered brackets were ordered"; exit 1; }

# One recess is deeper than any size.
sed 's/"car"/"max_spread": 1000, "car"/' sizes.json > recess.json
sed 's/^31416,[^,]*/31416,900/' wavy.csv > recess.csv
expect_exit 1 recess.json recess.csv
expect_line '  the left bracket at floor 31416 has 863.0 mm to fill'
[ "$(grep -c 'to fill' out)" = 1 ] || { echo "more than one special bracket was named"; exit 1; }

# The tall shaft, made 300 mm too deep, with one landing that's set back by 5 mm.
sed 's/"car"/"sill_gap": 45, "car"/' job.json > sill.json
awk -F , -v OFS=, 'NR > 1 { $4 += 300; $7 += 300 } $1 == 31416 { $6 += 5 } 1' plumb.csv > deep.csv
expect_exit 0 sill.json deep.csv
expect_line '  The rails are brought 150.0 forward, for a widest front gap of 45.0.'

# A landing that's set back by 25 mm more is too far for the sill_gap.
awk -F , -v OFS=, '$1 == 31416 { $6 += 25 } 1' deep.csv > missed.csv
expect_exit 0 sill.json missed.csv
expect_line "  The sill_gap of 45.0 isn't met: floor 31416, front (wire B) has 60.0."

# One bulge pushes the car clear of a smaller one at every other floor.
awk -F , -v OFS=, 'NR > 1 { $7 = $1 == 31416 ? 1660 : 1675 } 1' plumb.csv > bulges.csv
expect_exit 1 job.json bulges.csv
[ "$(grep -c '^  by ' out)" = $floors ] || { echo "not every bulge was named"; exit 1; }

# A third wire, on the center line, leaves no room for the left shims at any floor.
third='{ "name": "C", "x": 700, "y": 690, "walls": ["left"] },'
sed "s/\"wires\": \[/& $third/" job.json > third.json
sed '1s/$/,C left/; 2,$s/$/,824/' plumb.csv > third.csv
expect_exit 0 third.json third.csv
[ "$(grep -c 'By wire C' out)" = $floors ] || { echo "not every bracket was questioned"; exit 1; }

sed 's/"x": 700/"x": -700/' third.json > sign.json
expect_exit 2 sign.json third.csv
grep -qF 'C left and A left put the wall 1374.0 apart at floor 1,' err || { cat err; exit 1; }

# A very long move, in a shaft that's 4 km deep.
cat > far.json <<JOB
{
  "floors": ["G"],
  "wires": [
    { "name": "A", "x": 0, "y": -$km, "walls": ["left", "front"] },
    { "name": "B", "x": 1500, "y": $km, "walls": ["right", "back"] }
  ],
  "car": { "width": 1400, "depth": 1000 },
  "gaps": { "left": 180, "right": 180, "front": 0, "back": 0 },
  "rails": { "standoff": 25, "height": 62, "from_car_front": 750 },
  "brackets": { "depth": 100, "left_wire": "A", "right_wire": "B" },
  "shims": { "min": 2, "max": 25 },
  "sill_gap": 0
}
JOB
printf 'floor,A left,A front,B right,B back\nG,150,%s,150,%s\n' $km $km > far.csv
expect_exit 0 far.json far.csv
expect_line '  The rails are brought 1999500.0 forward, for a widest front gap of 0.0.'

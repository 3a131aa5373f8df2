#!/bin/sh
# Runs the built program, $PROGRAM, on the example survey. It starts in an empty folder.
set -e
example="$(dirname "$0")/../example"

# Saves the map and the report under a name, and checks that the exit code says there are gaps.
survey() {
  code=0
  "$PROGRAM" "$example/blade.obj" "$2" "$example/photos" -o "$1.png" --width 1500 --height 500 \
    > "$1.txt" || code=$?
  [ "$code" = 1 ] || { echo "$1: expected exit code 1, but got $code"; exit 1; }
}

survey all "$example/cameras.csv"
diff "$example/report.txt" all.txt

# The order of the photos doesn't change what was seen.
{ head -n 1 "$example/cameras.csv"; tail -n +2 "$example/cameras.csv" | sort -r; } > reordered.csv
survey reordered reordered.csv
diff all.txt reordered.txt

# The map can be thrown away.
"$PROGRAM" "$example/blade.obj" "$example/cameras.csv" "$example/photos" -o /dev/null \
  --width 1500 --height 500 | diff all.txt -

# A photo can't stand in for a second one under another name, whichever kind of link that is.
cp -R "$example/photos" linked
chmod u+w linked
for link in "ln -sf front-1.jpg" "ln -f linked/front-1.jpg"; do
  $link linked/back-1.jpg
  "$PROGRAM" "$example/blade.obj" "$example/cameras.csv" linked -o linked.png 2>&1 \
    | grep -q '"back-1.jpg" is the same file as "front-1.jpg"' \
    || { echo "$link: a photo was used twice"; exit 1; }
done

# A plan can't overwrite the map through a link, even if the map isn't there yet.
ln -s fresh.png link.csv
"$PROGRAM" "$example/blade.obj" "$example/cameras.csv" "$example/photos" -o fresh.png \
  --width 150 --height 50 --pixel-size 0.01 --plan link.csv --plan-camera 4000,3000,4000 \
  --clearance 3 2>&1 | grep -q "the plan would overwrite the map"
head -c 4 fresh.png | grep -q PNG

# A planned photo doesn't take a link's name, even if that's broken or leads out of the folder.
mkdir old
ln -s lost.jpg old/plan-1.jpg
ln -s ../all.png old/plan-2.jpg
head -n 1 "$example/cameras.csv" > none.csv
"$PROGRAM" "$example/blade.obj" none.csv old -o /dev/null --width 150 --height 50 \
  --pixel-size 0.01 --plan new.csv --plan-camera 4000,3000,4000 --clearance 3 | grep -q "^plan: "
sed -n 2p new.csv | grep -q "^plan-3.jpg,"

# A plan that isn't rounded keeps every digit.
"$PROGRAM" "$example/blade.obj" "$example/cameras.csv" "$example/photos" -o /dev/null \
  --width 1500 --height 500 --pixel-size 0.02 --plan exact.csv --plan-camera 1200,800,1000 \
  --clearance 3 | grep -q "^plan: 2 photos"
diff "$example/plan.csv" exact.csv

# README.md's job: plan, add the plan's photos and rows, and then pass a survey.
mkdir job
cp "$example"/photos/* job
cat "$example/cameras.csv" > job.csv
job() {
  "$PROGRAM" "$example/blade.obj" job.csv job -o /dev/null --width 1500 --height 500 \
    --pixel-size 0.02 "$@"
}
job --plan flight.csv --plan-camera 720,480,684 --clearance 3 --plan-decimals 2 \
  | grep -q "^plan: 2 photos, leaving 0 pixels"
cp job/back-1.jpg job/plan-1.jpg
cp job/back-1.jpg job/plan-2.jpg
tail -n +2 flight.csv >> job.csv
job > job.txt
grep -q "^Every spot was seen" job.txt

plan() {
  "$PROGRAM" "$example/blade.obj" "$example/cameras.csv" "$example/photos" -o /dev/null \
    --width 1500 --height 500 --pixel-size 0.003 --plan "$1.csv" --plan-camera 5472,3648,5472 \
    --clearance 3 | grep -q "^plan: [1-9]"
}

# One core makes the same map and the same plan as several.
plan all
export STET_CORES=1
plan one_core
cmp all.csv one_core.csv
survey one_core "$example/cameras.csv"
cmp all.png one_core.png

"$PROGRAM" --help | grep -q usage
"$PROGRAM" --help | grep -q -e --plan-decimals

#!/bin/sh
# Fails the report and the picture in every pairing. Neither may cost the other, or its message.
set -eu

printf 'friction 0.3\ncam a\nsnail 20 30\nweight 50\nguide-spacing 50\n' > toy.cams
"$PROGRAM" toy.cams --picture usual.svg > usual.txt

# Descriptor 4 is a pipe that nobody reads any longer.
mkfifo pipe
exec 3<> pipe 4> pipe 3<&-

# Takes where the report goes, the picture's path, the exit code, and the lines of standard error.
check() {
  report=$1 picture=$2 expected_code=$3
  shift 3
  rm -f report.txt toy.svg
  code=0
  case $report in
    file) "$PROGRAM" toy.cams --picture "$picture" > report.txt 2> err || code=$? ;;
    full) "$PROGRAM" toy.cams --picture "$picture" > /dev/full 2> err || code=$? ;;
    pipe) "$PROGRAM" toy.cams --picture "$picture" >&4 2> err || code=$? ;;
  esac

  for line in "$@"; do echo "camtest: $line"; done > expected_err
  problem=
  [ "$code" = "$expected_code" ] || problem="the exit code is $code"
  cmp -s err expected_err || problem="standard error has: $(cat err)"
  [ "$report" != file ] || cmp -s report.txt usual.txt || problem="the report is lost"
  [ "$picture" != toy.svg ] || cmp -s toy.svg usual.svg || problem="the picture is lost"
  [ -z "$problem" ] || { echo "report to $report, picture to $picture: $problem"; exit 1; }
}

no_report='the report is incomplete: "standard output": the disk is full'
no_picture='the picture wasn'\''t saved: "nowhere/toy.svg": no such file or folder'

check file toy.svg 0
check file nowhere/toy.svg 3 "$no_picture"
check full toy.svg 3 "$no_report"
check full nowhere/toy.svg 3 "$no_report" "$no_picture"
check pipe toy.svg 141
check pipe nowhere/toy.svg 3 "$no_picture"

# A path that can't even be looked up is a mistake in the options, but costs only the picture.
ln -s loop loop
for path in loop loop/toy.svg "$(printf '%0300d' 0).svg"; do
  bad_path="\"$path\": the path or the operation is invalid"
  check file "$path" 2 "$bad_path"
  check full "$path" 2 "$no_report" "$bad_path"
  check pipe "$path" 2 "$bad_path"
done

# Nor is the picture lost if the report's message can't be written.
"$PROGRAM" toy.cams --picture toy.svg > /dev/full 2>&4 || true
cmp toy.svg usual.svg

# The name that's given decides what may be replaced, wherever it leads. A device isn't replaced.
echo precious > other.cams
ln -s other.cams link
ln -s usual.svg to_picture
for path in other.cams link to_picture; do
  check pipe "$path" 2 "--picture would overwrite a file that isn't a picture"
done
for path in other.cams/ other.cams/. nowhere/../other.cams; do
  "$PROGRAM" toy.cams --picture "$path" > /dev/null 2>&1 && exit 1
done
[ "$(cat other.cams)" = precious ]
check file /dev/null 0
ln -s other.cams link.svg
check file link.svg 0
cmp other.cams usual.svg

# Nor is a file replaced if it appears during the test. This report is too long for a pipe to hold, so
# it can't end until the file is there.
name=$(printf '%0100000d' 0)
sed "s/cam a/cam $name/" toy.cams > wordy.cams
"$PROGRAM" wordy.cams --picture late 2> err | { head -c 1; echo precious > late; cat; } > /dev/null
[ "$(cat late)" = precious ]
grep -q "isn't a picture" err

#!/bin/sh
# Tests the output and exit codes of the built program, $PROGRAM. It runs in an empty folder.
set -eu

# Runs a command, saves what it prints in the files out and err, and checks its exit code.
expect_exit() {
  expected_code=$1
  shift
  code=0
  "$@" > out 2> err || code=$?
  if [ "$code" != "$expected_code" ]; then
    echo "$*: expected exit code $expected_code, but got $code: $(cat err)"
    exit 1
  fi
}

expect_text() {
  grep -qF -- "$2" "$1" || { echo "expected '$2' in $1, but got: $(cat "$1")"; exit 1; }
}

cat > budget <<'END'
service shop {
  guarantee 60
  service pay { guarantee 60 }
  service search { weight 3 }
}
END
printf 'shop/pay 500\nshop/search 500\n' > forecast
cat > expected <<'END'
Level normal, capacity 100 (0 unused)

service    guarantee  ceiling  weight  demand  admitted  turned away
shop              60        -       1   1,000       100          900
├─ pay            60        -       1     500        70          430
└─ search          0        -       3     500        30          470
END
expect_exit 0 "$PROGRAM" budget forecast --capacity 100
diff expected out

cat forecast | expect_exit 0 "$PROGRAM" budget - --capacity 100
diff expected out

expect_exit 1 "$PROGRAM" forecast budget
expect_text err 'forecast:1: expected'

expect_exit 2 "$PROGRAM" missing forecast
expect_text err 'no such file or folder'

echo 'service a { target 100% }' > budget
echo 'a 1' > forecast
expect_exit 4 "$PROGRAM" budget forecast -c 0

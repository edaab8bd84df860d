#!/bin/sh
# Tests the built program, $PROGRAM, on the examples and on real links. It runs in an empty folder.
set -eu

cp "$(dirname "$0")"/../examples/* .

# Converts with these arguments, saves what's printed in the file log, and checks the exit code.
expect_exit() {
  expected_code=$1
  shift
  code=0
  "$PROGRAM" "$@" > log 2>&1 || code=$?
  if [ "$code" != "$expected_code" ]; then
    echo "$*: expected exit code $expected_code, but got $code: $(cat log)"
    exit 1
  fi
}

expect_text() {
  grep -qF -- "$2" "$1" || { echo "expected '$2' in $1, but got: $(cat "$1")"; exit 1; }
}

expect_exit 1 ru.po fr.po --rules plurals.json --out new
expect_text log 'fr.po: for counts 0 to 1000000, one is form 0 or 1, many is form 1, other is form 0 or 1'
expect_text log 'would need 89,999 exceptions (the limit is 10): count 21 shows "%d fichier"'
expect_text new/ru.json '{count, plural, =1 {Один файл} one {{arg1, number, ::group-off} файл} few {'
expect_exit 0 ru.po --rules plurals.json --out new --guess-count
expect_text new/ru.json '{count, plural, =1 {Один файл} one {# файл} few {# файла} many {# файлов} other {# файлов}}'
expect_text new/drafts/ru.json '"Save": "Сохранить"'

# A link can't lead drafts into an approved catalog.
mkdir looped
ln -s . looped/drafts
expect_exit 2 ru.po --rules plurals.json --out looped
test ! -e looped/ru.json

cp new/ru.json approved
ln -sf ../ru.json new/drafts/ru.json
expect_exit 3 ru.po --rules plurals.json --out new
cmp approved new/ru.json

# Nor can it lead the output to an input.
mkdir linked
cp plurals.json linked/ru.json
ln -s linked/ru.json rules.json
expect_exit 2 ru.po --rules rules.json --out linked
cmp plurals.json linked/ru.json

# Nor can one lead source text into a language's file, or the template's files to an input.
for target in . drafts; do
  rm -rf mixed
  mkdir -p mixed/drafts
  ln -s $target mixed/source
  expect_exit 2 ru.po --rules plurals.json --out mixed --template app.pot
  test ! -e mixed/$target/messages.json
done

for name in messages guide; do
  rm -rf sourced
  expect_exit 0 ru.po --rules plurals.json --out sourced --template app.pot
  cp sourced/ru.json approved
  ln -sf ../ru.json sourced/source/$name.json
  expect_exit 3 ru.po --rules plurals.json --out sourced --template app.pot
  cmp approved sourced/ru.json

  cp app.pot sourced/app.pot
  ln -sf ../app.pot sourced/source/$name.json
  expect_exit 3 ru.po --rules plurals.json --out sourced --template sourced/app.pot
  cmp app.pot sourced/app.pot

  mv sourced/app.pot sourced/source/$name.json
  ln -sf sourced/source/$name.json linked.pot
  expect_exit 2 ru.po --rules plurals.json --out sourced --template linked.pot
  cmp app.pot linked.pot
done

#!/bin/sh
# A pretend telephone, which is run as: dialer --line=N --role=ROLE --number=NUMBER --about=NAME
# The number's last digit says what happens.
set -e

sleep 1
case "${3#--number=}" in
  *1) echo human; echo key 1 ;;
  *2) echo machine; echo key 1 ;;  # The machine's beep passes for a key.
  *3) echo busy ;;
  *8) sleep 60; echo no-answer ;;
  *9) echo human; echo key 9; sleep 2 ;;
  *) echo no-answer ;;
esac

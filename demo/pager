#!/bin/sh
# A pretend pager, which prints the message. A real one would send it by SMS or e-mail.
set -e

printf '\n%s\n\n' "$(cat)"

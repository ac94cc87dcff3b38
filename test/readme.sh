#!/bin/sh
# Runs README.md's example on the built server, and checks that it goes as README.md says.
set -eu
if ! curl --help all 2>/dev/null | grep -q -e --json || ! command -v python3 >/dev/null; then
  echo "the example needs python3, and a curl that has --json" > "$SKIP_FILE"
  exit 0
fi

# Prints the example's blocks of code in this language.
blocks() {
  sed -n '/^### An example/,/^### When/p' "$(dirname "$0")/../README.md" |
    sed -n "/^\`\`\`$1/,/^\`\`\`\$/p" | grep -v '^```'
}

mkfifo ready
HEAD_NAME=head HEAD_PASSWORD='a long password' "$PROGRAM" > ready &
trap "kill $!" EXIT
exec 3< ready
read -r _ <&3

blocks sh | sed "s/:8080/:$PORT/" | sh -e > replies
blocks json > shown
python3 - <<'END'
import json

text, jobs = open("replies").read().strip(), []
while text:
    job, end = json.JSONDecoder().raw_decode(text)
    jobs.append(job)
    text = text[end:].lstrip()

first, second, third = jobs
assert first["next"] == json.load(open("shown"))
assert second["next"]["adjustments"] == [] and len(second["next"]["measure"]) == 8
assert third["status"] == "passed"
END

#!/bin/sh
# Tries the package as an outside user gets it. Each program is set up in a new project, with
# nothing but what `stet add` gives it, and then has to be proved, be released and print the right
# text. It takes some minutes, because each proof starts from an empty cache.
set -eu

package=$(cd "$(dirname "$0")/.." && pwd)
work=$(mktemp -d)
trap 'rm -rf "$work"' EXIT
trap 'exit 1' HUP INT TERM
export STET_CACHE="$work/cache"

# Prints README.md's first block of code in a language.
readme_block() {
  awk -v fence='```'"$1" '
    is_inside && /^```/ { exit }
    is_inside { print }
    $0 == fence { is_inside = 1 }
  ' "$package/README.md"
}

# Prints one of this folder's programs, with the import that an outside user would write.
users_program() {
  sed 's|^import whoforgot|import local/whoforgot|' "$package/slow/$1.stet"
}

# Makes a project whose program is standard input, and moves into it.
new_project() {
  echo "== $1"
  mkdir "$work/$1"
  cd "$work/$1"
  stet new . tool > /dev/null
  rm -rf src/* test/*
  cat > src/main.stet
  stet add "$package" local/whoforgot > /dev/null
  git add .
  git -c user.name=user -c user.email=user@example.invalid commit --quiet --message "Audit a trace"
}

# Each command gets an empty cache, and none of the proofs that an earlier one saved.
prove_and_release() {
  for command in prove release; do
    rm -rf proofs
    STET_CACHE=$(mktemp -d "$work/cache.XXXXXX") stet "$command"
  done
}

# Runs the released program on some input. It has to exit with this code, and print standard input.
expect_run() {
  code=0
  printf '%s' "$1" | out/main > "$work/printed" || code=$?
  diff -u - "$work/printed"
  [ "$code" = "$2" ] || { echo "It exited with $code, and not $2." >&2; exit 1; }
}

readme_block stet > "$work/program"
new_project readme < "$work/program"
prove_and_release
readme_block text | expect_run "" 0

users_program audit_log > "$work/program"
new_project audit_log < "$work/program"
prove_and_release

log="app:1 open s
lib:1 acquire log s
lib:2 acquire buf log
app:2 close s"

expect_run "$log" 0 << END
2 resources: 0 released, 0 still owned, 2 leaked. 0 faults.

1 leak from lib:1, losing 2 resources
  s forgot log, which it got at lib:1
    left behind when s closes at app:2 (event 3)
    keeps alive: buf from lib:2, held by log
not clean
END

expect_run "$log
accept lib:1" 0 << END
2 resources: 0 released, 0 still owned, 2 leaked. 0 faults.

1 accepted leak from lib:1, losing 2 resources
clean
END

expect_run "$log
app:3 use file s" 2 << END
can't audit "s uses file at app:3 (event 4)": nothing called file has been opened or acquired
END

users_program strict > "$work/program"
new_project strict < "$work/program"
prove_and_release
echo "1 resource: 1 released, 0 still owned, 0 leaked. 0 faults." | expect_run "" 0

echo "An outside user can prove and release each program."

# Helpers for scripts that use the package as a caller would, from a project of their own.
package=$PWD
folder=$(mktemp -d)
trap 'rm -rf "$folder"' EXIT

# Runs a command, and only shows what it printed if it fails.
quietly() {
  "$@" >"$folder/log" 2>&1 || { cat "$folder/log"; exit 1; }
}

# Makes and enters a project with this name, which adds the package as README.md says. Its whole
# program comes from standard input.
enter_new_project() {
  cd "$folder"
  quietly stet new "$1" tool empty </dev/null
  cd "$1"
  cat >src/main.stet
  quietly stet add "$package" radio/mender
}

# Releases the project, and checks that the release prints just what `stet run` does. That's left in
# $folder/printed.
release_and_run() {
  quietly stet release
  out/main >"$folder/printed"
  stet run >"$folder/run"
  diff "$folder/run" "$folder/printed"
}

# Moves a script into a new project that has added this package. A caller's release proves less of
# the package than the package's own does, so only another project shows what a caller can do.

package=$PWD
project=$(mktemp -d)
trap 'rm -rf "$project"' EXIT

stet new "$project" tool empty >/dev/null
cd "$project"
stet add "$package" lab/overlap >/dev/null

# Stops the script, and shows the program that was at fault.
give_up() {
  cat -n src/main.stet release.log >&2
  echo "$1" >&2
  exit 1
}

expect_release() {
  stet release >release.log 2>&1 || give_up "The release was rejected."
}

# Takes what the released program should print, and then its arguments.
expect_output() {
  expected=$1
  shift
  printed=$(out/main "$@")
  [ "$printed" = "$expected" ] || give_up "It printed '$printed', and not '$expected'."
}

# Takes words that the release's only error should have.
expect_rejection() {
  if stet release >release.log 2>&1; then give_up "The program was released."; fi
  [ "$(grep -c ': error: ' release.log)" = 1 ] && grep ': error: ' release.log | grep -qF "$1" \
    || give_up "The release's only error should have said '$1'."
}

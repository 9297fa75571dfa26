# What the scripts that build a caller's program share. They start in the package's folder.
package=$PWD
scratch=$(mktemp -d)
trap 'rm -rf "$scratch"' EXIT

# Makes a new project of the program on standard input, adds the package as README.md says, and
# goes into it.
enter_new_app() {
  cd "$(mktemp -d "$scratch/XXXXXX")"
  cat > main.stet
  stet new app tool empty > /dev/null < /dev/null
  cp main.stet app/src/main.stet
  cd app
  quietly stet add "$package" search/linkrank
}

# Runs a command, and only shows the program and the command's output if it fails.
quietly() {
  if ! "$@" > ../log 2>&1; then
    cat src/main.stet ../log >&2
    exit 1
  fi
}

# Releases the program on standard input. The release has to print the arguments, a line each.
expect_release() (
  enter_new_app
  quietly stet release
  out/main > ../printed
  printf '%s\n' "$@" | diff - ../printed
)

# Prints one of README.md's blocks, given its language and its number among those.
readme_block() {
  awk -v fence='```'"$1" -v wanted="$2" \
    '/^```/ { inside = $0 == fence && ++seen == wanted; next } inside' "$package/README.md"
}

readme_examples=$(seq "$(grep -c '^```stet$' README.md)")

# What the scripts that release a caller's program share. They start in the package's folder.
package=$PWD
scratch=$(mktemp -d)
trap 'rm -rf "$scratch"' EXIT

# Makes a new project, adds the package as README.md says, and releases the program on standard
# input. The release has to print the arguments, a line each.
expect_release() (
  cd "$(mktemp -d "$scratch/XXXXXX")"
  cat > main.stet
  stet new app tool empty > /dev/null < /dev/null
  cp main.stet app/src/main.stet
  cd app
  if ! { stet add "$package" search/linkrank && stet release; } > ../log 2>&1; then
    cat src/main.stet ../log >&2
    exit 1
  fi

  out/main > ../printed
  printf '%s\n' "$@" | diff - ../printed
)

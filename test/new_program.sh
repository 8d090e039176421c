# The shell scripts begin by reading this. It adds the package to a new, empty program, as a user
# would, and leaves them in that program's folder.

package=$PWD
app=$(mktemp -d)
trap 'rm -rf "$app"' EXIT

stet new "$app/keyboard" tool empty > /dev/null
cd "$app/keyboard"
stet add "$package" local/streets
rm -f src/*.tests

# Prints the program that's under a heading in README.md.
example() {
  awk -v wanted="$1" '
    /^#/ { sub(/^#+ /, ""); heading = $0 }
    /^[^ ]/ { is_code = 0 }
    /^    import / { is_code = heading == wanted }
    is_code { print substr($0, 5) }
  ' "$package/README.md"
}

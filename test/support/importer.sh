# Sourced by the scripts in test/, from the package's folder. It moves to a new program that has
# added this package, as README.md says to, and removes that program when the script ends.
package=$PWD
scratch=$(mktemp -d)
trap 'rm -rf "$scratch"' EXIT

stet new "$scratch/app" tool empty > /dev/null
cd "$scratch/app"
stet add "$package" aquarium/reef > /dev/null

example_count=$(grep -c '^```stet$' "$package/README.md")

# Makes README.md's example number $1 the program's main file.
use_example() {
  awk -v wanted="$1" '/^```$/ { inside = 0 } inside; /^```stet$/ { inside = ++seen == wanted }' \
    "$package/README.md" > src/main.stet
}

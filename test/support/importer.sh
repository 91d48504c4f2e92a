# Sourced by the scripts in test/, from the package's folder. It moves to a new program that has
# added this package, as README.md says to, and removes that program when the script ends.
package=$PWD
scratch=$(mktemp -d)
trap 'rm -rf "$scratch"' EXIT

stet new "$scratch/app" tool empty > /dev/null
cd "$scratch/app"
stet add "$package" aquarium/reef > /dev/null

example_count=$(grep -c '^```stet$' "$package/README.md")

# Prints README.md's block number $2 among those in the language $1.
readme_block() {
  awk -v fence="\`\`\`$1" -v wanted="$2" \
    '/^```$/ { inside = 0 } inside; $0 == fence { inside = ++seen == wanted }' "$package/README.md"
}

# Makes README.md's example number $1 the program's main file.
use_example() { readme_block stet "$1" > src/main.stet; }

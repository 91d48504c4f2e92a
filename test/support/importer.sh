# Sourced by the scripts in test/, from the package's folder. It moves to a new program that has
# added this package, as README.md says to, and removes that program when the script ends.
package=$PWD
scratch=$(mktemp -d)
trap 'rm -rf "$scratch"' EXIT

stet new "$scratch/app" tool empty > /dev/null
cd "$scratch/app"
stet add "$package" aquarium/reef > /dev/null

# For the scripts in test/. The package's own release can't show that a caller's would pass, since
# a caller proves again the claims that it depends on, and gets none of proofs/found/.
#
# This moves to a new project that has added the package as README.md says. The project is deleted
# when the script ends.
package=$PWD
project=$(mktemp -d)
trap 'rm -rf "$project"' EXIT
cd "$project"
stet new . tool empty
stet add "$package" climate/anywidth

# Releases one of the programs in tests/callers/, as out/main.
release_caller() {
  sed 's|^import anywidth|import climate/anywidth|' "$package/tests/callers/$1" > src/main.stet
  stet release
}

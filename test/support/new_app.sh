# Makes an empty program in a temporary folder, adds the package to it, and goes there. A script
# sources this from the package's top, and then writes src/main.stet. `$package` is where it came
# from, and `$report` is a file with what `stet add` printed.
package=$PWD
folder=$(mktemp -d)
report=$folder/report
trap 'rm -rf "$folder"' EXIT

stet new "$folder/app" tool empty > /dev/null
cd "$folder/app"
rm -f src/*.tests
stet add "$package" blocks/skins > "$report" 2>&1 || { cat "$report"; exit 1; }

# What the scripts share. It has no #! line, so it isn't run as a test.

# Checks that the file named report has this line.
expect_line() {
  grep -qxF -- "$1" report || { echo "expected the line '$1' in:"; cat report; exit 1; }
}

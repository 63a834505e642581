# What the scripts share. It has no #! line, so it isn't run as a test.

# Fails unless the file has this text.
expect_text() {
  grep -qF -- "$2" "$1" || { echo "expected '$2' in $1, but got: $(cat "$1")"; exit 1; }
}

# What the scripts share. It has no #! line, so it isn't run as a test.

# Fails unless the file `out` contains the text.
expect_text() {
  grep -qF -- "$1" out || { echo "expected '$1', but got: $(cat out)"; exit 1; }
}

# For the scripts beside it to include. It has no #! line, so it isn't run by itself.
expect_equal() {
  [ "$1" = "$2" ] || { echo "expected '$2', but got '$1'"; exit 1; }
}

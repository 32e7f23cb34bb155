# For the scripts to include. These read a line that bench/figures.stet printed, and end the script
# if it isn't as expected.

# Takes a line and a name, and prints that figure.
figure() {
  for pair in $1; do
    case $pair in "$2"=*) echo "${pair#*=}"; return ;; esac
  done

  echo "there's no $2 in '$1'" >&2
  exit 1
}

# Takes a line, a name, a comparison such as -eq, and a number.
expect_figure() {
  [ "$(figure "$1" "$2")" "$3" "$4" ] || { echo "expected $2 $3 $4, and found '$1'"; exit 1; }
}

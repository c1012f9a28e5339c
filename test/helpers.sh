# What the scripts share. This file has no #! line, so it isn't run as a test.

# Prints a job of $1 pantries, each 2,100 tall with 3 hinges. $2 has the rest of a pantry's fields,
# and $3 any settings.
pantries() {
  awk -v count="$1" -v fields="$2" -v settings="${3:-}" 'BEGIN {
    printf "{\"settings\": {%s}, \"cabinets\": {", settings
    for (i = 1; i <= count; i++) {
      printf "%s\"p%d\": {\"height\": 2100, \"hinges\": 3, %s}\n", (i > 1 ? "," : ""), i, fields
    }
    print "}}"
  }'
}

# Fails unless just $1 lines match the pattern $2 in the file $3.
expect_count() {
  found=$(grep -c -- "$2" "$3" || true)
  [ "$found" = "$1" ] || { echo "expected $1 of '$2' in $3, but found $found"; exit 1; }
}

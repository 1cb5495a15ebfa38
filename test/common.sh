# What the scripts share. Each runs in an empty folder, with the built program in $PROGRAM.

export PUMP_LIMITS_STORE=store
mkdir -m 755 store

# Ends a script that can't run on this machine, and says why.
skip() {
  echo "$1" > "$SKIP_FILE"
  exit 0
}

uid_of() {
  case $1 in ann) echo 61001 ;; bob) echo 61002 ;; cy) echo 61003 ;; eve) echo 61005 ;; esac
}

# Runs the program as sudo would for this person.
as() {
  person=$1
  shift
  SUDO_UID=$(uid_of "$person") SUDO_USER=$person "$PROGRAM" "$@"
}

approve_by_two() {
  code=$("$PROGRAM" review "$1" | sed -n 's/^To approve: approve .* //p')
  as bob approve "$1" "$code" > /dev/null
  as cy approve "$1" "$code" > /dev/null
}

# Prints the command that approves these wards, or all that need an approval.
approval_of_all() { "$PROGRAM" review-all "$@" | sed -n 's/^To approve: //p'; }

# Checks the live tables, and the evidence itself, against its hashes with other people's tools.
check_hashes() {
  sed -n 's/.*"ward": "\(.*\)".*/\1.csv/p; s/.*"contents": "\(.*\)".*/\1/p' store/live/evidence.json \
    | awk '/\.csv$/ { file = $0; next } { print $0 "  " file }' \
    | (cd store/live && sha256sum --check --strict --quiet)
  checksum=$(head -n -2 store/live/evidence.json | sha256sum | cut -c -64)
  grep -qx "  \"checksum\": \"$checksum\"" store/live/evidence.json
}

# Prints a table of so many drugs, each with this hard_max.
entries() {
  echo drug,unit,hard_min,warn_min,warn_max,hard_max
  seq "$1" | sed "s|.*|drug-&,mcg/kg/min,0.001,0.5,&,$2|"
}

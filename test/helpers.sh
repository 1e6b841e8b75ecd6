# What the scripts share to make calibrations and to damage a store.

# Prints a CSV file of the certificates numbered from $1 to $2, each a year after the last.
rows() {
  echo certificate,at,instrument,reference
  for number in $(seq "$1" "$2"); do echo "C$number,$((2000 + number))-01-01,mic-$number,gauge"; done
}

# Prints a CSV file of one chain, from I100000 down to I0, all in the same instant.
long_chain() {
  awk 'BEGIN {
    print "certificate,at,instrument,reference"
    for (n = 0; n < 100000; n++) printf "C%d,2020-01-01,I%d,I%d\n", n, n, n + 1
  }'
}

# Damages the file $1, in its byte number $2.
flip_bit() {
  byte=$(od -An -tu1 -j "$2" -N1 "$1")
  printf "\\$(printf %o $((byte ^ 1)))" | dd of="$1" bs=1 seek="$2" conv=notrunc 2> copied
}

# Damages the segment $1 halfway through its time index, which is the first of four.
damage_time_index() { flip_bit "$1" $(($(wc -c < "$1") / 8)); }

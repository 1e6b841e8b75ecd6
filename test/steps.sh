# README.md's steps back from a backup, as a user would follow them. The restore scripts share these,
# so change them whenever README.md does. The store is lab, and its backup is backup.

# Steps 1 and 2, which leave the best copy that they can make in mended.
mend_copy() {
  mv lab damaged
  cp -R damaged mended
  replace_named_from backup

  # A file of the backup's that's still named is damaged too, or is a crash's leftover that only has
  # the same name. The damaged store's own file goes back, since some of it may still be read.
  replace_named_from damaged
}

# Replaces each file that a check of mended names with the one in the folder $1, if there is one.
replace_named_from() {
  "$PROGRAM" mended check > receipt 2> problems || test $? = 3
  for file in $(grep -Eo '[0-9]+\.(segment|record|trace)' problems); do
    if [ -f "$1/$file" ]; then cp "$1/$file" mended; fi
  done
}

is_mended() { "$PROGRAM" mended check > receipt 2> problems; }

# Leaves the changes that it made again in missing.csv. The user has kept no copy of the record.
repeat_changes() {
  "$PROGRAM" mended changes > changes.csv 2> problem || test $? = 3
  sed "1,$("$PROGRAM" lab changes | wc -l | tr -d ' ')d" changes.csv > missing.csv
  while IFS=, read -r _ on by action certificate at instrument reference was_at was_i was_r reason; do
    if ! "$PROGRAM" lab changes "$certificate" > receipt 2> problem; then
      "$PROGRAM" lab add "$certificate" --at "$was_at" --instrument "$was_i" --reference "$was_r"
    fi

    set -- "$action" "$certificate" --on "$on" --by "$by" --reason "$reason"
    if [ "$action" = correct ]; then
      set -- "$@" --at "$at" --instrument "$instrument" --reference "$reference"
    fi

    "$PROGRAM" lab "$@"
  done < missing.csv > receipts 2> warnings
}

# Leaves the exit code of the copy's list in $list_status.
rescue_rows() {
  list_status=0
  "$PROGRAM" mended list > rescued.csv 2> problem || list_status=$?
  if [ ! -s rescued.csv ]; then return; fi
  until "$PROGRAM" lab import rescued.csv > receipt 2> warnings && ! grep -q skipped warnings; do
    sed -n 's/^caltrace: certificate \([^ ]*\) .*/^\1,/p' warnings > named
    grep -f named rescued.csv > altered.csv
    while IFS=, read -r certificate at instrument reference; do
      change_again reinstate "$certificate"
      change_again correct "$certificate" --at "$at" --instrument "$instrument" --reference "$reference"
    done < altered.csv
  done
}

# This is only for a list that was whole.
compare_lists() {
  "$PROGRAM" lab list | diff - rescued.csv | sed -n 's/^< \([^,]*\),.*/\1/p' > named
  while read -r certificate; do change_again withdraw "$certificate"; done < named
  "$PROGRAM" lab list | diff - rescued.csv
}

change_again() { "$PROGRAM" lab "$@" --by QA --reason "Lost with the record" > receipt 2> problem; }

# All of the steps, for a user who has no other copy of the calibrations.
get_back() {
  mend_copy
  if is_mended; then mv mended lab; return; fi
  cp -R backup lab
  repeat_changes
  rescue_rows
  if [ "$list_status" = 0 ]; then compare_lists; fi
}

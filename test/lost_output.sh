#!/bin/sh
# A plan that couldn't be written in full mustn't look like a success.
[ -w /dev/full ] || { echo "there's no /dev/full" > "$SKIP_FILE"; exit 0; }

printf 'grant,total,start,end,category,cap\nArts,9,2027-01-01,2027-01-31,rent,9\n' > grants.csv
printf 'id,date,category,amount\nE-1,2027-01-05,rent,5\n' > expenses.csv

"$PROGRAM" grants.csv expenses.csv > /dev/full 2> errors.txt
[ $? -eq 3 ] && grep -q '^allocate: the output is incomplete' errors.txt

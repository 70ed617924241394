#!/bin/sh
# Runs the built program, $PROGRAM, on exports of 100,000 messages, which is more than WhatsApp puts
# in one. The scenes come in this order, and later ones use what earlier ones saved:
#
# - merging two languages, and refusing a rerun that would lose messages
# - counting one word that's said throughout a minute, with and without seconds
# - adding to 200,000 records, and taking a date order from them
# - splitting off late messages, and finding them again in another language
# - keeping a typed list as text
set -eu

# Writes messages FROM to TO, one an hour. Every fiftieth has an old message pasted into it.
write_export() {
  awk -v style="$1" -v from="$2" -v to="$3" 'BEGIN {
    for (i = from; i <= to; i++) {
      hour = i % 24; days = int(i / 24)
      day = days % 28 + 1; month = int(days / 28) % 12 + 1; year = 2008 + int(days / 336)
      if (style == "french") printf "%02d/%02d/%d %02d:30 - ", day, month, year, hour
      else printf "%d/%d/%02d, %d:30 %s - ", month, day, year % 100, (hour + 11) % 12 + 1, \
        (hour < 12 ? "AM" : "PM")
      printf "Ndèye: Jërëjëf 🙏🏿 %d\n", i
      if (i % 50 == 0) printf "25/12/2005 09:00 - Ibou: collé %d\n", i
    }
  }'
}

# A French export and an English one overlap by half.
write_export french 1 100000 > "Discussion WhatsApp avec Famille.txt"
write_export english 50001 150000 > "WhatsApp Chat with Famille.txt"

"$PROGRAM" --out saved ./*.txt > report
grep -q 'avec Famille.txt: day first, 2008-01-01 to .*, 100,*000 records' report
grep -q 'with Famille.txt: month first, .*, 100,*000 records' report
test "$(wc -l < saved/Famille.jsonl)" -eq 150000
test "$(grep -c '\\n25/12/2005 09:00 - Ibou: collé' saved/Famille.jsonl)" -eq 3000
test "$(grep -c 'Jërëjëf 🙏🏿' saved/Famille.html)" -eq 150000

# A run with only the later export would lose the earlier one's messages, so it's refused.
cp saved/Famille.jsonl before
code=0
"$PROGRAM" --out saved "WhatsApp Chat with Famille.txt" > report 2> errors || code=$?
test "$code" -eq 1
grep -q '50,*000 records that these exports lack' errors
cmp before saved/Famille.jsonl

# One word is said 100,000 times in each half of a minute, and an export without seconds has as many.
write_minute() {
  mkdir "$1"
  awk -v from="$2" 'BEGIN {
    for (i = 0; i < 100000; i++) {
      if (from == "none") print "13/03/2024 10:00 - Awa: waaw"
      else printf "[13/03/2024 10:00:%02d] Awa: waaw\n", from + int(i * 30 / 100000)
    }
  }' > "$1/WhatsApp Chat with Awa.txt"
}

write_minute android none
write_minute early 0
write_minute late 30
"$PROGRAM" --out saved android/*.txt early/*.txt > report
test "$(grep -c '"matched_second"' saved/Awa.jsonl)" -eq 100000
"$PROGRAM" --out saved late/*.txt android/*.txt early/*.txt > report
test "$(wc -l < saved/Awa.jsonl)" -eq 200000

# Adding gives as many, one export at a time.
for export in android late early; do "$PROGRAM" --out added --add "$export"/*.txt > report; done
grep -q '^added 100,000 records, making 200,000 in added/Awa.jsonl' report

# The chat is brought up to 200,000 records, which stay as they were.
write_export french 150001 199584 > "Discussion WhatsApp avec Famille.txt"
"$PROGRAM" --out saved --add "Discussion WhatsApp avec Famille.txt" > report
write_export french 199500 200300 > renamed.txt
"$PROGRAM" --out saved --add-to Famille renamed.txt > report
grep -q '^added 716 records, making 200,300 in saved/Famille.jsonl' report
head -n 150000 saved/Famille.jsonl | cmp - before

# Then come some days whose order only those records can tell.
cp saved/Famille.jsonl before
write_export french 200290 200500 > "Discussion WhatsApp avec Famille.txt"
"$PROGRAM" --out saved --add "Discussion WhatsApp avec Famille.txt" > report
grep -q 'day first (as saved)' report
grep -q '^added 200 records, making 200,500 in' report
head -n 200300 saved/Famille.jsonl | cmp - before
test "$(grep -c 'Jërëjëf 🙏🏿' saved/Famille.html)" -eq 200500

# After a day without a network, 100,000 messages arrive at once. They're corrected in two goes.
late="WhatsApp Chat with Ndèye.txt"
{ echo "13/03/2024 18:40 - Maison: Enfin"; write_export french 1 100000; } > "$late"
"$PROGRAM" --out split "$late" > report
grep -q '^saved 1 record in' report
"$PROGRAM" --out split "$late" --split "$late:2-51001" > report
grep -q '^saved 51,001 records in' report
code=0
"$PROGRAM" --out split --add "$late" --split "$late:2-200000" > report 2> errors || code=$?
test "$code" -eq 1
grep -q 'line 51002 is saved as pasted text' errors
"$PROGRAM" --out split "$late" --split "$late:2-200000" > report
grep -q '^saved 102,001 records in' report
"$PROGRAM" --out split --add "$late" > report
grep -q '^added 0 records, making 102,001 in' report
test "$(grep -c 'Jërëjëf 🙏🏿' split/Ndèye.html)" -eq 100000

# Next month's export has them all again, in English and with no --split.
write_late() {
  echo "3/13/24, 6:40 PM - Maison: Enfin"
  write_export english 1 100000
  echo "4/20/24, 10:00 AM - Ndèye: Je rentre"
}

next="WhatsApp Chat with Ndèye (1).txt"
write_late > "$next"
"$PROGRAM" --out split --add "$next" > report
grep -q '^added 1 record, making 102,002 in' report
"$PROGRAM" --out both "$next" "$late" --split "$late:2-200000" > report
grep -q '^saved 102,002 records in' report

# Someone types a list of 100,000 dates.
{
  echo "13/03/2007 10:00 - Awa: Tours"
  write_export french 1 100000 | sed -n 's/:30 - /h30 - /p'
  echo "13/03/2007 12:30 - Maison: Waaw"
} > list.txt
"$PROGRAM" --out list list.txt > report
grep -q '^saved 2 records in' report

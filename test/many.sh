#!/bin/sh
# Runs the built program, $PROGRAM, on one supplier with 1,100 invoices and 300 with one each, and
# checks that exactly the right ones are flagged. Each invoice is 1 at 5.00 and 20%. It prints 6.00,
# or 5.00 as if the price included tax, or 7.00, which nothing explains.
set -eu

awk '
function invoice(supplier, number, gross) {
  print supplier "," number ",line,1,5,20," > "invoices.csv"
  print supplier "," number ",total,,,," gross > "invoices.csv"
  if (gross == 5) print "  Invoice " number " BREAKS" > "expected"
  if (gross == 7) print "  Invoice " number " is UNEXPLAINED" > "expected"
}
BEGIN {
  print "supplier,invoice,kind,quantity,unit_price,tax_rate,gross" > "invoices.csv"
  print "Acme" > "expected"
  for (n = 1; n <= 1100; n++) invoice("Acme", n, n % 4 == 0 ? 7 : n % 10 == 9 ? 5 : 6)
  for (n = 1; n <= 300; n++) {
    print "Shop" n > "expected"
    invoice("Shop" n, 1, n % 3 == 0 ? 7 : 6)
  }
}'

code=0
"$PROGRAM" invoices.csv > report || code=$?
test "$code" = 1
grep -oE '^(Acme|Shop[0-9]+|  Invoice [0-9]+ (BREAKS|is [A-Z]+))' report | diff expected -
test "$(tail -n 1 report)" = '1,400 invoices checked, 485 flagged (375 unexplained).'

# The triage has one row for each invoice. Every wrong one is 1.00 out, so they keep their order.
code=0
"$PROGRAM" --triage invoices.csv > triage || code=$?
test "$code" = 1
awk -F, '
$3 != "total" { next }
{ evidence = $1 == "Acme" ? 715 : $7 == 6 }
$7 == 6 { right = right "ok," $1 "," $2 ",,,,0.00,0.00,0.00,0.00," evidence "\n"; next }
{
  flag = $7 == 5 ? "BREAKS" : "UNEXPLAINED"
  printf "query,%s,%s,%s,total gross,%d,1.00,1.00,", $1, $2, flag, NR
  printf "%d.00,%d.00,%d\n", $7 - 6, $7 - 6, evidence
}
END { printf "%s", right }' invoices.csv > expected
tail -n +2 triage | diff expected -

# A mistake in the very last row still gets the whole file refused.
echo 'Acme,1,line,1,five,20,' >> invoices.csv
code=0
"$PROGRAM" < invoices.csv > report 2> error || code=$?
test "$code" = 2
test ! -s report
grep -q '^detective: row 2802: unit_price is "five"' error

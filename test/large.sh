#!/bin/sh
# Runs the built program, $PROGRAM, on 200 short invoices and one of 1,000 lines. The supplier
# rounds tax half up on each line, and every twentieth invoice has a total that's 100.00 too high.
set -eu

awk '
function money(cents) { return sprintf("%d.%02d", cents / 100, cents % 100) }
BEGIN {
  print "supplier,invoice,kind,quantity,unit_price,tax_rate,net,tax,gross"
  for (invoice = 0; invoice <= 200; invoice++) {
    total_net = total_tax = 0
    for (line = 0; line < (invoice == 0 ? 1000 : 5); line++) {
      count++
      quantity = count % 7 + 1; price = count * 7919 % 9973; rate = count % 3 * 10
      net = quantity * price; tax = int((net * rate + 50) / 100)
      total_net += net; total_tax += tax
      print "Acme," invoice ",line," quantity "," money(price) "," rate "," money(net) "," money(tax) ","
    }
    gross = total_net + total_tax + (invoice % 20 == 0 ? 10000 : 0)
    print "Acme," invoice ",total,,,," money(total_net) "," money(total_tax) "," money(gross)
  }
}' > invoices.csv

code=0
"$PROGRAM" invoices.csv > report || code=$?
test "$code" = 1
grep -qx '    net     any         line    half-up' report
test "$(grep -c 'total gross .* +100.00$' report)" = 11
test "$(tail -n 1 report)" = '201 invoices checked, 11 flagged (11 unexplained).'

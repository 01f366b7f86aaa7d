# Reviews

## 2027-01-06, at f689dec
One bug was found. It needs a Turkish or Azerbaijani name that's typed in two ways.

### What was tried
All of it was run through the built program.

- 1,920 invoices from 240 made-up suppliers, each with its own convention, worked out separately in exact fractions. They had credits, line discounts, several rates and prices below a cent. All 240 planted mistakes were UNEXPLAINED and `query`, with the true overcharge in their range, and no correct invoice was flagged. Thousands commas changed nothing in the report or the triage, and shuffling the rows changed no action, flag or amount in the triage.
- By hand: discounts off the whole invoice, fixed ones on credits, ties, and the edges of the tolerance, of the 1.00 warning and of 15 digits.
- Odd files: a byte-order mark, line endings, blank rows, line breaks and quotes in cells, short and long rows, repeated headings, odd numbers and names, the same content twice, a file cut short, a link, its own triage as input, and a full disk.
- Large files, with four running at once. One invoice of 5,000 lines took 74 s, and one of 20,000 took 389 s. 15,000 one-line invoices took 240 s and 656 MB. That's 15 to 19 s for 1,000 lines, where README.md allows 4 to 15. Each run flagged as many invoices as had mistakes planted.

### Bug: a Turkish name in capitals is a second supplier, which hides a flag

    supplier,invoice,kind,quantity,unit_price,tax_rate,gross
    Yılmaz,1,line,1,100.00,20,
    Yılmaz,1,total,,,,100.00
    Yılmaz,2,line,1,50.00,20,
    Yılmaz,2,total,,,,50.00
    YILMAZ,3,line,1,100.00,20,
    YILMAZ,3,total,,,,120.00

**The right answer:** NOTES.md says that names are compared without case, and YILMAZ is Yılmaz in capitals. So there's one supplier, whose prices include tax, and invoice 3 adds the tax again. It BREAKS, it's `query` with an overcharge of 20.00, and the exit code is 1. That's what Müller and MÜLLER give.

**What it did:** It listed two suppliers, said `3 invoices checked, 0 flagged.` and exited with 0. The triage had all three as `ok`. Çelik and ÇELİK do the same.

### For the owner to decide
These follow the rules as they're written, but could hurt.

1. **Names that look the same can be two suppliers.** With O'Neil and O’Neil in the file above, or Acme with and without a zero-width space, the 20.00 overcharge is `ok` too. Should they be one name, or be warned of?
2. **The warning of large rounding needs one printed amount to be over 1.00 out.** A lone invoice for 100 at 0.101 and 20% comes to 12.12. With a net of 11.00, a tax of 3.00 and no gross, it's 1.88 too high, but is `ok` with no warning. Typing its gross of 14.00 brings the warning. Does NOTES.md's rule 10 mean the net and the tax together?
3. **A correct invoice that rounds nothing can be warned of.** A lone one for 10,000 at 0.02, with 20% included, prints a gross of 200.00 on its line and its total. It's `check`, with an unrounded gross of 240.00, since net prices with each unit's tax rounded to zero come first among the likely conventions. Should the prices that the lines show count here, as they do for a flag?
4. **A 0 in `discount_percent` turns off a fixed discount.** Take 1 at 100.00 and 20%, with a `discount_amount` of 10.00 and the right gross of 108.00. If the spreadsheet fills `discount_percent` with 0, it's UNEXPLAINED, and `query` for 12.00.
5. **A damaged file that's still CSV is read without a word.** One that's cut short just before its last gross is `ok`, with that gross unchecked. In a file typed by hand, two descriptions that are a bare ditto mark (`"`) make one cell of all the rows between them. A wrong invoice there vanished, and the exit code was 0.
6. **A name that starts with `=` is written to the triage as it is,** as NOTES.md says. A spreadsheet may run it as a formula.
7. **The gaps that README.md names are as it says.** A lone invoice for 6 at 10.00 and 20%, with a net of 50.00, is `ok`. A quantity of `"1,250"` that meant 1.25 gets a correct invoice of 12.00 queried for -11,988.00. Cash rounding is UNEXPLAINED, though `harmless`.

## 2027-01-06, second review, at 80c14d5
One more bug was found. It's a false flag on an ordinary kind of invoice. The code hasn't changed since the first review, so that review's bug is still there.

### What was tried
All of it was run through the built program.

- 1,529 invoices in 500 drawn files, compared with a separate version in exact fractions. It was written after reading the code, so it could share a misreading of the rules. The invoices had discounts of up to 100% off the whole invoice, subtotals, tax summaries, mixed charges and credits, and rows that were blank or out of order. There were 368 UNEXPLAINED, 204 DISPUTED, 103 BREAKS and 16 warnings. Everything agreed: the likely and nearest conventions, the one compared with, each step, row and amount, the closing line, the triage and the exit codes.
- By hand: fixed discounts and delivery charges beside a subtotal, negative zeros, percentages and amounts at the edge of 64 bits, quantities of 100,000 digits, a reused invoice number, and names in other scripts or with control characters.
- Running it: misplaced, repeated and malformed options, a folder or a pipe as the file, a file name that isn't UTF-8, a file replaced during the run, closed streams, a link to the program, and a stray decimal.py. Without main.foreign it exits with 2, and if Python is killed it exits with 101. Neither prints a report.
- Large files, one at a time. 3,000 suppliers with a wrong invoice each took 29 s, and one invoice of 3,000 wrong lines took 18 s. An invoice of 1,000 lines with a tax summary took 6 s with 50 rates, 13 s with 300, and 41 s with 1,000, which no real invoice has.

### Bug: a correct subtotal is flagged if a fixed discount comes off the whole invoice
The invoice prints goods of 100.00, a subtotal of 100.00, 10.00 off, and 20% tax on the remaining 90.00. The discount is entered as README.md says, as a line with a negative price.

    supplier,invoice,kind,quantity,unit_price,tax_rate,net,tax,gross
    Acme,1,line,1,100.00,20,100.00,,
    Acme,1,subtotal,,,,100.00,,
    Acme,1,line,1,-10.00,20,-10.00,,
    Acme,1,total,,,,90.00,18.00,108.00

**The right answer:** It passes, it's `ok`, and the exit code is 0. Every amount is right, and README.md says that a subtotal is "the lines, before the invoice's discount". The same invoice is `ok` if it has 10% off in a `discount` row.

**What it did:** It called the invoice UNEXPLAINED at `subtotal net`, expected 90.00 for the 100.00, and exited with 1. The triage had it as `query`, with a gap of 10.00 and an overcharge of 0.00. With a real mistake as well, a tax of 20.00 and a gross of 110.00, it still named the correct subtotal as the step where the invoice diverges.

Putting the 10.00 in a `discount` row by itself gets the file refused, with the advice to enter it as above. Leaving out the subtotal makes the invoice pass, but nothing tells the bookkeeper to do that.

### For the owner to decide
These follow the rules as they're written, but could hurt. The numbers go on from the first review's.

8. **Delivery that's charged below the subtotal or the discount is counted in them.** In the file above, put delivery of 8.00 in place of the -10.00, with the right totals of 108.00, 21.60 and 129.60. It's `query`, with a gap of 8.00. Goods of 100.00, with 10% off in a `discount` row and then 8.00 for delivery, come to 117.60 at 20%. That's `query` for an overcharge of 0.96.
9. **One more cent hides large rounding in the report.** A lone invoice for 10,000 at 0.001 with no tax, billed as 100.01, is 90.01 too high. It's UNEXPLAINED, but the report expects 100.00 and shows just +0.01, which looks harmless. A flagged invoice gets no warning. The triage does say `check`, for up to 90.01.
10. **A lone invoice's best guess can have the wrong sign.** Take 10 at 10.00 with 20% to be added, and only a gross of 108.00 printed. That's 12.00 too little, but the triage gives an overcharge of 8.00 as both the least and the greatest. README.md says that it's a guess, and `evidence` is 0.
11. **Capitals that drop their accents are a second supplier.** Greek is normally written that way, and French often is. With Παπαδόπουλος and ΠΑΠΑΔΟΠΟΥΛΟΣ, or Café and CAFE, in the first review's file, the 20.00 overcharge is `ok`. This belongs with question 1.
12. **`20 %` is refused if its space is a non-breaking one,** though it's accepted with a plain space. The two look the same in the message, so it's hard to see what to correct.

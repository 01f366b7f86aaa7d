# Reviews

## 2027-01-06, at f689dec
One bug was found. It needs a Turkish or Azerbaijani name that's typed in two ways.

### What was tried
All of it was run through the built program.

- 1,920 invoices from 240 made-up suppliers, each with its own convention, worked out separately in exact fractions. They had credits, line discounts, several rates and prices below a cent. All 240 planted mistakes were UNEXPLAINED and `query`, with the true overcharge in their range, and no correct invoice was flagged. Thousands commas changed nothing in the report or the triage, and shuffling the rows changed no action, flag or amount in the triage.
- By hand: discounts off the whole invoice, fixed ones on credits, ties, and the edges of the tolerance, of the 1.00 warning and of 15 digits.
- Odd files: a byte-order mark, line endings, blank rows, line breaks and quotes in cells, short and long rows, repeated headings, odd numbers and names, the same content twice, a file cut short, a link, its own triage as input, and a full disk.
- Large files, with four running at once. One invoice of 5,000 lines took 74 s, and one of 20,000 took 389 s. 15,000 one-line invoices took 240 s and 656 MB. That's 15 to 19 s for 1,000 lines, where README.md allows 4 to 15. Each run flagged as many invoices as had mistakes planted.

### Bug: a Turkish name in capitals is a second supplier, which hides a flag

    supplier,invoice,kind,quantity,unit_price,tax_rate,gross
    Yılmaz,1,line,1,100.00,20,
    Yılmaz,1,total,,,,100.00
    Yılmaz,2,line,1,50.00,20,
    Yılmaz,2,total,,,,50.00
    YILMAZ,3,line,1,100.00,20,
    YILMAZ,3,total,,,,120.00

**The right answer:** NOTES.md says that names are compared without case, and YILMAZ is Yılmaz in capitals. So there's one supplier, whose prices include tax, and invoice 3 adds the tax again. It BREAKS, it's `query` with an overcharge of 20.00, and the exit code is 1. That's what Müller and MÜLLER give.

**What it did:** It listed two suppliers, said `3 invoices checked, 0 flagged.` and exited with 0. The triage had all three as `ok`. Çelik and ÇELİK do the same.

### For the owner to decide
These follow the rules as they're written, but could hurt.

1. **Names that look the same can be two suppliers.** With O'Neil and O’Neil in the file above, or Acme with and without a zero-width space, the 20.00 overcharge is `ok` too. Should they be one name, or be warned of?
2. **The warning of large rounding needs one printed amount to be over 1.00 out.** A lone invoice for 100 at 0.101 and 20% comes to 12.12. With a net of 11.00, a tax of 3.00 and no gross, it's 1.88 too high, but is `ok` with no warning. Typing its gross of 14.00 brings the warning. Does NOTES.md's rule 10 mean the net and the tax together?
3. **A correct invoice that rounds nothing can be warned of.** A lone one for 10,000 at 0.02, with 20% included, prints a gross of 200.00 on its line and its total. It's `check`, with an unrounded gross of 240.00, since net prices with each unit's tax rounded to zero come first among the likely conventions. Should the prices that the lines show count here, as they do for a flag?
4. **A 0 in `discount_percent` turns off a fixed discount.** Take 1 at 100.00 and 20%, with a `discount_amount` of 10.00 and the right gross of 108.00. If the spreadsheet fills `discount_percent` with 0, it's UNEXPLAINED, and `query` for 12.00.
5. **A damaged file that's still CSV is read without a word.** One that's cut short just before its last gross is `ok`, with that gross unchecked. In a file typed by hand, two descriptions that are a bare ditto mark (`"`) make one cell of all the rows between them. A wrong invoice there vanished, and the exit code was 0.
6. **A name that starts with `=` is written to the triage as it is,** as NOTES.md says. A spreadsheet may run it as a formula.
7. **The gaps that README.md names are as it says.** A lone invoice for 6 at 10.00 and 20%, with a net of 50.00, is `ok`. A quantity of `"1,250"` that meant 1.25 gets a correct invoice of 12.00 queried for -11,988.00. Cash rounding is UNEXPLAINED, though `harmless`.

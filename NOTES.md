# Notes

## Open questions about the spec
There are none.

## Rules that must always hold
1. A convention matches an invoice only if it reproduces every printed amount to the cent.
2. A supplier's likely conventions are those that match the most of its invoices. If several tie, all are listed.
3. An invoice is flagged if no convention explains it, or if any of its supplier's likely conventions doesn't. No other invoice is flagged.
4. The step that's named for a flagged invoice is the first one that differs.
5. A flagged invoice is never shown more wrong amounts than another candidate that gets as far would show.
6. The arithmetic is exact. Nothing is rounded except where the convention says so.
7. Nothing that the bookkeeper typed is skipped or guessed at. A file that can't be read in full is refused, with the reason.
8. Typing the same thing in another way never changes a verdict. That covers capitals or a doubled space in a name or an invoice number, the sign of a `discount_amount`, and a 0 in a line's blank `discount_percent`. Thousands commas in a quantity, a unit price, an amount or the tolerance never change the report, the triage or the exit code.
9. Under amounts by `discount`, the rates' shares add up to the invoice's discount exactly.
10. A line below a subtotal or discount that has a line above it never changes that row's expected amounts.
11. An invoice whose total, with or without a printed gross, is more than 1.00 from the unrounded one is always flagged or warned of, and never both.
12. In the triage, an invoice is never `harmless` or `ok` if any printed amount is more than the tolerance from what any of its yardsticks gives.
13. In the triage, every invoice has exactly one row, with the same flag or warning as in the report, whatever the tolerance.

## Other rules
- Supplier names and invoice numbers are shown without surrounding spaces, and with � for a tab or another control character. Inside one, any run of white space counts as one space, so "AcmeTools" is still another name. An invoice's rows needn't be together.
- A file is refused for an unknown heading, a cell that its row has no use for, a repeated subtotal, discount, rate or total row (so also an invoice that's entered twice), or having no invoices.
- In looking for ditto marks, a line break is a line feed or a carriage return, and a cell's ends are taken before its spaces are trimmed. Headings and ignored columns count too. Such a cell is reported ahead of any other fault, unless the CSV's quotes or line endings are broken in its row or above it.
- Printed amounts and fixed discounts are whole cents. They and the computed amounts have up to 15 digits before the point, not counting commas. Percentages have up to 6 decimal places, and quantities and prices any number.
- A credit is rounded as the same charge would be: `down` is toward zero, and `up` and `half-up` are away from it.
- A gross that isn't whole cents is split exactly. Its tax or its net is then rounded, and the other is what that leaves of the rounded gross. With tax by unit, a line's tax is that of one unit times the quantity, even if the net is taken out first.
- With `tax-down`, the tax is rounded toward zero under both kinds of gross prices, so they give the same amounts.
- Each tax rate's share of a discount off the whole invoice is rounded and taxed as a negative line. If a supplier spreads the discount over the lines, enter it on each line.
- A fixed discount is added to a line whose quantity times unit price is below zero, and is taken off any other. That's done after the line is rounded. With tax by unit, it's taxed as a unit of its own.
- A printed discount and its expected amount are compared, and shown, without their signs. The difference is the one less the other.
- With tax by rate, each rate's amount is rounded before it's taxed. With tax by rate or by invoice, a line's printed tax is that of the line alone, so the lines needn't add up to the total.
- A summary row for a rate that no line has is expected to be zero.
- The working goes through the lines, the subtotal, the discount, the rates and the total, wherever their rows are. Within a row it's the discount, the figure that the prices give, the figure that's rounded, and then the remaining one.
- How far a convention gets is the number of printed amounts that it reproduces before it diverges.
- The triage's tolerance is written as a printed amount is, so `0.050` is 0.05, and `.05`, `+0.05` and `1e2` are refused. So is a second `--tolerance`, since one of the two would be skipped.
- The tolerance applies to each printed amount by itself. If a total row prints no gross, the overcharge of a `harmless` invoice can be up to twice the tolerance.
- In the triage's CSV, a cell is in double quotes only if it has a comma or a double quote, and every line ends with a line feed. Names are as the report shows them, even one that starts with `=`. Numbers have no plus sign.

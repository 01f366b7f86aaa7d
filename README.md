# Invoice Rounding Detective
Works out which tax and rounding convention each supplier follows, so that harmless penny differences can be told apart from real mistakes. It recomputes every invoice under 300 conventions with Python's decimal module.

Building needs Python 3.11 or later and a C compiler. Keep the folder main.foreign beside the program.

    stet build
    tmp/main examples/invoices.csv

That prints [this report](examples/report.txt). With no file, it reads standard input. It exits with 0 if nothing is flagged, 1 if something is, and 2 if the input is refused or the report can't be written. Any other code is a crash. To learn which invoices to query, and for how much, use [`--triage`](#the-triage). Allow 4 to 15 seconds for 1,000 invoice lines. It takes longer with more printed amounts and shorter invoices.

## The input
Use one UTF-8 CSV file like [the example](examples/invoices.csv), with commas between cells and numbers such as `1234.50`. Every row has a `supplier`, an `invoice` number and a `kind`:

| kind | What it's worked out from | Printed amounts to check |
|-|-|-|
| `line` | `quantity`, `unit_price`, `tax_rate` (20 or 20%), and any `discount_percent` or fixed `discount_amount` | `net`, `tax`, `gross`, and a `discount_amount` beside a percentage above zero |
| `subtotal` | the lines above it, without the `discount` row | `net`, `tax`, `gross` |
| `discount` | `discount_percent`, off the lines above it | `discount_amount` |
| `rate` | `tax_rate`, for a row of the tax summary | `net`, `tax`, `gross` |
| `total` | everything | `net`, `tax`, `gross` |

An invoice needs a line and a total. Leave blank whatever it doesn't print. If its prices include tax, its line amounts go under `gross`. On a line, a `discount_percent` of zero, such as `0` or `0.0%`, is as if blank. It still has to be a plain number, so `+0`, `.0`, `0.` and `0e0` are refused. Beside any other percentage, a `discount_amount` is a printed amount, even if it's 0. On a `discount` row a zero is 0% off, and the other kinds of row can't have a `discount_percent` at all. The sign of a `discount_amount` doesn't count, and every other sign does. Enter a fixed discount off the whole invoice as a line with a negative price. Columns named `date`, `description` and `note` are ignored, and unused ones can be left out.

**Keep an invoice's rows in the order in which it prints them.** A `subtotal` or a `discount` row covers just that invoice's lines that are above it in the file, or all of them if none is. So delivery or a fixed discount that's entered below one isn't counted in it, and sorting the spreadsheet can change a verdict. A subtotal leaves out the `discount` row even if it's below it, and an invoice can have only one of each. `rate` and `total` rows count lines wherever they are.

**Supplier names and invoice numbers** are compared without case, extra spaces, zero-width spaces (U+200B) or accents (U+0300 to U+036F, even when built into a letter). ı counts as i, and ‘ and ’ count as '. So Yılmaz is YILMAZ, Café is CAFE and O'Neil is O’Neil, and each is shown as it was first typed. Other marks and punctuation still count, so ONeil is another supplier, and Søren isn't Soren. The Greek iota subscript (U+0345) counts as ι, as it does in capitals. If two suppliers really differ by just an accent, add something to one's name.

**Don't use ditto marks,** since CSV makes one cell of all that's between two bare `"`. The file is refused, with the row where that cell starts, if any cell holds a line break, has a comma at one end, and has a comma or a line break at the other. That goes for a real note of that shape too. Other cells may have line breaks and quotes, so rows can still vanish unnoticed if a ditto mark has a space beside it, or is closed by an unquoted cell that ends in one, such as `Bolts 5"`.

**Thousands commas** are accepted in `quantity`, `unit_price`, `discount_amount`, `net`, `tax` and `gross`, but not in percentages. They're optional, and the cell goes in double quotes, as in `"1,234.50"`. A comma that isn't between thousands, as in `1,50` or `0,125`, gets the file refused. Decimal commas aren't understood, so `1,250` is always 1250. The report and the triage write their amounts without commas.

## The conventions
A convention is one choice from each of these:

| | Choices |
|-|-|
| prices | `net` of tax, or including it. `gross/tax-first` rounds the tax and leaves the rest as net, and `gross/net-first` does the reverse. |
| amounts by | What's rounded first: the discounted `unit` price, the line's `discount`, the `line`, or only the `total`. |
| tax by | Tax is rounded for each `unit`, `line` or `rate`, once for the `invoice`, or only for `display`, as in a spreadsheet, whose net and tax needn't add up to its gross. |
| rounding | `half-up`, `half-even`, `down`, `up`, or `tax-down`, where all but tax is half up. |

A `discount` row is worked out for each tax rate, from just the lines that it covers. Under amounts by `discount`, it's the percentage of those lines together, rounded once, and the cents that the rates' shares leave over go to the rate where they have the largest sum. A supplier who puts the odd cent elsewhere can still be flagged.

Cash rounding (to 0.05), tax on tax and currencies without cents aren't tried, so expect such invoices to come out as unexplained.

## The report
A supplier's likely conventions are those that match the most of its invoices. All that tie are listed, and a row of the table stands for every combination of its cells. An invoice is flagged as:

- **UNEXPLAINED** if no convention reproduces it. Look at these first.
- **BREAKS** if only an unlikely convention does. A cent or two is usually harmless, but read the differences.
- **DISPUTED** if some of the likely conventions do and others don't.

Each flag gives the step where the invoice diverges, and every amount that differs, with its row in your spreadsheet. A supplier with one or two invoices is thin evidence, since a small mistake can look like a convention.

**The expected amounts are a best guess unless exactly one convention is likely,** so check them before you quote them to a supplier. For example, a net of 50.00 for 6 at 10.00 and 20% may be a wrong quantity, or a price that includes tax. If the guess is wrong, a correct line can be blamed.

The candidates for a flagged invoice are the likely conventions that don't reproduce it, or all 300 if none is likely. It's compared with the one that:

1. gets furthest before it diverges;
2. then has the fewest differing amounts;
3. then has the prices that the lines show: `net` if some line prints a net and none a gross, or either gross kind in the reverse case (otherwise no preference);
4. then has the smallest sum of differences, ignoring signs;
5. then comes first in the table of conventions above, taking prices, amounts by, tax by and rounding in turn.

An invoice that isn't flagged gets a **warning** if an amount on its total row is more than 1.00 from the unrounded one, as when 10,000 at 0.001 is billed as 100.00. If that row prints a net and a tax but no gross, their sum is also tested against the unrounded net plus the unrounded tax, each to the cent. If only the sum is more than 1.00 out, the warning lists both. If the row prints just one amount, only that is tested. The unrounded amounts are what amounts by `total`, tax by `display` and `half-up` give, with the prices of the supplier's first likely convention, in the order of step 5. A warning isn't a flag, and doesn't change the exit code.

**A flag can hide large rounding, which the triage shows.** A flagged invoice gets no warning. So if a supplier's only invoice bills 10,000 at 0.001 as 100.01, the report shows just +0.01, while the triage says `check`, for up to 90.01.

## The triage
`--triage` prints CSV in place of the report, with one row for every invoice and the worst first:

    tmp/main --triage --tolerance 0.05 examples/invoices.csv

    action,supplier,invoice,flag,step,row,gap_min,gap_max,overcharge_min,overcharge_max,evidence
    query,Acme Tools,A-104,UNEXPLAINED,line 2 net,14,3.24,3.24,3.24,3.24,3
    harmless,Acme Tools,A-103,BREAKS,total tax,12,0.01,0.01,0.01,0.01,3
    ok,Acme Tools,A-101,,,,0.00,0.00,0.00,0.00,3
    ok,Acme Tools,A-102,,,,0.00,0.00,0.00,0.00,3
    ok,Acme Tools,A-105,,,,0.00,0.00,0.00,0.00,3
    ok,Corner Cafe,77,,,,0.00,0.00,0.00,0.00,1

The tolerance is the largest difference that you'll write off. It's 0.05 unless you give it, in whole cents. It may be 0, and may have thousands commas, as in `1,000`. The exit code is 1 if any row is `query` or `check`, and otherwise 0. It's 2 as for the report, and also for a tolerance that's negative, malformed or given without `--triage`.

An invoice's **yardsticks** are its supplier's likely conventions or, if there are none, the one that the report compares it with. If the first of them, in the order of step 5, gives more than 1.00 above or below the unrounded amount for anything that's printed on the total row, the unrounded convention with the same prices is a yardstick too. As for a warning, that includes the sum of a net and a tax that are printed without a gross. Under one yardstick:

- The **gap** is the largest difference in any printed amount, on any row, ignoring its sign.
- The **overcharge** is the total row's printed gross less the expected one. If that row prints no gross, it's the differences in its net and tax together, where they're printed. It's negative if you're charged too little or credited too much.

| Column | |
|-|-|
| `action` | The first that fits: `ok` if the gap is zero under every yardstick, `harmless` if it's at most the tolerance under every one, `query` if it's over the tolerance under every one, and `check` if they disagree. |
| `flag` | The report's flag, or WARNING for large rounding. The tolerance never changes it. |
| `step`, `row` | Those of the first amount in that flag's or warning's table. |
| `gap_min` to `overcharge_max` | The least and the greatest over all of the yardsticks. Overcharges are compared with their signs. |
| `evidence` | How many of the supplier's invoices a likely convention matches, or 0 if there's none. |

Rows go `query`, `check`, `harmless`, `ok`. Within an action the largest `gap_max` comes first, and ties keep the report's order.

**Where `evidence` is low, the amounts are a guess, and a mistake that mimics a convention can be `ok`.**

## What's proved
**Reading,** once the file has been split into rows and each cell has been matched to its heading:

- Every row goes to the one supplier and the one invoice that it names. Which spellings count as the same name is only tested.
- An invoice has just the lines, the discount and the printed amounts that its rows give, each amount once, with its own row and step. A line's `discount_amount` is a fixed discount exactly when its percentage is blank or zero.
- The lines above its subtotal and above its discount are counted correctly. That those rows then cover just those lines is part of Python's arithmetic, which is only tested.
- A number in a cell is read exactly, or the file is refused. Only its commas and the sign of a `discount_amount` are dropped, so in a file that's accepted they can't change a verdict.
- The file is refused if a number has a comma after its point, or one that isn't followed by a group of exactly three. Refusing other misplaced commas, as in `1234,567` and `0,125`, is only tested. So is accepting well-placed ones.

**Judging,** given the amounts that Python computes:

- Every convention is tried on every invoice, and one matches exactly when it reproduces every printed amount to the cent.
- A supplier's likely conventions are exactly those that match the most of its invoices. It has none if no convention matches any.
- An invoice is judged unexplained exactly when no convention matches it. Any other passes if all of the likely conventions match it, is disputed if only some do, and breaks if none does.
- The convention that a flagged invoice is compared with is the one that the five steps above choose.
- A flagged invoice's differences are exactly the amounts that differ from that convention's. They're in the order in which an invoice is worked out, so the first is where it diverges.
- Its nearest conventions are exactly those that match it and are the fewest choices away from that one. If any convention matches, there's at least one.
- An invoice gets a warning exactly when it isn't flagged and an amount on its total row is more than 1.00 from the unrounded one, or the sum of its net and tax is and it prints no gross. The warning has just the amounts that are that far out, or both if only their sum is, in the order in which they're worked out.
- An invoice is always flagged or warned of if its overcharge, as the triage works it out, is more than 1.00 either way against the unrounded amounts. That holds with or without a printed gross.

**Reporting,** however many invoices there are:

- Each supplier has a section, with a flag or a warning for each invoice that's judged to need one and for no other. So an invoice that nothing explains is always printed as UNEXPLAINED. This proof stops at the first line of a flag or a warning.
- If the whole report is written, the exit code is 0 when no invoice is flagged and 1 when any is. If the file is refused or the report can't be written, it's 2.

**The triage,** given the amounts that Python computes, and up to the point where a row is written out as cells:

- Every invoice has exactly one row. Its flag or warning follows the same rules as in the report, whatever the tolerance.
- An invoice is never `harmless` or `ok` if any printed amount is more than the tolerance from what any of its yardsticks gives.
- An invoice is only `ok` if its supplier has likely conventions and they all reproduce it. It's never `query` if one of them does.
- The yardsticks, the action, the gaps, the overcharges, the evidence and the order of the rows are as described above.
- The tolerance that's used is the one that you gave, without its commas, or else 0.05.
- If all the rows are written, nothing is printed but them and the heading, and the exit code is 1 exactly when one is `query` or `check`.

The proofs don't cover a run that crashes, and don't say that a good file is accepted. Taking the file's name and the options from the command line is only tested. Ties between conventions are proved to be settled in one fixed order, but it's only tested that this is the order of the table above. It's checked on every call that Python's answer has the right number of amounts, each in whole cents.

## What's only tested
- Python's arithmetic, against cases worked by hand and against a version in exact fractions. That's on generated invoices under every convention, with percentages of up to 6 decimal places and quantities and prices of up to 12. That version uses the same formulas, so splitting a gross price is also checked against the same sale priced before tax. Other generated tests check that a credit note undoes its invoice, that a fixed discount goes the right way, that lines below a subtotal or a discount never change it, and that under amounts by `discount` the rates' shares add up to the invoice's discount. Dropping the sign of an expected discount is part of this arithmetic.
- Splitting the file into rows and cells, matching cells to headings, numbering the rows, and accepting good files, on generated spreadsheets with mixed rows, columns and spellings, which include any white space inside a name, and numbers with and without thousands commas. Every Unicode character is tried in a name, against its capital, its lower case and its form without accents. Every way of putting single commas into sample numbers of up to 10 digits before the point is tried too, and so are ditto marks in every two cells on different rows of a small sheet. Otherwise, which files are refused, and with what message, rests on fixed cases.
- The rest of the printed report: the tables of conventions, all that's below the first line of a flag or a warning, the words for BREAKS, DISPUTED and a warning, and the counts. These are compared with a plain version of the report on those spreadsheets, which have up to 12 invoices. The layout rests on fixed cases.
- The triage's `step` and `row`, and how each row is written as CSV. The whole output is compared with a plain version on those spreadsheets. Which tolerances are accepted rests on fixed cases.
- The built program, on an invoice of 1,000 lines and on a file of 1,400 invoices. Its triage is run on the second.

# Invoice Rounding Detective
This command is for a bookkeeper who keeps finding invoices that are a few cents off. Suppliers round their prices and their tax in different ways, so a small difference may be harmless, or it may be a mistake.

You give it a spreadsheet of invoices. It works out each supplier's way of rounding, which it calls a *convention*. It then shows you the invoices that don't follow that convention, and the step where each one goes wrong.

## Checking some invoices
Build the program first. That needs Stet, Python 3.11 or later, and a C compiler.

```
stet build
```

The file [examples/small.csv](examples/small.csv) holds four invoices from one supplier. Each has a row for every line and a row for its total, with the amounts that the supplier printed.

```
supplier,invoice,kind,quantity,unit_price,tax_rate,net,tax,gross
Acme,101,line,3,0.71,20,2.13,,
Acme,101,line,3,0.71,20,2.13,,
Acme,101,total,,,,4.26,0.85,5.11
Acme,102,line,1,1.03,20,1.03,,
Acme,102,line,1,1.03,20,1.03,,
Acme,102,total,,,,2.06,0.41,2.47
Acme,103,line,3,7.15,20,24.15,,
Acme,103,total,,,,24.15,4.83,28.98
Acme,104,line,3,0.71,20,2.13,,
Acme,104,line,1,4.18,20,4.18,,
Acme,104,total,,,,6.31,1.27,7.58
```

This command checks them and prints a report.

```
$ tmp/main examples/small.csv
Acme
  48 conventions are equally likely, and each matches 2 of 4 invoices:
    prices  amounts by  tax by                  rounding
    net     any         rate, invoice, display  half-up, half-even, down, tax-down

  Invoice 103 is UNEXPLAINED: no convention reproduces it.
    Compared with: net prices, amounts by unit, tax by rate, half-up
    Diverges at: line 1 net
      step         row  printed  expected  difference
      line 1 net     8    24.15     21.45       +2.70
      total net      9    24.15     21.45       +2.70
      total tax      9     4.83      4.29       +0.54
      total gross    9    28.98     25.74       +3.24

  Invoice 104 BREAKS the supplier's convention, but another one reproduces it.
    Compared with: net prices, amounts by unit, tax by rate, half-up
    Diverges at: total tax
      step         row  printed  expected  difference
      total tax     12     1.27      1.26       +0.01
      total gross   12     7.58      7.57       +0.01
    The nearest conventions that reproduce it:
      prices  amounts by  tax by  rounding
      net     unit        line    half-up
      net     unit        rate    up

4 invoices checked, 2 flagged (1 unexplained).
```

Invoices 101 and 102 show that Acme adds up its lines before it rounds the tax. Invoice 103 has a real mistake, since 3 at 7.15 is 21.45 and not 24.15. Invoice 104 is a cent too high, as it would be if the tax had been rounded on each line.

To learn which invoices to query, and for how much, add `--triage`. It prints CSV in place of the report, with one row for every invoice and the worst first.

```
$ tmp/main --triage examples/small.csv
action,supplier,invoice,flag,step,row,gap_min,gap_max,overcharge_min,overcharge_max,evidence
query,Acme,103,UNEXPLAINED,line 1 net,8,3.24,3.24,3.24,3.24,2
harmless,Acme,104,BREAKS,total tax,12,0.01,0.01,0.01,0.01,2
ok,Acme,101,,,,0.00,0.00,0.00,0.00,2
ok,Acme,102,,,,0.00,0.00,0.00,0.00,2
```

So you'd ask Acme about the 3.24 on invoice 103, and let the cent on invoice 104 go.

There's also [a longer example](examples/invoices.csv) with discounts and a second supplier, along with [its report](examples/report.txt) and [its triage](examples/triage.csv).

## Writing your own file
Save your invoices as one UTF-8 CSV file, with commas between cells and numbers such as `1234.50`. Every row has a `supplier`, an `invoice` number and one of these under `kind`:

| kind | What it's worked out from | Printed amounts to check |
|-|-|-|
| `line` | `quantity`, `unit_price`, `tax_rate` (20 or 20%), and any `discount_percent` or fixed `discount_amount` | `net`, `tax`, `gross`, and a `discount_amount` beside a percentage above zero |
| `subtotal` | the lines above it, without the `discount` row | `net`, `tax`, `gross` |
| `discount` | `discount_percent`, off the lines above it | `discount_amount` |
| `rate` | `tax_rate`, for a row of the tax summary | `net`, `tax`, `gross` |
| `total` | everything | `net`, `tax`, `gross` |

An invoice needs a line and a total. Leave blank whatever it doesn't print, and keep its rows in the order in which it prints them. If its prices include tax, its line amounts go under `gross`. Enter a fixed discount off the whole invoice as a line with a negative price.

You can leave out any column that you don't use. Columns named `date`, `description` and `note` are ignored.

## Reading the report
The program recomputes every invoice under [300 conventions](#the-conventions), with Python's decimal module. A convention matches an invoice only if it reproduces every printed amount to the cent.

A supplier's *likely* conventions are those that match the most of its invoices, and it has none if no convention matches any. All that tie are listed, and a row of the table stands for every combination of its cells. An invoice can get one of three flags:

- It's **UNEXPLAINED** if no convention reproduces it. Look at these first.
- It **BREAKS** the convention if only an unlikely one reproduces it. A cent or two is usually harmless, but read the differences.
- It's **DISPUTED** if some of the likely conventions reproduce it and others don't.

Each flag gives the step where the invoice diverges, and every amount that differs, with its row in your spreadsheet. **The expected amounts are a best guess unless exactly one convention is likely,** so check them before you quote them to a supplier.

An invoice that isn't flagged gets a **warning** if [rounding puts its total more than 1.00 out](#large-rounding). A warning isn't a flag. The report's last line counts the invoices that were checked and flagged, and any that were warned of.

## Reading the triage
The *tolerance* is the largest difference that you'll write off. It's 0.05 unless you give another, as in `tmp/main --triage --tolerance 0.10 examples/small.csv`.

The triage measures each invoice against its *yardsticks*, which are [usually](#yardsticks) its supplier's likely conventions. Under each yardstick, the invoice has a gap and an overcharge:

- The **gap** is the largest difference in any printed amount, on any row, ignoring its sign.
- The **overcharge** is the total row's printed gross less the expected one. If that row prints no gross, it's the differences in its net and tax together, where they're printed. It's negative if you're charged too little or credited too much.

| Column | What it holds |
|-|-|
| `action` | The first that fits: `ok` if the gap is zero under every yardstick, `harmless` if it's at most the tolerance under every one, `query` if it's over the tolerance under every one, and `check` if they disagree. |
| `flag` | The report's flag, or WARNING for large rounding. The tolerance never changes it. |
| `step`, `row` | Those of the first amount in that flag's or warning's table. |
| `gap_min` to `overcharge_max` | The least and the greatest over all of the yardsticks. Overcharges are compared with their signs. |
| `evidence` | How many of the supplier's invoices a likely convention matches, or 0 if there's none. |

The rows go `query`, `check`, `harmless`, `ok`. Within an action the largest `gap_max` comes first, and ties keep the report's order.

**Where `evidence` is low, the amounts are a guess, and a mistake that mimics a convention can be `ok`.**

## What's proved
In short, it's proved that your numbers are read exactly, that an invoice which no convention explains is always flagged, and that the triage writes off no difference over your tolerance. The proofs take the file's cells and Python's amounts as given. Splitting the file into cells, the arithmetic itself and most of the printed text are [only tested](#whats-only-tested).

**Reading,** once the file has been split into rows and each cell has been matched to its heading:

- Every row goes to the one supplier and the one invoice that it names. Which spellings count as the same name is only tested.
- An invoice has just the lines, the discount and the printed amounts that its rows give, each amount once, with its own row and step. A line's `discount_amount` is a fixed discount exactly when its percentage is blank or zero.
- The lines above its subtotal and above its discount are counted correctly. That those rows then cover just those lines is part of Python's arithmetic, which is only tested.
- A number in a cell is read exactly, or the file is refused. Only its commas and the sign of a `discount_amount` are dropped, so in a file that's accepted they can't change a verdict.
- The file is refused if a number has a comma after its point, or one that isn't followed by a group of exactly three. Refusing other misplaced commas, as in `1234,567` and `0,125`, is only tested. So is accepting well-placed ones.

**Judging,** given the amounts that Python computes:

- Every convention is tried on every invoice, and one matches exactly when it reproduces every printed amount to the cent.
- A supplier's likely conventions are exactly those that match the most of its invoices. It has none if no convention matches any.
- An invoice is judged unexplained exactly when no convention matches it. Any other passes if all of the likely conventions match it, is disputed if only some do, and breaks if none does.
- The convention that a flagged invoice is compared with is the one that [the five steps](#the-convention-that-a-flag-is-compared-with) choose.
- A flagged invoice's differences are exactly the amounts that differ from that convention's. They're in the order in which an invoice is worked out, so the first is where it diverges.
- Its nearest conventions are exactly those that match it and are the fewest choices away from that one. If any convention matches, there's at least one.
- An invoice gets a warning exactly when it isn't flagged and an amount on its total row is more than 1.00 from the unrounded one, or the sum of its net and tax is and it prints no gross. The warning has just the amounts that are that far out, or both if only their sum is, in the order in which they're worked out.
- An invoice is always flagged or warned of if its overcharge, as the triage works it out, is more than 1.00 either way against the unrounded amounts. That holds with or without a printed gross.

**Reporting,** however many invoices there are:

- Each supplier has a section, with a flag or a warning for each invoice that's judged to need one and for no other. So an invoice that nothing explains is always printed as UNEXPLAINED. This proof stops at the first line of a flag or a warning.
- If the whole report is written, the exit code is 0 when no invoice is flagged and 1 when any is. If the file is refused or the report can't be written, it's 2.

**The triage,** given the amounts that Python computes, and up to the point where a row is written out as cells:

- Every invoice has exactly one row. Its flag or warning follows the same rules as in the report, whatever the tolerance.
- An invoice is never `harmless` or `ok` if any printed amount is more than the tolerance from what any of its yardsticks gives.
- An invoice is only `ok` if its supplier has likely conventions and they all reproduce it. It's never `query` if one of them does.
- The yardsticks, the action, the gaps, the overcharges, the evidence and the order of the rows are as this page describes them.
- The tolerance that's used is the one that you gave, without its commas, or else 0.05.
- If all the rows are written, nothing is printed but them and the heading, and the exit code is 1 exactly when one is `query` or `check`.

The proofs don't cover a run that crashes, and don't say that a good file is accepted. Taking the file's name and the options from the command line is only tested. Ties between conventions are proved to be settled in one fixed order, but it's only tested that this is the order of [the table of conventions](#the-conventions). It's checked on every call that Python's answer has the right number of amounts, each in whole cents.

## What's only tested
- Python's arithmetic, against cases worked by hand and against a version in exact fractions. That's on generated invoices under every convention, with percentages of up to 6 decimal places and quantities and prices of up to 12. That version uses the same formulas, so splitting a gross price is also checked against the same sale priced before tax. Other generated tests check that a credit note undoes its invoice, that a fixed discount goes the right way, that lines below a subtotal or a discount never change it, and that under amounts by `discount` the rates' shares add up to the invoice's discount. Dropping the sign of an expected discount is part of this arithmetic.
- Splitting the file into rows and cells, matching cells to headings, numbering the rows, and accepting good files, on generated spreadsheets with mixed rows, columns and spellings, which include any white space inside a name, and numbers with and without thousands commas. Every Unicode character is tried in a name, against its capital, its lower case and its form without accents. Every way of putting single commas into sample numbers of up to 10 digits before the point is tried too, and so are ditto marks in every two cells on different rows of a small sheet. Otherwise, which files are refused, and with what message, rests on fixed cases.
- The rest of the printed report: the tables of conventions, all that's below the first line of a flag or a warning, the words for BREAKS, DISPUTED and a warning, and the counts. These are compared with a plain version of the report on those spreadsheets, which have up to 12 invoices. The layout rests on fixed cases.
- The triage's `step` and `row`, and how each row is written as CSV. The whole output is compared with a plain version on those spreadsheets. Which tolerances are accepted rests on fixed cases.
- The built program, on an invoice of 1,000 lines and on a file of 1,400 invoices. Its triage is run on the second.

## What it can get wrong
- **A supplier with one or two invoices is thin evidence,** since a small mistake can look like a convention.
- **A correct line can be blamed** if the best guess is wrong. For example, a net of 50.00 for 6 at 10.00 and 20% may be a wrong quantity, or a price that includes tax.
- **Some ways of charging aren't tried.** Expect an invoice to come out as unexplained if it has cash rounding (to 0.05), tax on tax or a currency without cents.
- **A flag can hide large rounding,** since a flagged invoice gets no warning. If a supplier's only invoice bills 10,000 at 0.001 as 100.01, the report shows just +0.01. The triage does say `check`, for up to 90.01.
- **A correct lone invoice can be warned of.** Take 10,000 at 0.02 with 20% included, which prints a gross of 200.00 on its line and its total. The first likely convention has net prices and rounds each unit's tax to zero. So the warning gives an unrounded gross of 240.00, and the triage says `check`.
- **A file that's been cut short can pass** if what's left is still CSV. One that ends just before its last gross is `ok`, and that gross goes unchecked.
- **Rows can vanish between ditto marks,** though [most such files are refused](#ditto-marks).

## The fine points
### Running it
With no file, the program reads standard input. If you move the program, keep the folder main.foreign beside it. Allow 4 to 15 seconds for 1,000 invoice lines. It takes longer with more printed amounts and shorter invoices.

| Exit code | The report | The triage |
|-|-|-|
| 0 | Nothing is flagged. A warning doesn't count. | Every row is `harmless` or `ok`. |
| 1 | Something is flagged. | Some row is `query` or `check`. |
| 2 | The input is refused, or the report can't be written. | The same, or the tolerance is refused. |

Any other code is a crash.

The tolerance is in whole cents, and may be 0. It's refused if it's negative, malformed or given without `--triage`.

### The order of an invoice's rows
A `subtotal` or a `discount` row covers just that invoice's lines that are above it in the file, or all of them if none is. So delivery or a fixed discount that's entered below one isn't counted in it, and sorting the spreadsheet can change a verdict.

A subtotal leaves out the `discount` row even if it's below it, and an invoice can have only one of each. The `rate` and `total` rows count lines wherever they are.

### Discounts and signs
On a line, a `discount_percent` of zero, such as `0` or `0.0%`, is as if blank. Beside any other percentage, a `discount_amount` is a printed amount, even if it's 0.

On a `discount` row a zero is 0% off. A `subtotal`, `rate` or `total` row can't have a `discount_percent` at all, even a zero.

The sign of a `discount_amount` doesn't count, and every other sign does.

### How numbers are written
Thousands commas are accepted in `quantity`, `unit_price`, `discount_amount`, `net`, `tax` and `gross`, and in the tolerance, but not in percentages. They're optional, and the cell goes in double quotes, as in `"1,234.50"`. The report and the triage write their amounts without commas.

A number with commas needs one between every three digits, counting back from the point, and none anywhere else. So the file is refused for `1,50`, `1.234,50`, `1234,567` or `1,23,456`, and for a comma in a number below 1,000, such as `0,125`. Decimal commas aren't understood, so `1,250` is always 1250.

A percentage has to be a plain number even if it's zero, so `+0`, `.0`, `0.` and `0e0` are refused. It may have a plain space before its `%`. A non-breaking space there is refused, though the two look the same in the message.

### Names and invoice numbers
Supplier names and invoice numbers are compared without case, extra spaces, zero-width spaces (U+200B) or accents (U+0300 to U+036F, even when built into a letter). ı counts as i, and ‘ and ’ count as '. So Yılmaz is YILMAZ, Café is CAFE and O'Neil is O’Neil. Each is shown as it was first typed.

Other marks and punctuation still count, so ONeil is another supplier, and Søren isn't Soren. If two suppliers really differ by just an accent, add something to one's name.

The Greek iota subscript (U+0345) counts as ι, as it does in capitals. So Θρᾴκη is ΘΡΑΙΚΗ, and isn't Θράκη.

### Ditto marks
Don't use ditto marks, since CSV makes one cell of all that's between two bare `"`. The file is refused if any cell holds a line break, has a comma at one end, and has a comma or a line break at the other. That goes for a real note of that shape too. The message gives the row where that cell starts.

Other cells may have line breaks and quotes. So rows can still vanish unnoticed if a ditto mark has a space beside it, or is closed by an unquoted cell that ends in one, such as `Bolts 5"`.

### The conventions
A convention is one choice from each of these four rows.

| | Choices |
|-|-|
| prices | `net` of tax, or including it. `gross/tax-first` rounds the tax and leaves the rest as net, and `gross/net-first` does the reverse. |
| amounts by | What's rounded first: the discounted `unit` price, the line's `discount`, the `line`, or only the `total`. |
| tax by | Tax is rounded for each `unit`, `line` or `rate`, once for the `invoice`, or only for `display`, as in a spreadsheet, whose net and tax needn't add up to its gross. |
| rounding | `half-up`, `half-even`, `down`, `up`, or `tax-down`, where all but tax is half up. |

A `discount` row is worked out for each tax rate, from just the lines that it covers. Under amounts by `discount`, and only there, it's the percentage of those lines together, rounded once. All the cents that the rates' shares leave over, either way, then go to one rate. It's the one whose covered lines have the largest sum, ignoring its sign, and in a tie the highest such rate. A supplier who puts the odd cent elsewhere can still be flagged.

### The convention that a flag is compared with
The candidates for a flagged invoice are the likely conventions that don't reproduce it, or all 300 if none is likely. It's compared with the one that:

1. gets furthest before it diverges;
2. then has the fewest differing amounts;
3. then has the prices that the lines show: `net` if some line prints a net and none a gross, or either gross kind in the reverse case (otherwise no preference);
4. then has the smallest sum of differences, ignoring signs;
5. then comes first in the table of conventions above, taking prices, amounts by, tax by and rounding in turn.

### Large rounding
An invoice that isn't flagged gets a warning if an amount on its total row is more than 1.00 from the unrounded one, as when 10,000 at 0.001 is billed as 100.00. The warning lists just the amounts that are that far out, in the order in which they're worked out.

If the total row prints a net and a tax but no gross, their sum is also tested against the unrounded net plus the unrounded tax, each to the cent. If only the sum is more than 1.00 out, the warning lists both. If the row prints just one amount, only that is tested.

The unrounded amounts are what amounts by `total`, tax by `display` and `half-up` give. They use the prices of the supplier's first likely convention, in the order of step 5 above, and those prices also set the order of the warning's amounts.

### Yardsticks
An invoice's yardsticks are its supplier's likely conventions or, if there are none, the one that the report compares it with.

The first of them, in the order of step 5, may itself give large rounding. It does if it gives more than 1.00 above or below the unrounded amount for anything that's printed on the total row. As for a warning, that includes the sum of a net and a tax that are printed without a gross. The unrounded convention with the same prices is then a yardstick too.

"""The Python side of arithmetic.stet: what an invoice would print under each convention."""

import decimal
from collections import defaultdict
from decimal import ROUND_DOWN, ROUND_HALF_EVEN, ROUND_HALF_UP, ROUND_UP, Decimal
from typing import NamedTuple

from stet import AmountsBy, Part, Prices, Rounding, TaxBy, TooLarge_

# Sums and products never lose a digit in this context. A quotient may have endless digits, so don't use `/`: keep
# its two halves, and round it with `quotient_to_cents`.
EXACT = decimal.Context(prec=decimal.MAX_PREC, Emax=decimal.MAX_EMAX, Emin=decimal.MIN_EMIN)

ZERO, ONE, HALF, CENT = Decimal(0), Decimal(1), Decimal("0.5"), Decimal("0.01")
MONEY_LIMIT = Decimal(10) ** 15  # This is the range of Money, in invoice.stet.

# How each way of rounding treats an amount and a tax.
MODES = {
    Rounding.half_up: (ROUND_HALF_UP, ROUND_HALF_UP),
    Rounding.half_even: (ROUND_HALF_EVEN, ROUND_HALF_EVEN),
    Rounding.down: (ROUND_DOWN, ROUND_DOWN),
    Rounding.up: (ROUND_UP, ROUND_UP),
    Rounding.tax_down: (ROUND_HALF_UP, ROUND_DOWN),
}


def quotient_to_cents(numerator, denominator, mode):
    """Rounds the exact quotient. The denominator has to be positive."""
    if denominator == ONE:
        return numerator.quantize(CENT, mode)

    mills, remainder = divmod(numerator.scaleb(3), denominator)
    if remainder:
        mills += HALF.copy_sign(remainder)  # Any fraction of a tenth of a cent rounds as any other does.
    return mills.scaleb(-3).quantize(CENT, mode)


class Charge(NamedTuple):
    """A line, or the invoice's discount at one tax rate. Its amounts include tax if the prices do."""

    rate: Decimal
    quantity: Decimal
    unit_price: Decimal  # after the percentage discount
    fixed_discount: Decimal  # negative on a credit
    amount: Decimal
    discount: Decimal


class Figures(NamedTuple):
    """What's printed for one part of an invoice. The fields are named for the cases of Figure."""

    discount: Decimal  # without its sign
    net: Decimal
    tax: Decimal
    gross: Decimal


def amounts_by_rate(charges):
    amounts = defaultdict(Decimal)
    for charge in charges:
        amounts[charge.rate] += charge.amount
    return amounts


def covered(lines, lines_above):
    """Returns the lines that a subtotal or a discount covers, given how many are above it."""
    return lines[:lines_above] if lines_above else lines


class Calculator:
    """Works out an invoice as one convention does."""

    def __init__(self, convention):
        self.prices, self.amounts_by, self.tax_by = convention.prices, convention.amounts_by, convention.tax_by
        self.amount_mode, self.tax_mode = MODES[convention.rounding]
        # With `tax_down` it's always the tax that's rounded, since what a rounded net leaves may be too much.
        self.rounds_net = self.prices is Prices.gross_net_first and convention.rounding is not Rounding.tax_down

    def cents(self, amount):
        return amount.quantize(CENT, self.amount_mode)

    def line_charge(self, line):
        quantity, price, share_off = Decimal(line.quantity), Decimal(line.unit_price), line.discount_percent * CENT
        unit_price = price - price * share_off
        match self.amounts_by:
            case AmountsBy.unit:
                unit_price = self.cents(unit_price)
                full, amount = self.cents(quantity * self.cents(price)), self.cents(quantity * unit_price)
            case AmountsBy.discount:
                full = self.cents(quantity * price)
                amount = full - self.cents(full * share_off)
            case AmountsBy.line:
                full, amount = self.cents(quantity * price), self.cents(quantity * unit_price)
            case AmountsBy.total:
                full, amount = quantity * price, quantity * unit_price

        fixed_discount = -line.fixed_discount if quantity * price < 0 else line.fixed_discount
        amount -= fixed_discount
        return Charge(line.tax_rate, quantity, unit_price, fixed_discount, amount, full - amount)

    def discount_charges(self, lines, percent):
        """Returns each tax rate's share of the invoice's discount, given the lines that it covers."""
        amounts = amounts_by_rate(lines)
        shares = {rate: amount * percent * CENT for rate, amount in amounts.items()}
        exact_discount = sum(shares.values(), ZERO)
        if self.amounts_by is not AmountsBy.total:
            shares = {rate: self.cents(share) for rate, share in shares.items()}

        if self.amounts_by is AmountsBy.discount:
            largest = max(amounts, key=lambda rate: (abs(amounts[rate]), rate))
            shares[largest] += self.cents(exact_discount) - sum(shares.values(), ZERO)

        return [Charge(rate, ONE, -share, ZERO, -share, share) for rate, share in shares.items()]

    def exact_tax(self, amounts):
        """Returns a numerator and a denominator, given the amount at each rate."""
        numerator, denominator = ZERO, ONE
        for rate, amount in amounts.items():
            share = rate * CENT
            divisor = ONE if self.prices is Prices.net else ONE + share
            numerator, denominator = numerator * divisor + amount * share * denominator, denominator * divisor
        return numerator, denominator

    def rounded_tax(self, amounts):
        numerator, denominator = self.exact_tax(amounts)
        if not self.rounds_net:
            return quotient_to_cents(numerator, denominator, self.tax_mode)

        gross = sum(amounts.values(), ZERO)
        net = quotient_to_cents(gross * denominator - numerator, denominator, self.amount_mode)
        return self.cents(gross) - net

    def tax_by_unit(self, charge):
        tax = (charge.quantity * self.rounded_tax({charge.rate: charge.unit_price})).quantize(CENT, self.tax_mode)
        if charge.fixed_discount:
            tax -= self.rounded_tax({charge.rate: charge.fixed_discount})
        return tax

    def figures(self, charges):
        """Returns what's printed for these charges together."""
        discount = abs(self.cents(sum((charge.discount for charge in charges), ZERO)))
        amounts = amounts_by_rate(charges)
        match self.tax_by:
            case TaxBy.unit:
                tax = sum(map(self.tax_by_unit, charges), ZERO)
            case TaxBy.line:
                tax = sum((self.rounded_tax({charge.rate: charge.amount}) for charge in charges), ZERO)
            case TaxBy.rate:
                amounts = {rate: self.cents(amount) for rate, amount in amounts.items()}
                tax = sum((self.rounded_tax({rate: amount}) for rate, amount in amounts.items()), ZERO)
            case TaxBy.invoice:
                tax = self.rounded_tax(amounts)
            case TaxBy.display:
                return self.displayed_figures(discount, amounts)

        amount = self.cents(sum(amounts.values(), ZERO))
        net = amount if self.prices is Prices.net else amount - tax
        return Figures(discount, net, tax, net + tax)

    def displayed_figures(self, discount, amounts):
        """Rounds the exact net, tax and gross separately, so they may not add up."""
        tax, denominator = self.exact_tax(amounts)
        amount = sum(amounts.values(), ZERO) * denominator
        net = amount if self.prices is Prices.net else amount - tax
        return Figures(
            discount,
            quotient_to_cents(net, denominator, self.amount_mode),
            quotient_to_cents(tax, denominator, self.tax_mode),
            quotient_to_cents(net + tax, denominator, self.amount_mode),
        )

    def work_out(self, terms, parts):
        """Returns the figures for each of these parts."""
        lines = [self.line_charge(line) for line in terms.lines]
        discounted = covered(lines, terms.lines_above_discount)
        discounts = self.discount_charges(discounted, terms.discount_percent) if terms.discount_percent else []

        def charges_in(part):
            match part:
                case Part.line(index):
                    return [lines[index]]
                case Part.subtotal:
                    return covered(lines, terms.lines_above_subtotal)
                case Part.discount:
                    return discounts
                case Part.rate(rate):
                    return [charge for charge in lines + discounts if charge.rate == rate]
                case Part.total:
                    return lines + discounts

        return {part: self.figures(charges_in(part)) for part in parts}


def recompute(terms, steps, conventions):
    parts = {step.part for step in steps}
    results = []
    with decimal.localcontext(EXACT):
        for convention in conventions:
            figures = Calculator(convention).work_out(terms, parts)
            amounts = [getattr(figures[step.part], step.figure) for step in steps]
            if any(abs(amount) >= MONEY_LIMIT for amount in amounts):
                raise TooLarge_()
            results.append(amounts)
    return results

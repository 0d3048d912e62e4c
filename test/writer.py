"""Writes UBL for the scripts, working out each figure with Python's own decimals."""
import decimal
from collections import defaultdict
from dataclasses import dataclass
from decimal import Decimal
from pathlib import Path

decimal.getcontext().prec = 200
PREFIX = "urn:oasis:names:specification:ubl:schema:xsd:"
MODES = ["half_up", "half_down", "half_even", "up", "down", "ceiling", "floor"]
CENTS = {"mode": "half_up", "step": "0.01", "tax": "per_group"}


@dataclass
class Line:
    item: str
    quantity: Decimal
    price: Decimal
    per: int = 1
    discount: Decimal = Decimal(0)
    rate: Decimal = Decimal(19)
    period: tuple = ()


def cac(name, *parts):
    return f"<cac:{name}>{''.join(parts)}</cac:{name}>"


def cbc(name, value, attributes=""):
    text = format(value, "f") if isinstance(value, Decimal) else value
    return f"<cbc:{name}{attributes}>{text}</cbc:{name}>"


def euros(name, value):
    return cbc(name, value, ' currencyID="EUR"')


def tax_code(rate):
    return "S" if rate else "Z"


def category(tag, rate):
    return cac(tag, cbc("ID", tax_code(rate)), cbc("Percent", rate),
               cac("TaxScheme", cbc("ID", "VAT")))


def party(tag, client):
    return cac(tag, cac("Party", cac("PartyName", cbc("Name", client))))


def price(line):
    return cac("Price", euros("PriceAmount", line.price), cbc("BaseQuantity", line.per))


def discount(percent, amount, *rest):
    return cac("AllowanceCharge", cbc("ChargeIndicator", "false"),
               cbc("MultiplierFactorNumeric", percent), amount, *rest)


def document(root, number, *parts):
    return (f'<{root} xmlns="{PREFIX}{root}-2" xmlns:cac="{PREFIX}CommonAggregateComponents-2"'
            f' xmlns:cbc="{PREFIX}CommonBasicComponents-2">'
            + cbc("ID", number) + cbc("IssueDate", "2027-01-04")
            + cbc("DocumentCurrencyCode", "EUR") + "".join(parts) + f"</{root}>")


def order(number, client, lines, value, limits_hours=False):
    """An order that fixes each line's price, and the total. With `limits_hours`, it fixes each line's
    quantity too, and leaves the line all the money that the order has."""
    def limits(line):
        quantity = cbc("Quantity", line.quantity, ' unitCode="HUR"')
        return quantity + euros("LineExtensionAmount", value) if limits_hours else ""

    items = [cac("LineItem", cbc("ID", n), limits(line), price(line),
                 cac("Item", cbc("Name", line.item)))
             for n, line in enumerate(lines, 1)]
    return document("Order", number, party("BuyerCustomerParty", client),
                    cac("AnticipatedMonetaryTotal", euros("TaxExclusiveAmount", value)),
                    *(cac("OrderLine", item) for item in items))


def change(sequence, number, *terms, **options):
    """A change that lists what `order` would, given the same arguments."""
    own_id = cbc("ID", number)
    reference = cbc("SequenceNumberID", sequence) + cac("OrderReference", own_id)
    return (order(number, *terms, **options).replace(own_id, reference, 1)
            .replace("<Order ", "<OrderChange ").replace("</Order>", "</OrderChange>")
            .replace(":Order-2", ":OrderChange-2"))


def bill(root, number, client, refers_to, lines, rule=CENTS, percent_off=0, errors={}):
    """Returns the XML and the right value of each figure. `errors` is added to those it names."""
    figures = {}

    def rounded(value, step=rule["step"]):
        return (value / Decimal(step)).quantize(1, "ROUND_" + rule["mode"].upper()) * Decimal(step)

    def figure(name, tag, value):
        figures[name] = value
        return euros(tag, value + errors.get(name, 0))

    groups, written_lines = defaultdict(list), []
    quantity_tag = "InvoicedQuantity" if root == "Invoice" else "CreditedQuantity"
    for n, line in enumerate(lines, 1):
        gross = rounded(line.quantity * line.price / line.per)
        off = rounded(gross * line.discount / 100)
        groups[line.rate].append(gross - off)
        parts = [cbc("ID", n), cbc(quantity_tag, line.quantity, ' unitCode="HUR"'),
                 figure(f"line {n} amount", "LineExtensionAmount", gross - off)]
        if line.period:
            parts.append(cac("InvoicePeriod", *map(cbc, ["StartDate", "EndDate"], line.period)))
        if line.discount:
            parts.append(discount(line.discount, figure(f"line {n} discount 1", "Amount", off)))
        item = cac("Item", cbc("Name", line.item), category("ClassifiedTaxCategory", line.rate))
        written_lines.append(cac(root + "Line", *parts, item, price(line)))

    of_lines = sum(map(sum, groups.values()))
    discounts, subtotals, all_off, all_tax = [], [], 0, 0
    for n, (rate, amounts) in enumerate(groups.items(), 1):
        off = rounded(sum(amounts) * percent_off / 100)
        if percent_off:
            amount = figure(f"discount {n}", "Amount", off)
            discounts.append(discount(percent_off, amount, category("TaxCategory", rate)))
        taxable = sum(amounts) - off
        taxed = amounts + [-off] if rule["tax"] == "per_line" else [taxable]
        tax = sum(rounded(amount * rate / 100) for amount in taxed)
        group = f"VAT {tax_code(rate)} {rate}%"
        subtotals.append(cac("TaxSubtotal",
                             figure(f"{group} taxable amount", "TaxableAmount", taxable),
                             figure(f"{group} tax", "TaxAmount", tax),
                             category("TaxCategory", rate)))
        all_off, all_tax = all_off + off, all_tax + tax

    due = of_lines - all_off + all_tax
    payable = rounded(due, rule.get("payable_step", rule["step"]))
    totals = cac("LegalMonetaryTotal",
                 figure("total of lines", "LineExtensionAmount", of_lines),
                 figure("total before tax", "TaxExclusiveAmount", of_lines - all_off),
                 figure("total with tax", "TaxInclusiveAmount", due),
                 figure("total of discounts", "AllowanceTotalAmount", all_off),
                 figure("rounding amount", "PayableRoundingAmount", payable - due),
                 figure("amount payable", "PayableAmount", payable))
    if root == "Invoice":
        reference = cac("OrderReference", cbc("ID", refers_to))
    else:
        reference = cac("BillingReference", cac("InvoiceDocumentReference", cbc("ID", refers_to)))
    taxes = cac("TaxTotal", figure("total tax", "TaxAmount", all_tax), *subtotals)
    return document(root, number, reference, party("AccountingCustomerParty", client),
                    *discounts, taxes, totals, *written_lines), figures


def save(path, text):
    Path(path).parent.mkdir(parents=True, exist_ok=True)
    Path(path).write_text(text)

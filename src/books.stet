// Puts the spreadsheet's rows together as each supplier's invoices.
import ./grouping { grouped }
import ./invoice { Supplier }
import ./invoice_rows { read_invoice }
import ./sheet { Row }

spec fn is_supplier_of(supplier: Supplier, rows: [Row]) -> Bool {
  opaque
  rows.size > 0
    and rows[0].cells.get(:supplier) == supplier.name
    and grouped(rows, :invoice) returns groups
    and supplier.invoices.size == groups.size
    and every index, entry in supplier.invoices {
      read_invoice(groups[index]) returns from_rows and entry == from_rows
    }
}

// Suppliers and invoices are in the order in which they first appear.
pub fn read(text: Str) -> List<Supplier> {
  claim if succeeds {
    sheet.rows(text) returns rows
      and grouped(rows, :supplier) returns groups
      and result.size == groups.size
      and every index, supplier in result { is_supplier_of(supplier, groups[index]) }
  }

  grouped(sheet.rows(text), :supplier).map(read_supplier)
}

fn read_supplier(rows: [Row]) -> Supplier {
  claim if succeeds { is_supplier_of(result, rows) }

  Supplier { name: rows[0].cells[:supplier], invoices: grouped(rows, :invoice).map(read_invoice) }
}

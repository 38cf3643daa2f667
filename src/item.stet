// Fees and other cash that only one side has booked. Each is taken at its word.
import time { Date }
import ./cash { Cash }
import ./row { Row, read_distinct, read_rows }
import ./side { Side }

pub data Item {
  id: Text,
  date: Date,
  booked_by: Side,
  amount: Cash,  // below zero for money out
  description: Text,
}

// What the item adds to the fund's cash minus the custodian's.
pub fn Item.effect(self) -> Cash {
  claim if @booked_by == :fund { result.cents.value() == @amount.cents.value() }
  claim if @booked_by == :custodian { result.cents.value() == -@amount.cents.value() }

  if @booked_by == :fund { @amount } else { @amount.negated() }
}

pub Item is Shown {
  fn text(self) -> Text { "item {@id} ({@description}, on {@date})" }
}

const columns: [Str] = ["id", "date", "booked_by", "amount", "description"]

pub fn read_list(text: Str) -> List<Item> {
  read_distinct(read_rows(text, columns), read_item, "id", item => item.id)
}

fn read_item(row: Row) -> Item {
  (id, date) = (row.name("id"), row.date("date"))
  booked_by = Side.from_name(row.cell("booked_by").lower_ascii())
    else fail row.bad_cell("booked_by", "fund or custodian")
  amount = row.cash("amount")
  if amount.is_zero() { fail row.bad_cell("amount", "above or below zero") }
  Item { id, date, booked_by, amount, description: row.name("description") }
}

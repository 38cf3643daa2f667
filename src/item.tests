fn effects(rows: Str) -> Text {
  items = read_list("{columns.join(",")}\n{rows}") catch e { return e.message }
  items.map(item => "{item.effect()}").join(", ")
}

test "money out of the custodian's books leaves the fund with more" {
  expect effects("F1,2027-01-12,Custodian,-25,fee\nF2,2027-01-12,fund,-25,fee") == "25.00, -25.00"
}

test "refuses an item that makes no sense" {
  (rows, start) = each(
    ("F1,2027-01-12,both,-25,fee", "booked_by should be fund or custodian"),
    ("F1,2027-01-12,fund,0,fee", "amount should be above or below zero"),
    ("F1,2027-01-12,fund,-0.00,fee", "amount should be above or below zero"),
    ("F1,2027-01-12,fund,0.001,fee", "amount should be an amount in whole cents"),
    ("F1,,fund,-25,fee", "date should be a date"),
    (",2027-01-12,fund,-25,fee", "id should be a name"),
    ("F1,2027-01-12,fund,-25,", "description should be a name"),
    ("F1,2027-01-12,fund,-25,\"fee\n  none\"", "description should be a name with no control"),
    ("F1,2027-01-12,fund,-25,fee\nF1,2027-03-01,custodian,3,tax", "this repeats the id on line 2"),
  )
  expect effects(rows).starts_with(start)
}

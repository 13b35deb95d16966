expect tales.all.size == tale_count

test "an edition's id reads back" (edition: Edition) {
  expect Edition.from_id(edition.id()) == edition
}

test "a damaged id names no edition" {
  id = each(
    "",
    "tale",
    "tale-0",
    "tale-11",
    "city-4",
    "town-",
    "daily-2027-02-30",
    "town-99999999999999999999",
  )
  expect Edition.from_id(id) is none
}

test "any day that a link can name has a village" {
  edition = Edition.from_id(each("daily-0001-01-01", "daily-9999-12-31")) else panic("not read")
  expect edition.puzzle().village().doorsteps.size == 6
}

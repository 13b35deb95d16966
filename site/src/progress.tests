import ./trail { awkward_values }

test "whatever else is in the saved list, just its names are read as wins" (
  entries: List<json.Sample>,
  at: u8,
) {
  var written = entries.map(entry => entry.tree().json())
  awkward = awkward_values()
  written.insert(Int(at) % (written.size + 1), awkward[Int(at) % awkward.size])
  names = entries.filter_map(entry => if entry is :text(name) { Text(name) } else { none })
  expect readable_wins("\{\"won\":[{written.join(",")}]}").won == names
}

test "wins that can't be read as a list at all count as none" {
  text = each("", "nonsense", "null", `["tale-1"]`, `{"won":"tale-1"}`, `{"won":["tale-1","ta`)
  expect readable_wins(text).won.is_empty()
}

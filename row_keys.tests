test "rows can trade keys, since they're replaced at once" {
  var keys = RowKeys<Int>.new()
  first = keys.new_id()
  second = keys.new_id()
  keys.add(first, [1])
  keys.add(second, [2])
  keys.replace_keys(Map.of_pairs([(first, [2]), (second, [1])]))
  expect keys.id_of([2]) == first and keys.id_of([1]) == second
}

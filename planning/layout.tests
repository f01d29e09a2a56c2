test "a teardown waits for the cases and the other fixtures that use its setup" {
  var layout = Layout.new()
  database = layout.add_setup([])
  server = layout.add_setup([database])
  case = layout.add_case([database, server])
  stop_server = layout.add_teardown(server)
  expect not layout.is_complete()

  stop_database = layout.add_teardown(database)
  expect layout.is_complete()
  expect layout.waits_for[case] == [database, server]
  expect layout.waits_for[stop_server] == [database, server, case]
  expect layout.waits_for[stop_database] == [database, server, case, stop_server]
}

test "a setup can wait for a step that it doesn't use" {
  var layout = Layout.new()
  first = layout.add_setup([])
  stop_first = layout.add_teardown(first)
  second = layout.add_setup([], after: stop_first)
  expect layout.waits_for[second] == [stop_first] and layout.uses[second].is_empty()
}

test "a case can't leave out a setup that it uses indirectly" {
  var layout = Layout.new()
  database = layout.add_setup([])
  server = layout.add_setup([database])
  expect not layout.includes_indirect_uses([server])
  expect layout.includes_indirect_uses([server, database])
}

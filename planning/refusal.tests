test "a refusal names what has to change" {
  need = Need { user: "server", fixture: "folder" }
  expect "{Refusal.cycle(["a", "b"])}" == "fixtures need each other: a -> b -> a"
  expect "{Refusal.missing_fixture(need)}" == "server needs folder, but no fixture has that name"
  expect "{Refusal.shared_needs_per_test(need)}" == "server is shared, but needs per-test folder"
}

import ../inputs { prose }

test "a skipped position has no link from earlier input" {
  input = prose(70_000)
  var chains = Chains.new(4096)
  chains.value.link_groups(input, 69_000)
  chains.value.restart()
  chains.value.link_singly(input, 100)
  chains.value.skip_to(66_000)
  for at in 100..65_536 { expect chains.value.links[mark(at)] == 0 }
  expect chains.value.linked == 66_000
}

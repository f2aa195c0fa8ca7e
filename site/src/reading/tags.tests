test "a tag is the same however it's spelled" {
  expect read_tag(each("inc-4812", "inc4812", "#inc-4812")) == "INC-4812"
  expect read_tag("#vpn") == "#VPN"
  expect read_tag(each("p1", "#", "4812", "vpn", "e-mail", "")) is none
}

import ./samples { wheat_voyage }

const crossing = wheat_voyage([Call(:port_sorrel, :load), Call(:tamsin_bay, :discharge)])

test "a new call goes where it's least out of the way, and does the work that suits" {
  var voyage = copy crossing
  for port in [Port.halfway_rock, :millers_reach, :redcliff] { add(edit voyage, port) }
  expect voyage.calls.map(call => "{call.port.name} {call.work.name}") == [
    "port_sorrel load",
    "redcliff load",
    "halfway_rock no_cargo",
    "tamsin_bay discharge",
    "millers_reach discharge",
  ]
}

test "a route keeps two calls, and never has a port twice" {
  var voyage = copy crossing
  remove(edit voyage, :tamsin_bay)
  add(edit voyage, :tamsin_bay)
  change_call(edit voyage, :port_sorrel, call => call.port = :tamsin_bay)
  change_call(edit voyage, :redcliff, call => call.work = :no_cargo)
  swap(edit voyage, :port_sorrel, :redcliff)
  add_fuel_stop(edit voyage, :tamsin_bay, after: :port_sorrel)
  add_fuel_stop(edit voyage, :halfway_rock, after: :redcliff)
  expect voyage == crossing
}

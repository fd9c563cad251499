import ./sample { sample_network }

fn names(network: Network, services: [Service]) -> List<Text> {
  services.map(service => "{network.line(service.line)?.name else "?"} {service.direction.name}")
}

test "the hubs are the places where lines meet" {
  expect sample_network().hubs() == ["Central Station", "Northgate", "Market Square"]
  expect Network {}.hubs().is_empty()
}

test "a line that ends at a hub arrives in one direction and leaves in the other" {
  network = sample_network()
  expect names(network, network.arriving_at("Central Station"))
    == ["S1 out", "S1 back", "4 out", "4 back", "7 back", "23 back"]
  expect names(network, network.leaving("Central Station"))
    == ["S1 out", "S1 back", "4 out", "4 back", "7 out", "23 out"]
  expect network.transfers.all(transfer => network.serves(transfer))
}

test "a walk takes as long each way, and belongs to one hub" {
  var network = Network {}
  network.set_walk(Footpath.between("Quay", "B", "A"), 7)
  network.set_walk(Footpath.between("Quay", "B", "A"), 2)
  expect network.walk_time(Footpath.between("Quay", "A", "B")) == 2
  expect network.walk_time(Footpath.between("Mill", "A", "B")) == assumed_walk
}

test "a line takes its transfers with it, when it's removed or stops calling at their hub" {
  var network = sample_network()
  network.remove_line(5)
  expect network.transfers.size == 15 and network.transfers[0].id == 3

  var school = network.lines[5]
  school.stops[0].place = "Southgate"
  network.put_line(school)
  expect network.transfers.size == 13 and network.lines.size == 6
}

test "there's an id for a new line or transfer, whatever ids a file had" {
  var network = sample_network()
  (network.lines[0].id, network.lines[1].id) = (Int.max_value(), 8)
  network.transfers[0].id = Int.max_value()
  expect (network.next_line_id(), network.next_transfer_id()) == (9, 19)
}

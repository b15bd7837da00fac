import ../samples { accept, request }

test "a van that goes quiet is taken to be running late" {
  var night = ann_on_van_a()
  expect night.wait_until(99) == [] and night.wait_until(100)[0] == "ann 90 280"
  expect night.wait_until(131)[0] == "ann 121 311 late"
}

test "two offers that expire together don't take a third with them" {
  var night = night_on(one_way_file)
  _ = night.tell(request("ann", "gym", "gate")) + night.tell(request("bob", "depot", "gym"))
  _ = night.wait_until(2)
  expect night.tell(request("cy", "labs", "union")) == ["offer 1 to cy: owl 302/602 392/692"]
  expect night.wait_until(4) == ["ann expired", "bob expired"]
  expect night.tell(accept("cy"))[..2] == ["cy confirmed", "cy 124 214"]
}

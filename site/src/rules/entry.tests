import ./paperwork { handover, move_bag, move_tube, pickup, reading, with_maya }

test "a pickup nests the tubes, and the courier signs for whatever is outermost" {
  packed = pickup(0, ["1"], bag: "B", cooler: "C")
  expect packed.spot_for(:tube("1")) == Spot.in_bag("B")
  expect packed.spot_for(:bag("B")) == Spot.in_cooler("C")
  expect packed.spot_for(:cooler("C")) == Spot.out(with_maya)
  expect packed.spot_for(:tube("2")) is none

  expect pickup(0, ["1"], bag: "B").spot_for(:bag("B")) == Spot.out(with_maya)
  expect pickup(0, ["1"], cooler: "C").spot_for(:tube("1")) == Spot.in_cooler("C")
  expect pickup(0, ["1"]).spot_for(:tube("1")) == Spot.out(with_maya)
}

test "repacking leaves the outermost container where it was" {
  expect move_bag(0, "B", "C").spot_for(:bag("B")) == Spot.in_cooler("C")
  expect move_bag(0, "B", "C").spot_for(:cooler("C")) is none
  expect move_tube(0, "1", bag: "B").spot_for(:bag("B")) is none
  expect move_tube(0, "1", bag: "B", cooler: "C").spot_for(:bag("B")) == Spot.in_cooler("C")
}

test "one repacking moves all of its tubes and all of its bags" {
  both = Entry {
    at: 0,
    event: :repack(Repack { tubes: ["1", "2"], bags: ["A", "B"], cooler: "C" }),
  }

  expect both.spot_for(each(:tube("1"), :tube("2"), :bag("A"), :bag("B"))) == Spot.in_cooler("C")
}

test "a handover with no signature leaves the thing with nobody" {
  expect handover(0, :cooler("C"), none).spot_for(:cooler("C")) == Spot.out(:left("Depot"))
}

test "a bag and a cooler can have the same name" {
  expect handover(0, :cooler("1"), "Ben").spot_for(:bag("1")) is none
}

test "a reading moves nothing" {
  expect reading(0, "C", 4).spot_for(:cooler("C")) is none
  expect reading(0, "C", 4).degrees_in("C") == 4 and reading(0, "C", 4).degrees_in("D") is none
}

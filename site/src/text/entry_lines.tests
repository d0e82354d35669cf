import ../rules/entry { Handover }

test "a sentence leaves out none of an entry's things" {
  things = [Thing.tube("7"), :cooler("Box"), :bag("Bag 1"), :bag("Bag 2"), :tube("8")]
  expect sentence(:handover(Handover { things, place: "Depot", signer: "Ben" }))
    == "Ben signed for Box, Bag 1, Bag 2 and tubes 7–8 at Depot."
}

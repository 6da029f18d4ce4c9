import ./shop { Part }
import ./sample { hail_shop, sample_shop }

fn bill(orders: [Task], shop: Shop = sample_shop()) -> Bill {
  repair_costs = Map<Task, Price>.of_pairs([
    (:repair("front bumper"), 100),
    (:repair("hood"), 200),
    (:paintless("roof"), 125),
    (:paintless("roof rail"), 70),
  ])

  bill_for(shop, orders, repair_costs)
}

test "a replacement brings in the parts that it disturbs, and theirs in turn" {
  fender = bill([:replace("left fender")])
  expect fender.charges == [
    Charge { task: :replace("left fender"), cost: 310 },
    Charge { task: :refit("front bumper"), cost: 110 },
    Charge { task: :refit("left headlamp"), cost: 35 },
    Charge { task: :operation("mix paint"), cost: 75 },
    Charge { task: :refit("radar"), cost: 25 },
    Charge { task: :operation("aim headlamps"), cost: 40 },
    Charge { task: :operation("calibrate radar"), cost: 250 },
  ]
  expect fender.total == 845
}

test "a repair disturbs nothing, and an operation that two need is charged once" {
  expect bill([:repair("hood"), :repair("front bumper")]).total == 200 + 100 + 75
  expect bill([]).total == 0
}

test "a replaced panel isn't charged for refitting, but what it disturbs is" {
  expect bill([:replace("front bumper")]).total == 380 + 75 + 25 + 250
  expect bill([:replace("left fender"), :replace("front bumper")]).total == 845 + 380 - 110
}

test "a repaired panel is still charged for refitting if a neighbor disturbs it" {
  expect bill([:replace("left fender"), :repair("front bumper")]).total == 845 + 100
}

test "parts may disturb each other in a circle, or be listed twice" {
  var shop = sample_shop()
  shop.parts["radar"].disturbs = ["front bumper", "radar", "left headlamp", "left headlamp"]
  expect bill([:replace("left fender")], shop).total == 845
}

test "a total that's too large to hold is refused" {
  var shop = sample_shop()
  shop.operations["mix paint"] = Money.units(Int.max_value())
  expect bill([:repair("hood")], shop) fails TooCostly {}
}

test "the largest total that can be held is accepted" {
  var shop = sample_shop()
  shop.operations["mix paint"] = Money.units(Int.max_value() - 200_00)
  expect bill([:repair("hood")], shop).total.units == Int.max_value()
}

test "paintless repairs share what their entries call for, and need no paint" {
  expect bill([:paintless("roof"), :paintless("roof rail")], hail_shop()).charges == [
    Charge { task: :paintless("roof"), cost: 125 },
    Charge { task: :paintless("roof rail"), cost: 70 },
    Charge { task: :refit("headliner"), cost: 120 },
    Charge { task: :operation("polish"), cost: 20 },
    Charge { task: :operation("check airbags"), cost: 30 },
  ]
}

test "a paintless repair takes its own panel off only if a part that it disturbs does" {
  var shop = hail_shop()
  shop.parts["roof rail"] = Part { refit_cost: 500 }
  expect bill([:paintless("roof rail")], shop).total == 70 + 120 + 30
  shop.parts["headliner"].disturbs = ["roof rail"]
  expect bill([:paintless("roof rail")], shop).total == 70 + 120 + 30 + 500
}

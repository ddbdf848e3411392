import ./samples { Sketch, budget_at, damaged }

fn Delivery.viewable(self) -> List<Bool> {
  List.filled_by(@transfers.size, position => @is_viewable(position))
}

test "one lost fragment spoils all that depends on it, and nothing else" {
  delivery = damaged([
    Sketch {},
    Sketch { needs: [0], lost: 1 },
    Sketch { needs: [1] },
    Sketch { needs: [0, 2] },
    Sketch { needs: [0] },
  ])
  expect delivery.viewable() == [true, false, false, false, true]
}

test "a late frame isn't viewable, but it serves the frames that play after it arrives" {
  var delivery = damaged([
    Sketch { lost: 1, due_at: 100 },
    Sketch { needs: [0], due_at: 119 },
    Sketch { needs: [1], due_at: 120 },
  ])
  delivery.acknowledge([:whole(120)], 120)
  expect delivery.viewable() == [false, false, true]
}

test "a frame that a report leaves out is lost entirely" {
  var delivery = damaged([Sketch {}, Sketch { ready_at: 20 }])
  expect delivery.send_ready(20) == [1]
  delivery.acknowledge([:whole(0)], 20)
  expect delivery.transfers[1].fragments == [:lost, :lost, :lost, :lost]
}

test "a frame past its own deadline is kept while one that depends on it can be on time" {
  var delivery = damaged([Sketch { lost: 1, due_at: 100 }, Sketch { needs: [0], due_at: 200 }])
  delivery.abandon_hopeless(budget_at(190, 100), quota: none)
  expect delivery.is_abandoned[..2] == [false, false]
  delivery.abandon_hopeless(budget_at(200, 100), quota: none)
  expect delivery.outcomes() == [:abandoned, :abandoned]
}

test "the losses along a chain add up, and a hopeless chain's later frames are never sent" {
  var delivery = damaged([
    Sketch { lost: 2 },
    Sketch { needs: [0], lost: 2 },
    Sketch { needs: [1], ready_at: 20 },
    Sketch { needs: [2], ready_at: 20 },
    Sketch { needs: [0], ready_at: 20 },
  ])
  delivery.abandon_hopeless(budget_at(0, 10), quota: none)  // There's time for three fragments.
  expect delivery.send_ready(20) == [4]
  expect delivery.outcomes() == [:missed, :abandoned, :withheld, :withheld, :missed]
}

test "an abandoned chain stays abandoned, though a frame that turns up in time still counts" {
  var delivery = damaged([Sketch { lost: 1 }, Sketch { needs: [0], ready_at: 20 }])
  delivery.abandon_hopeless(budget_at(0, 0), quota: none)
  delivery.acknowledge([:whole(15)], 15)
  delivery.abandon_hopeless(budget_at(20, 0), quota: none)
  expect delivery.send_ready(20) == []
  expect delivery.outcomes() == [:viewable, :withheld]
}

test "after a stall, frames that are too late to be of use aren't sent" {
  var delivery = damaged([
    Sketch { ready_at: 20, due_at: 100 },
    Sketch { needs: [0], ready_at: 20, due_at: 100 },
    Sketch { needs: [0], ready_at: 20, due_at: 200 },
  ])
  delivery.abandon_hopeless(budget_at(150, 100), quota: none)
  expect delivery.send_ready(150) == [0, 2]
}

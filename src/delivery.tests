import ./samples { Sketch, damaged }

fn Delivery.viewable(self) -> List<Bool> {
  List.filled_by(@transfers.size, position => @is_viewable(position))
}

test "one lost fragment spoils all that depends on it, and nothing else" {
  delivery = damaged([
    Sketch {},
    Sketch { needs: [0], lost: 1 },
    Sketch { needs: [1] },
    Sketch { needs: [0, 2] },
    Sketch { needs: [0] },
  ])
  expect delivery.viewable() == [true, false, false, false, true]
}

test "a late frame isn't viewable, but it serves the frames that play after it arrives" {
  var delivery = damaged([
    Sketch { lost: 1, due_at: 100 },
    Sketch { needs: [0], due_at: 119 },
    Sketch { needs: [1], due_at: 120 },
  ])
  delivery.acknowledge([:whole(120)], 120)
  expect delivery.viewable() == [false, false, true]
}

test "a frame that a report leaves out is lost entirely" {
  var delivery = damaged([Sketch {}, Sketch { ready_at: 20 }])
  expect delivery.send_ready(20) == [1]
  delivery.acknowledge([:whole(0)], 20)
  expect delivery.transfers[1].fragments == [:lost, :lost, :lost, :lost]
}

test "a group plays a frame every 20 ms, each ready before it's due" (
  court: u8,
  number: u32,
  delay: Delay,
) {
  frames = film(court, number, delay).frames
  start = Int(number) * 500 + delay
  expect frames.map(frame => frame.due_at - start).sorted() == List.filled_by(25, n => 20 * n)
  expect frames.all(frame => frame.ready_at < frame.due_at)
}

test "every frame relies on the key frame, and none on an odd picture" {
  chains = film(1, 0, 300).chains
  expect chains.all(chain => chain[0])
  for position, slot in slots {
    if slot.picture % 2 == 1 { expect chains.count(chain => chain[position]) == 1 }
  }
}

test "one court has a rally while another has a break" {
  scenes = List.filled_by(48, number => (scene_at(1, u32(number)), scene_at(2, u32(number))))
  expect scenes.has((:rally, :break)) and scenes.has((:break, :rally))
}

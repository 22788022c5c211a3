test "the newest calls are remembered, and older ones are overwritten" {
  var stack = ReturnStack.new()
  for call in 0..depth + 5 { stack.push(u32(call)) }
  for call in reverse 5..depth + 5 {
    expect stack.guess() == call
    stack.pop()
  }

  expect stack.guess() == depth + 4
}

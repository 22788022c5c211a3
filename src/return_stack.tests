test "the newest calls are remembered, and older ones are overwritten" {
  var stack = ReturnStack.new()
  for resume in 0..depth + 5 { stack.push(u32(resume)) }
  for resume in reverse 5..depth + 5 {
    expect stack.guess() == resume
    stack.pop()
  }

  expect stack.guess() == depth + 4
}

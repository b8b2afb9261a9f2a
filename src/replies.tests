test "these ask to stop" {
  expect asks_to_stop(
    each(
      "STOP",
      " stop!\n",
      "“Stop”",
      "🛑STOP",
      "Stop it",
      "Opt-out",
      "Quit.",
      "Wrong number, please stop",
      "I want to unsubscribe",
    )
  )
}

test "these don't" {
  expect not asks_to_stop(
    each("", "YES", "I'm at the bus stop", "Cancel my 3pm", "Stopping by", "End of the road")
  )
}

test "a number is recognized however it's written" {
  expect respell(each("+15550001", "15550001", "+1 (555) 000-1", "0015550001")) == "+15550001"
}

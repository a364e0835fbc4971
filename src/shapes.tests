test "a title keeps what comes before its slash" {
  expect program_shape("collector: 7/90 sites") == "collector: */* sites"
  titles = ["/bin/c: 7/90", "/bin/c: 81/90"].map(title => Command { words: [title] })
  expect program_pattern(titles) == "/bin/c: */*"
}

expect ground_at(0) == :soil
expect [-1101, -1100, -520, -519].map(ground_at) == [:soil, :pond, :pond, :soil]
expect [600, 1000, -2000, 4700].map(ground_at) == [:path, :tea_stall, :well, :shrine]
expect is_damp(-220) and not is_damp(-219)

test "there's more than a meter of soil between one obstacle and the next" {
  for i in 1..obstacles.size { expect obstacles[i].west - obstacles[i - 1].east > 100 }
}

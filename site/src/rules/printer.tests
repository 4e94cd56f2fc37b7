test "every card prints something, on a line of the paper's width" {
  for job in Job.all {
    expect lines(job).size == job.cards
    expect lines(job).all(line => line.size == line_length and not line.is_blank())
  }
}

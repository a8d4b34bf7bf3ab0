test "an earlier withdrawal keeps its three runs as evidence" (saved: WithdrawalV1) {
  why = Withdrawal.upgrade(saved)
  expect why.test_id == saved.test_id and why.runs == [saved.failure, saved.pass, saved.repeat]
}

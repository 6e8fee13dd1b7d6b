{
  "area": ["A1:D2", "A3:B3"],
  "imagery_taken": "2023-02-07T10:00:00Z",
  "first_reviewers": ["Rex", "Sue"],
  "rules": {
    "approvals_to_promote": 2,
    "max_rejected_percent": 40,
    "overturns_to_demote": 2,
    "max_overturned_percent": 25
  }
}

{
  "council": {"seats": 7, "quorum": 4},
  "calendar": {"closed_on": ["saturday", "sunday"], "holidays": ["2027-03-26", "2027-03-29"]},
  "hire": {
    "required_information": ["applications", "pay", "effect on staff"],
    "reply_days": 7,
    "grounds": ["unlawful", "not advertised", "harms other staff"]
  },
  "transfer": {
    "required_information": ["pay", "effect on staff"],
    "reply_days": 7,
    "grounds": ["unlawful", "harms other staff", "harms the person"]
  },
  "regrade": {
    "required_information": ["job description"],
    "reply_days": 7,
    "grounds": ["breaks the pay agreement"]
  },
  "notice_days": 1,
  "filing_days": 3,
  "undo_days": 14
}

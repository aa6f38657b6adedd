[
  {
    "name": "winter",
    "starts": "2027-01-01",
    "base_rate": 1,
    "bonuses": {
      "groceries": {"rate": 4, "cap": 500},
      "fuel": {"rate": 2, "cap": 300}
    }
  },
  {
    "name": "spring",
    "starts": "2027-04-01",
    "base_rate": 1.5,
    "bonuses": {
      "dining": {"rate": 3, "cap": 600}
    }
  }
]

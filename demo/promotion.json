[
  {
    "name": "winter",
    "starts": "2027-01-01",
    "base_rate": 1,
    "bonuses": {
      "dining": {"rate": 3, "cap": 600}
    },
    "promotions": {
      "everyday": {"rates": {"groceries": 4, "fuel": 2}, "cap": 500, "activate_by": "2027-02-14"}
    }
  }
]

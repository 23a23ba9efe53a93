{
  "released": "2027-01-01",
  "weekly": [
    {"date": "2027-01-01", "published": "2027-01-02T03:00:00Z", "reads": 900},
    {"date": "2027-01-02", "published": "2027-01-03T03:00:00Z", "reads": 2000}
  ],
  "lifetime": [
    {"date": "2027-01-01", "published": "2027-01-02T03:00:00Z", "reads": "1.1K"}
  ]
}

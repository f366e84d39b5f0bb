{
  "shipment": "INS-2291",
  "departed": "2027-01-04T08:00:00Z",
  "arrived": "2027-01-04T14:00:00Z",
  "allowed": { "low": 2, "high": 8 },
  "colder": [{ "down_to": 0, "budget": "1h" }],
  "warmer": [{ "up_to": 15, "budget": "2h" }, { "budget": "15m" }],
  "loggers": [
    { "file": "truck.csv", "clock_error": "5m", "max_interval": "15m" },
    { "file": "air.csv", "clock_error": "2m", "max_interval": "15m" }
  ]
}

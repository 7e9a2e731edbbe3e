{
  "tap_flow": 24,
  "hours": { "from": "22:00", "until": "06:00" },
  "zones": [
    { "name": "lawn", "soil": "loam", "slope": "flat", "plants": "grass", "area": 30, "flow": 14 },
    { "name": "bank", "soil": "clay", "slope": "steep", "plants": "grass", "area": 25, "flow": 10 },
    { "name": "roses", "soil": "loam", "slope": "gentle", "plants": "flowers", "area": 12, "flow": 6 },
    { "name": "beans", "soil": "sand", "slope": "flat", "plants": "vegetables", "area": 12, "flow": 8 },
    { "name": "hedge", "soil": "clay", "slope": "gentle", "plants": "shrubs", "area": 16, "flow": 4 }
  ]
}

{
  "units": {
    "portal-norte": { "bytes_per_second": 131072, "is_terminal": true },
    "calle-127": { "bytes_per_second": 32768 },
    "calle-100": { "bytes_per_second": 32768 },
    "calle-72": { "bytes_per_second": 65536 }
  },
  "routes": {
    "B1": {
      "stops": [
        { "unit": "portal-norte", "travel_seconds": 900 },
        { "unit": "calle-127", "travel_seconds": 300 },
        { "unit": "calle-100", "travel_seconds": 240 },
        { "unit": "calle-72", "travel_seconds": 270 }
      ],
      "buses": ["T1001", "T1002"]
    }
  }
}

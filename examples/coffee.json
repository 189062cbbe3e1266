{
  "cause": "Coffee",
  "outcome": "Heart disease",
  "variables": [
    {
      "name": "Coffee",
      "column": 0,
      "row": 1,
      "status": "measured"
    },
    {
      "name": "Blood pressure",
      "column": 1,
      "row": 1,
      "status": "measured"
    },
    {
      "name": "Heart disease",
      "column": 2,
      "row": 1,
      "status": "measured"
    },
    {
      "name": "Stress",
      "column": 0,
      "row": 0,
      "status": "unmeasured"
    },
    {
      "name": "Smoking",
      "column": 1,
      "row": 0,
      "status": "measured"
    },
    {
      "name": "In hospital",
      "column": 1,
      "row": 2,
      "status": "measured"
    }
  ],
  "arrows": [
    {
      "from": "Stress",
      "to": "Coffee"
    },
    {
      "from": "Stress",
      "to": "Smoking"
    },
    {
      "from": "Smoking",
      "to": "Heart disease"
    },
    {
      "from": "Coffee",
      "to": "Blood pressure"
    },
    {
      "from": "Blood pressure",
      "to": "Heart disease"
    },
    {
      "from": "Coffee",
      "to": "In hospital"
    },
    {
      "from": "Heart disease",
      "to": "In hospital"
    }
  ]
}

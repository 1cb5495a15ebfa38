{
  "release": 1,
  "released_by": {
    "uid": 61001,
    "name": "ann"
  },
  "released_at": "2027-01-08T09:09:19.279714Z",
  "wards": [
    {
      "proposal": {
        "ward": "nicu",
        "edit_number": 2,
        "contents": "b3b264c03e5c6fb81129d42194f5ecd5ff3b3798f9f95c2be049f6bf58b2b1f4",
        "editors": [
          {
            "uid": 61001,
            "name": "ann"
          },
          {
            "uid": 61004,
            "name": "dee"
          }
        ]
      },
      "approvals": [
        {
          "person": {
            "uid": 61002,
            "name": "bob"
          },
          "at": "2027-01-08T08:43:47.126010Z",
          "contents": "b3b264c03e5c6fb81129d42194f5ecd5ff3b3798f9f95c2be049f6bf58b2b1f4"
        },
        {
          "person": {
            "uid": 61003,
            "name": "cy"
          },
          "at": "2027-01-08T08:43:47.127771Z",
          "contents": "b3b264c03e5c6fb81129d42194f5ecd5ff3b3798f9f95c2be049f6bf58b2b1f4"
        }
      ]
    }
  ]
}

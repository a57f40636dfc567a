{
  "seats": {"b": "out", "p1": "out", "p2": "draining", "c": "draining", "p3": "returning"},
  "open": [
    {
      "node": "b",
      "opened": "2027-01-01T04:00:00Z",
      "reason": {
        "failed_jobs": {
          "points": 39,
          "failure_count": 1,
          "failures": [{"job": "7", "user": "ann", "ended": "2027-01-01T03:50:00Z", "points": 39}]
        }
      },
      "prior_strikes": 0,
      "events": [
        {
          "trial": {
            "first": "b",
            "second": "p1",
            "run": {
              "has_passed": false,
              "ended": "2027-01-01T04:10:00Z",
              "took": 60,
              "note": "exit code 1"
            }
          }
        }
      ],
      "partner": "p1",
      "witness": "p2"
    },
    {
      "node": "c",
      "opened": "2027-01-01T04:05:00Z",
      "reason": {"failed_as_partner": "a"},
      "prior_strikes": 0,
      "events": []
    }
  ],
  "held": {
    "a": {
      "ending": "convicted",
      "at": "2027-01-01T03:00:00Z",
      "case": {
        "node": "a",
        "opened": "2027-01-01T02:00:00Z",
        "reason": {
          "failed_jobs": {
            "points": 156,
            "failure_count": 4,
            "failures": [
              {"job": "5", "user": "ann", "ended": "2027-01-01T01:40:00Z", "points": 39},
              {"job": "6", "user": "cy", "ended": "2027-01-01T01:50:00Z", "points": 39}
            ]
          }
        },
        "prior_strikes": 1,
        "events": [
          {
            "trial": {
              "first": "a",
              "second": "p1",
              "run": {
                "has_passed": true,
                "ended": "2027-01-01T02:10:00Z",
                "took": 60,
                "note": "198 Gb/s"
              }
            }
          },
          {"reboot": {"has_passed": true, "ended": "2027-01-01T02:20:00Z", "took": 60, "note": ""}},
          {
            "trial": {
              "first": "a",
              "second": "p1",
              "run": {
                "has_passed": false,
                "ended": "2027-01-01T02:30:00Z",
                "took": 60,
                "note": "exit code 1: link down"
              }
            }
          },
          {
            "trial": {
              "first": "p1",
              "second": "p2",
              "run": {"has_passed": true, "ended": "2027-01-01T02:40:00Z", "took": 60, "note": ""}
            }
          }
        ]
      }
    },
    "d": {
      "ending": "down",
      "at": "2027-01-01T03:30:00Z",
      "recovery": "resume_ordered",
      "case": {
        "node": "d",
        "opened": "2027-01-01T03:30:00Z",
        "reason": "not_suspected",
        "prior_strikes": 0,
        "events": []
      }
    }
  },
  "past": [
    {
      "ending": "passed",
      "at": "2027-01-01T01:00:00Z",
      "strike": "standing",
      "case": {
        "node": "a",
        "opened": "2027-01-01T00:30:00Z",
        "reason": {
          "failed_jobs": {
            "points": 117,
            "failure_count": 3,
            "failures": [
              {"job": "1", "user": "ann", "ended": "2027-01-01T00:10:00Z", "points": 39},
              {"job": "2", "user": "bob", "ended": "2027-01-01T00:20:00Z", "points": 39}
            ]
          }
        },
        "prior_strikes": 0,
        "events": [
          {
            "trial": {
              "first": "a",
              "second": "p1",
              "run": {"has_passed": true, "ended": "2027-01-01T00:50:00Z", "took": 60, "note": ""}
            }
          }
        ]
      }
    }
  ]
}

test "a trip between two towns of one region is kept, and one across its edge is sent" {
  flows = [
    Flow { home: 0, hospital: 0, admissions: 50 },
    Flow { home: 1, hospital: 0, admissions: 20 },
    Flow { home: 1, hospital: 2, admissions: 7 },
    Flow { home: 2, hospital: 1, admissions: 3 },
  ]
  expect balances(flows, [0, 0, 2]) == [
    Balance { kept: 70, sent: 7, received: 3 },
    Balance {},
    Balance { kept: 0, sent: 3, received: 7 },
  ]
}

expect Balance { kept: 7, sent: 3 }.meets(70)
expect not Balance { kept: 6996, sent: 3004, received: 9000 }.meets(70)
expect not Balance { received: 5 }.meets(0)

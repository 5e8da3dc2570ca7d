time,wind
2027-01-07T05:00:00Z,13.1
2027-01-07T06:00:00Z,11.4
2027-01-07T07:00:00Z,10.2
2027-01-07T08:00:00Z,13.5
2027-01-07T09:00:00Z,9.6
2027-01-07T10:00:00Z,7.5
2027-01-07T11:00:00Z,6.8
2027-01-07T12:00:00Z,7.7
2027-01-07T13:00:00Z,10.9
2027-01-07T14:00:00Z,16.2
2027-01-07T15:00:00Z,
2027-01-07T16:00:00Z,7.1
2027-01-07T17:00:00Z,6.4
2027-01-07T18:00:00Z,5.9
2027-01-07T19:00:00Z,6.6
2027-01-07T20:00:00Z,7.2

shift,from,to
early,2027-01-07T06:00:00Z,2027-01-07T12:15:00Z
late,2027-01-07T14:00:00Z,2027-01-07T18:30:00Z

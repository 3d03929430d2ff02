TIMELINE
scan 3, between 2027-01-07T09:00:00.100Z and 2027-01-07T09:00:00.200Z (order unknown)
  ALDER-1  began to move from closed
  BIRCH-1  began to move from closed
  CEDAR-1  COMMUNICATION LOST
  CEDAR-2  COMMUNICATION LOST
scan 4, between 2027-01-07T09:00:00.200Z and 2027-01-07T09:00:00.300Z
  ALDER-1  OPENED
scan 6, between 2027-01-07T09:00:00.700Z and 2027-01-07T09:00:00.800Z
  ALDER-1  RECLOSED automatically, 500ms after it opened
scan 8, between 2027-01-07T09:00:01.100Z and 2027-01-07T09:00:01.200Z
  BIRCH-1  STALLED, still moving after 1s
scan 9, between 2027-01-07T09:00:01.200Z and 2027-01-07T09:00:01.300Z
  BIRCH-2  OPENED
scan 11, between 2027-01-07T09:00:01.900Z and 2027-01-07T09:00:02.000Z
  CEDAR-1  trustworthy again: open; changed unseen from closed some time after 2027-01-07T09:00:00.100Z

LAST TRUSTWORTHY STATES, as of 2027-01-07T09:00:02.000Z
  ALDER-1  closed since 2027-01-07T09:00:00.800Z
  ALDER-2  closed since 2027-01-07T09:00:00.000Z
  BIRCH-1  moving since 2027-01-07T09:00:00.200Z, STALLED
  BIRCH-2  open since 2027-01-07T09:00:01.300Z
  CEDAR-1  open since 2027-01-07T09:00:02.000Z
  CEDAR-2  open when last seen at 2027-01-07T09:00:00.100Z; COMMUNICATION LOST since 2027-01-07T09:00:00.200Z

TOTALS, for 6 breakers in 11 scans
  openings                2
  automatic reclosures    1
  other closings          0
  stalled movements       1
  communication losses    2
  contradictory readings  0

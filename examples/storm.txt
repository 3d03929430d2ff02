# A made-up storm, as a list of changes. `breakers replay` turns it into a file of scans.
scan 2027-01-07T09:00:00.000Z
  ALDER-1 closed
  ALDER-2 closed
  BIRCH-1 closed
  BIRCH-2 closed
  CEDAR-1 closed
  CEDAR-2 open
scan 2027-01-07T09:00:00.100Z

# Lightning trips both ends of a line, and Cedar's link goes down, with garbage in its bits.
scan 2027-01-07T09:00:00.200Z
  ALDER-1 moving
  BIRCH-1 moving
  CEDAR-1 open+unreliable
  CEDAR-2 closed+unreliable
scan 2027-01-07T09:00:00.300Z
  ALDER-1 open
  CEDAR-1 closed+unreliable
scan 2027-01-07T09:00:00.700Z

# One end recloses. The other is stuck, so its backup trips.
scan 2027-01-07T09:00:00.800Z
  ALDER-1 closed
scan 2027-01-07T09:00:01.100Z
scan 2027-01-07T09:00:01.200Z
scan 2027-01-07T09:00:01.300Z
  BIRCH-2 open
scan 2027-01-07T09:00:01.900Z
scan 2027-01-07T09:00:02.000Z
  CEDAR-1 open

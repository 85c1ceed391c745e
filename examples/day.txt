JobID|User|State|Start|End|NodeList
101|ann|COMPLETED|2027-01-04T00:00:00|2027-01-04T02:00:00|cn[001-004]
101.batch||COMPLETED|2027-01-04T00:00:00|2027-01-04T02:00:00|cn001
101.0||COMPLETED|2027-01-04T00:01:00|2027-01-04T01:59:00|cn[001-004]
102|bob|NODE_FAIL|2027-01-04T01:00:00|2027-01-04T01:30:00|cn[007-010]
102.batch||CANCELLED|2027-01-04T01:00:00|2027-01-04T01:31:00|cn007
102|bob|COMPLETED|2027-01-04T02:00:00|2027-01-04T08:00:00|cn[001-004]
102.batch||COMPLETED|2027-01-04T02:00:00|2027-01-04T08:00:00|cn001
103|cat|FAILED|2027-01-04T02:00:00|2027-01-04T03:00:00|cn[005-012]
103.batch||FAILED|2027-01-04T02:00:00|2027-01-04T03:00:00|cn005
103.0||COMPLETED|2027-01-04T02:00:00|2027-01-04T02:30:00|cn[005-008]
103.1||FAILED|2027-01-04T02:30:00|2027-01-04T03:00:00|cn[009-010]
104_1|dan|FAILED|2027-01-04T04:00:00|2027-01-04T04:06:00|cn009
104_2|dan|COMPLETED|2027-01-04T04:00:00|2027-01-04T07:00:00|cn010
104_3|dan|COMPLETED|2027-01-04T04:00:00|2027-01-04T07:00:00|cn011
105|ann|FAILED|2027-01-04T08:00:00|2027-01-04T08:30:00|cn[008-009]
106|eve|FAILED|2027-01-04T09:00:00|2027-01-04T09:03:00|cn012
107|eve|FAILED|2027-01-04T09:10:00|2027-01-04T09:13:00|cn012
108|eve|FAILED|2027-01-04T09:20:00|2027-01-04T09:23:00|cn012
109|cat|COMPLETED|2027-01-04T09:00:00|2027-01-04T13:00:00|cn[001-008]
110|ann|FAILED|2027-01-04T10:00:00|2027-01-04T10:30:00|gpu[01-02]
111|bob|FAILED|2027-01-04T11:00:00|2027-01-04T11:15:00|gpu[01-02]
112|dan|TIMEOUT|2027-01-04T12:00:00|2027-01-04T16:00:00|cn[010-011]
113|eve|PENDING|Unknown|Unknown|None assigned

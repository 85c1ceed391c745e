JobID|User|State|Start|End|NodeList
201|ann|COMPLETED|2027-01-04T09:00:00|2027-01-04T15:00:00|cn[001-004]
202|bob|NODE_FAIL|2027-01-04T10:00:00|2027-01-04T10:20:00|cn[006-007]
202|bob|COMPLETED|2027-01-04T16:00:00|2027-01-04T22:00:00|cn[001-002]
203|cat|FAILED|2027-01-05T08:00:00|2027-01-05T08:05:00|cn007
204|cat|COMPLETED|2027-01-05T09:00:00|2027-01-05T18:00:00|cn[003-006]
205|dan|FAILED|2027-01-06T11:00:00|2027-01-06T11:10:00|cn007
206|dan|COMPLETED|2027-01-06T12:00:00|2027-01-06T20:00:00|cn[001-006]
207|ann|FAILED|2027-01-07T07:00:00|2027-01-07T07:02:00|cn007
208|eve|FAILED|2027-01-07T13:00:00|2027-01-07T13:01:00|cn005
209|eve|FAILED|2027-01-07T13:10:00|2027-01-07T13:11:00|cn005
210|eve|FAILED|2027-01-07T13:20:00|2027-01-07T13:21:00|cn005
211|fay|FAILED|2027-01-08T10:00:00|2027-01-08T10:30:00|gpu01
212|gus|FAILED|2027-01-08T11:00:00|2027-01-08T11:15:00|gpu01
